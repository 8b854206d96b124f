// The title and the name that are typed while a salon is arranged, and when they count.
//
// They count on Enter, when their field is left, and before anything that depends on them. Text
// that's refused stays in its field to be mended, and until then the salon can't be used.
import ./editing
import ./notice
import ./rules/change { Change, Thing, refusal }
import ./rules/plan { Guest }

pub var title = ""
pub var name = ""

// Whose name it is, by their position among the guests.
var named: Int? = none

// Why the typed text is refused, if it is.
pub live fault = if editing.is_open {
  @name_fault else refusal(editing.plan, :retitle(@title))
} else {
  none
}

live name_fault = refusal(editing.plan, try renaming())

// A new name can move the panel's buttons, and one that moved between the two halves of a click
// would lose it. So a field that's left by a press counts when that ends. A tap is a press too.
type Press = up | down | down_leaving_field

var press = Press.up

fn renaming() -> Change? {
  index = try @named
  :replace_guest(index, Guest { ..editing.plan.guests[index], name: @name })
}

pub fn show_title() { @title = editing.plan.title }

// Only a critic has a name. Whatever was typed for the last one is dropped.
pub fn show_name_of(thing: Thing) {
  @named = if thing is :guest(index) { some(index) } else { none }
  if @named is some(index) { @name = editing.plan.guests[index].name }
}

pub fn type_title(text: Str) {
  @title = text
  notice.clear()
}

pub fn type_name(text: Str) {
  @name = text
  notice.clear()
}

// Makes the typed text count. Returns false if any is refused, and then the salon mustn't be saved,
// begun or shared.
pub fn finish() -> Bool {
  if editing.is_open {
    _ = editing.apply(:retitle(@title))
    if renaming() is some(change) { _ = editing.apply(change) }
  }

  @fault is none
}

// The same, before something else is chosen. Only a refused name stops that, since it would go with
// its critic's field.
pub fn finish_name() -> Bool {
  _ = finish()
  @name_fault is none
}

pub fn leave_field() {
  if @press == :up { _ = finish() } else { @press = :down_leaving_field }
}

// The page reports these three, wherever in it they happen.
pub fn mouse_down() {
  if @press == :up { @press = :down }
}

pub fn mouse_up() {
  if @press == :down_leaving_field { _ = finish() }
  @press = :up
}

// The end of a press goes unheard if it opened one of the browser's menus, so any key ends it too.
pub fn key_down() { mouse_up() }
