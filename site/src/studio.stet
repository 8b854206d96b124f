// The salon that's being arranged, and what the player asks of it.
import widgets/dialog
import ./dragging
import ./editing
import ./game
import ./notice
import ./rules/change { Change, Thing, changed, refusal }
import ./rules/choice { Choice }
import ./rules/place { place }
import ./rules/plan { Guest }
import ./rules/shelf { Version }
import ./salons
import ./suggesting

pub var chosen = Thing.entrance
var opened_from = Choice.show(:fitting)

// A ninth salon can make room for itself, without being closed.
var was_refused_room = false
pub live needs_room = @was_refused_room and salons.shelf.is_full()

// These count once their field is left. Text that's refused stays there to be mended, and until
// then the salon can't be used.
pub var typed_title = ""
pub var typed_name = ""
live name_fault = refusal(editing.plan, try renaming())
pub live typing_fault = @name_fault else refusal(editing.plan, :retitle(@typed_title))

// A new name can move the panel's buttons, and one that moved between the two halves of a click
// would lose it. So a field that's left by a press counts when that ends. A tap is a press too.
type Press = up | down | down_leaving_field

var press = Press.up

// Whether what's on the stage can be begun and shared.
pub live is_usable = game.can_begin and (not editing.is_open or @typing_fault is none)

fn renaming() -> Change? {
  :guest(index) = @chosen else return none
  :replace_guest(index, Guest { ..editing.plan.guests[index], name: @typed_name })
}

// It rearranges `original`, or else a copy of whatever is chosen.
pub fn open(original: Version?) {
  @opened_from = game.choice
  @was_refused_room = false
  salons.forget_trial()
  game.visit(:draft(original, original?.plan else game.choice.plan()))
  @typed_title = editing.plan.title
  point_out(:guest(0))
}

fn close(next: Choice) {
  suggesting.stop()
  point_out(:entrance)
  game.visit(next)
}

pub fn cancel() { close(@opened_from) }

pub fn save() {
  finish_typing()
  if @typing_fault is not none { return }
  kept = salons.keep(game.choice) catch refused {
    @was_refused_room = salons.shelf.is_full()
    return notice.say(refused.reason)
  }

  is_beside_original = game.choice is :draft(some(original), _)
    and kept is :kept(id, _)
    and id != original.id
    and salons.shelf.entries.has(original.id)
  close(kept)
  if is_beside_original {
    notice.say("The salon was changed in another tab, so this one was kept as a new one.")
  } else {
    notice.say("Saved in this browser.")
  }
}

pub action delete(id: Int, title: Text) {
  skip if running

  detail = "Its best total goes with it."
  if await dialog.confirm(
    "Delete “{title}”?",
    detail: detail,
    accept: "Delete",
    decline: "Keep it",
    is_destructive: true,
  ) {
    salons.delete(id)
    notice.clear()
  }
}

pub fn begin() {
  finish_typing()
  if @typing_fault is none { game.begin() }
}

pub fn type_title(text: Str) {
  @typed_title = text
  notice.clear()
}

pub fn type_name(text: Str) {
  @typed_name = text
  notice.clear()
}

pub fn leave_field() {
  if @press == :up { finish_typing() } else { @press = :down_leaving_field }
}

pub fn start_press() {
  if @press == :up { @press = :down }
}

pub fn end_press() {
  if @press == :down_leaving_field and editing.is_open { finish_typing() }
  @press = :up
}

pub fn finish_typing() {
  _ = editing.apply(:retitle(@typed_title))
  if renaming() is some(change) { _ = editing.apply(change) }
}

// Returns false if the chosen critic's name is refused. It would go with their field, so they stay
// chosen until it's mended.
fn try_to_move_on() -> Bool {
  finish_typing()
  @name_fault is none
}

// Returns false if it can't be chosen yet.
pub fn choose(thing: Thing) -> Bool {
  if thing != @chosen and try_to_move_on() { point_out(thing) }
  thing == @chosen
}

fn point_out(thing: Thing) {
  dragging.stop()
  @chosen = thing
  if thing is :guest(index) { @typed_name = editing.plan.guests[index].name }
}

pub fn add(change: Change) {
  if not try_to_move_on() or not editing.apply(change) { return }
  point_out(
    if change == :add_guest {
      :guest(editing.plan.guests.size - 1)
    } else {
      :piece(editing.plan.pieces.size - 1)
    }
  )
}

pub fn remove(change: Change) {
  if editing.apply(change) { point_out(:entrance) }
}

// An arrow key moves a thing by 0.1 m.
pub fn nudge(thing: Thing, event: KeyEvent) {
  if event.ctrl or event.meta or event.alt { return }
  (across, back) = match event.key {
    "ArrowLeft" => (-1, 0)
    "ArrowRight" => (1, 0)
    "ArrowUp" => (0, 1)
    "ArrowDown" => (0, -1)
    else => return
  }

  event.prevent_default()
  if not choose(thing) { return }
  from =
    editing.place_of(thing) else return notice.say("That mark has no place yet. Type one for it.")
  _ = editing.apply(:move(thing, place(from.x + across, from.y + back)))
}
