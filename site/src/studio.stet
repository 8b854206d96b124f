// Opening and closing the studio where a salon is arranged, and choosing the things in it.
import ./dragging
import ./editing
import ./game
import ./notice
import ./records
import ./rules/change { Change, Thing }
import ./rules/choice { Choice }
import ./rules/place { place }
import ./rules/shelf { Version }
import ./salons
import ./suggesting
import ./typing

pub var chosen = Thing.entrance
var opened_from = Choice.show(:fitting)

// A ninth salon can make room for itself, without being closed.
var was_refused_room = false
pub live needs_room = @was_refused_room and salons.shelf.is_full()

// Whether what's on the stage can be begun and shared.
pub live is_usable = game.can_begin and typing.fault is none

// It rearranges `original`, or else a copy of whatever is chosen.
pub fn open(original: Version?) {
  @opened_from = game.choice
  @was_refused_room = false
  records.forget(:new)
  game.visit(:arranging(original, original?.plan else game.choice.plan()))
  typing.show_title()
  point_out(:guest(0))
}

fn close(next: Choice) {
  suggesting.stop()
  point_out(:entrance)
  game.visit(next)
}

pub fn cancel() { close(@opened_from) }

pub fn save() {
  if not typing.finish() { return }
  saved = salons.keep(game.choice, records.best(game.choice)) catch refused {
    @was_refused_room = salons.shelf.is_full()
    return notice.say(refused.reason)
  }

  close(:kept(saved.id, editing.plan))
  if saved.is_beside_original {
    notice.say("The salon was changed in another tab, so this one was kept as a new one.")
  } else {
    notice.say("Saved in this browser.")
  }
}

pub fn begin() {
  if typing.finish() { game.begin() }
}

// Returns false if it can't be chosen yet.
pub fn choose(thing: Thing) -> Bool {
  if thing != @chosen and typing.finish_name() { point_out(thing) }
  thing == @chosen
}

fn point_out(thing: Thing) {
  dragging.stop()
  @chosen = thing
  typing.show_name_of(thing)
}

pub fn add(change: Change) {
  if not typing.finish_name() or not editing.apply(change) { return }
  point_out(
    if change == :add_guest {
      :guest(editing.plan.guests.size - 1)
    } else {
      :piece(editing.plan.pieces.size - 1)
    }
  )
}

pub fn remove(change: Change) {
  if editing.apply(change) { point_out(:entrance) }
}

// An arrow key moves a thing by 0.1 m.
pub fn nudge(thing: Thing, event: KeyEvent) {
  if event.ctrl or event.meta or event.alt { return }
  (across, back) = match event.key {
    "ArrowLeft" => (-1, 0)
    "ArrowRight" => (1, 0)
    "ArrowUp" => (0, 1)
    "ArrowDown" => (0, -1)
    else => return
  }

  event.prevent_default()
  if not choose(thing) { return }
  from =
    editing.place_of(thing) else return notice.say("That mark has no place yet. Type one for it.")
  _ = editing.apply(:move(thing, place(from.x + across, from.y + back)))
}
