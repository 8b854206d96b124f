// The player's own salons in this browser, and the one that a link offers.
import storage
import widgets/dialog
import ./notice
import ./rules/choice { Choice }
import ./rules/plan { Plan, Refusal }
import ./rules/shelf { Entry, Saved, Shelf }

live saved = storage.slot("dress-for-every-seat.salons", Shelf())
pub live shelf = @saved.value

// The salon that a link offers. Nothing of it is stored until it's kept.
pub var offered: Plan? = none

pub fn offer(plan: Plan) { @offered = plan }
pub fn withdraw_offer() { @offered = none }

pub fn record(id: Int, played: Plan, stars: Int) {
  @saved.change(it => it.record(id, played, stars))
}

// A salon that's new to the shelf brings `best` along. This fails with a Refusal if there's no
// room, or the browser won't store it.
pub fn keep(choice: Choice, best: Int?) -> Saved {
  @saved.read_again()
  (before, entry) = (@shelf, Entry { plan: choice.plan(), best })
  outcome = match choice {
    :arranging(some(original), plan) => @saved.change(it => it.rearrange(original, plan))
    else => Saved { id: @saved.change(it => it.add(entry)) }
  }

  // The slot would go on showing what it couldn't store, and another try would add it twice.
  if @saved.has_failed {
    @saved.set(before)
    fail Refusal { reason: "This browser wouldn’t store the salon." }
  }

  outcome
}

pub action ask_to_delete(id: Int, title: Text) {
  skip if running

  detail = "Its best total goes with it."
  if await dialog.confirm(
    "Delete “{title}”?",
    detail: detail,
    accept: "Delete",
    decline: "Keep it",
    is_destructive: true,
  ) {
    @saved.change(it => it.delete(id))
    notice.clear()
  }
}

// What has become of a salon. Another tab can rearrange or delete one, and another link replace
// one.
pub fn refreshed(choice: Choice) -> Choice {
  latest = match choice {
    :kept(id, _) => @shelf.entries.get(id).map(entry => Choice.kept(id, entry.plan))
    :linked(_) => @offered.map(plan => Choice.linked(plan))
    else => return choice
  }

  latest else :show(choice.room())
}
