// The player's own salons in this browser, and their best totals.
import storage
import widgets/dialog
import ./notice
import ./rules/choice { Choice }
import ./rules/plan { Plan, Refusal }
import ./rules/shelf { Entry, Saved, Shelf, Version }

live saved = storage.slot("dress-for-every-seat.salons", Shelf())
pub live shelf = @saved.value

// The best total of a new draft, which is stored only if the draft is.
var trial: Entry? = none

// The salon that a link offers. Nothing of it is stored until it's kept.
pub var offered: Entry? = none

pub fn forget_trial() { @trial = none }
pub fn offer(plan: Plan) { @offered = Entry { plan } }
pub fn withdraw_offer() { @offered = none }

pub fn best(choice: Choice) -> Int? {
  entry = try match choice {
    :show(_) => none
    :kept(id, _) | :draft(some(Version { id, .. }), _) => @shelf.entries.get(id)
    :linked(_) => @offered
    :draft(none, _) => @trial
  }

  entry.best_for(choice.plan())
}

pub fn record(choice: Choice, stars: Int) {
  match choice {
    :show(_) => {}
    :kept(id, plan) | :draft(some(Version { id, .. }), plan) =>
      @saved.change(it => it.record(id, plan, stars))
    :linked(plan) => if edit @offered is some(entry) { entry.record(plan, stars) }
    :draft(none, plan) => @trial = Entry { plan, best: max(stars, best(choice) else 0) }
  }
}

// Fails with a Refusal if there's no room, or the browser won't store it.
pub fn keep(choice: Choice) -> Saved {
  @saved.read_again()
  (before, entry) = (@shelf, Entry { plan: choice.plan(), best: best(choice) })
  outcome = match choice {
    :draft(some(original), plan) => @saved.change(it => it.rearrange(original, plan))
    else => Saved { id: @saved.change(it => it.add(entry)) }
  }

  // The slot would go on showing what it couldn't store, and another try would add it twice.
  if @saved.has_failed {
    @saved.set(before)
    fail Refusal { reason: "This browser wouldn’t store the salon." }
  }

  outcome
}

pub action ask_to_delete(id: Int, title: Text) {
  skip if running

  detail = "Its best total goes with it."
  if await dialog.confirm(
    "Delete “{title}”?",
    detail: detail,
    accept: "Delete",
    decline: "Keep it",
    is_destructive: true,
  ) {
    @saved.change(it => it.delete(id))
    notice.clear()
  }
}

// What has become of a salon. Another tab can rearrange or delete one, and another link replace
// one.
pub fn refreshed(choice: Choice) -> Choice {
  latest = match choice {
    :kept(id, _) => @shelf.entries.get(id).map(entry => Choice.kept(id, entry.plan))
    :linked(_) => @offered.map(entry => Choice.linked(entry.plan))
    else => return choice
  }

  latest else :show(choice.room())
}
