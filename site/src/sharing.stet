// Links to salons: copying one, opening one, and keeping what it holds.
import browser
import router
import widgets/dialog
import ./game
import ./notice
import ./records
import ./rules/link
import ./salons
import ./studio
import ./typing

// A link can also be pasted into a tab that's already open. It doesn't interrupt an arrangement.
task open_link {
  restart on router.fragment()

  if router.fragment().is_empty() { return }
  is_arranging = game.choice is :arranging(_, _)
  plan = link.plan_in(router.fragment()) catch refused {
    salons.withdraw_offer()
    if not is_arranging { game.visit(:show(game.choice.room())) }
    return notice.say(refused.reason)
  }

  salons.offer(plan)
  records.forget(:linked)
  if is_arranging {
    notice.say("“{plan.title}” is waiting in the list of shows.")
  } else {
    game.visit(:linked(plan))
  }
}

// The link leaves the address too, or a reload would offer the salon again.
pub fn keep() {
  saved = salons.keep(game.choice, records.best(game.choice)) catch refused {
    return notice.say(refused.reason)
  }

  salons.withdraw_offer()
  router.replace("/")
  game.visit(:kept(saved.id, game.choice.plan()))
  notice.say("Kept in this browser.")
}

pub view CopyLink() {
  var uncopied: Text? = none

  action copy_link() {
    skip if running

    if not typing.finish() or not game.can_begin { return }
    here = window.location
    address = "{here.origin}{here.pathname}#{link.fragment_for(game.choice.plan())}"
    if await Clipboard.write(address) { notice.say("Link copied.") } else { @uncopied = address }
  }

  <button disabled={not studio.is_usable} on.click={copy_link()}>"Copy link"</button>
  if @uncopied is some(address) {
    <dialog.Dialog class="interval" aria-label="The link" on.close={@uncopied = none}>
      <label>
        "This browser wouldn’t copy the link, so here it is."
        <input readonly autofocus value={address} on.mount={element.select()}/>
      </label>
      <button on.click={@uncopied = none}>"Done"</button>
    </dialog.Dialog>
  }
}
