// Suggest shades, which seeks favorites that will give a look a chalk mark.
import ./background
import ./game
import ./notice
import ./rules/suggestion { Suggestion }

// The look that shades are being sought for.
pub var sought_for: Int? = none

pub fn start(look: Int) {
  @sought_for = look
  notice.say("Trying shades for look {look}…")
}

pub fn stop() { @sought_for = none }

task seek_shades {
  restart on @sought_for

  look = @sought_for else return
  suggestion = await background.finish(Suggestion(game.choice.plan(), look))
  @sought_for = none

  // The title or a name may have changed meanwhile.
  before = game.choice.plan()
  if suggestion.applied_to(before) is some(after) {
    news = after.guests
      .filter(guest => not before.guests.has(guest))
      .map(guest => "{guest.name} now loves {guest.favorite.label}.")
    game.revise(after)
    notice.say(news.join(" "))
  } else if before.placed_mark(look) is not none {
    notice.say("No shades will do at look {look}’s mark. Move it, or let the game choose.")
  } else {
    notice.say("No shades will give look {look} a mark. Try moving something.")
  }
}
