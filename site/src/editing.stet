// The salon that's being arranged, and how a change is made to it.
import ./game
import ./mark_finder
import ./notice
import ./rules/change { Change, Thing, changed }
import ./rules/layout { Layout }
import ./rules/marks { Finding }
import ./rules/place { Place }
import ./suggesting

// It's false while that salon is played.
pub live is_open = game.phase == :lobby and game.choice is :arranging(_, _)
pub live plan = game.choice.plan()
pub live mark_places = marks.places_in(@plan, mark_finder.searches)

// Returns false if it's refused.
pub fn apply(change: Change) -> Bool {
  after = changed(@plan, change) catch refused {
    notice.say(refused.reason)
    return false
  }

  // A suggestion that's under way was for the layout as it was.
  if Layout.of(after) != Layout.of(@plan) { suggesting.stop() }
  game.revise(after)
  true
}

// It's none for a mark that the game hasn't found.
pub fn place_of(thing: Thing) -> Place? { thing.place_in(@plan, @mark_places) }

pub fn finding_for(look: Int) -> Finding { marks.finding_for(@plan, look, mark_finder.searches) }
