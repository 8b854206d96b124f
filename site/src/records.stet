// The best total of whatever can be played.
import json { Json }
import storage
import ./rules/choice { Choice }
import ./rules/season { Venue }
import ./rules/shelf { Entry, Version }
import ./salons

// A salon that isn't kept yet is either the one that a link offers, or a new one in the studio.
pub type Unkept = linked | new

// The five shows' totals are stored here, and a kept salon's is stored with it. Any other is only
// in this page's memory, until its salon is kept.
type Home = show(Venue) | shelf(id: Int) | memory(Unkept)

data Records { best_stars: Map<Text, Int> = Map() }
Records is Json

live saved = storage.slot("dress-for-every-seat.records", Records {})

// Each has the layout that was last played, with its best.
var unkept = Map<Unkept, Entry>()

fn home_of(choice: Choice) -> Home {
  match choice {
    :show(venue) => :show(venue)
    :kept(id, _) | :arranging(some(Version { id, .. }), _) => :shelf(id)
    :linked(_) => :memory(:linked)
    :arranging(none, _) => :memory(:new)
  }
}

pub fn best(choice: Choice) -> Int? {
  match home_of(choice) {
    :show(venue) => @saved.value.best_stars.get(venue.name)
    :shelf(id) => (try salons.shelf.entries.get(id)).best_for(choice.plan())
    :memory(salon) => (try @unkept.get(salon)).best_for(choice.plan())
  }
}

// Takes the total of a show that has been played to its end.
pub fn add(choice: Choice, stars: Int) {
  match home_of(choice) {
    :show(venue) => @saved.change(
      it => it.best_stars[venue.name] = max(stars, it.best_stars.get(venue.name) else 0)
    )
    :shelf(id) => salons.record(id, choice.plan(), stars)
    :memory(salon) => @unkept[salon] = Entry {
      plan: choice.plan(),
      best: max(stars, best(choice) else 0),
    }
  }
}

// Another salon is taking its place.
pub fn forget(salon: Unkept) { _ = @unkept.swap_remove(salon) }
