// The most stars that each show has earned in this browser.
import json { Json }
import storage
import ./rules/season { Venue }

data Records { best_stars: Map<Text, Int> = Map() }
Records is Json

live saved = storage.slot("dress-for-every-seat.records", Records {})

pub fn best(venue: Venue) -> Int? { @saved.value.best_stars.get(venue.name) }

pub fn add(venue: Venue, stars: Int) {
  @saved.change(it => it.best_stars[venue.name] = max(stars, it.best_stars.get(venue.name) else 0))
}
