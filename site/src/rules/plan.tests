import random
import ./layout { Layout }
import ./model { Steering }
import ./place { place }
import ./show { Show }
import ./sketch

pub fn fitting_copy() -> Draft { copy_of(:fitting) }

// The hedge stands between Odile and the entrance.
pub fn with_hedge() -> Draft {
  Draft { ..fitting_copy(), pieces: [Piece { kind: :hedge, at: place(-10, 10) }] }
}

// Three columns shut the entrance into a corner.
pub fn walled_in() -> Draft {
  columns = [place(-34, -27), place(-34, -17), place(-44, -17)]
  pieces = columns.map(at => Piece { kind: :column, at })
  Draft { ..fitting_copy(), entrance: place(-44, -27), pieces }
}

// All four critics sit in a square, 1 m apart, and look at once.
pub fn huddled() -> Draft {
  var draft = fitting_copy()
  for index, seat in [place(0, 16), place(10, 16), place(0, 26), place(10, 26)] {
    draft.guests[index].seat = seat
    draft.guests[index].look = 3
  }

  draft
}

pub fn with_mark(take draft: Draft, look: Int, at: Place) -> Draft {
  draft.placed[look - 1] = at
  draft
}

// A salon with this many critics, crowded round one place as closely as `spread` allows.
pub fn scattered(seed: Int, critics: Int, spread: Int = 88) -> Plan {
  var rng = random.new(seed), places = List<Place>(), tries = 0
  (middle, lamp) = (anywhere(edit rng), anywhere(edit rng))
  piece_count = rng.below(5)
  while places.size < critics + piece_count + 1 {
    tries += 1
    at = anywhere(edit rng)
    is_near = at.distance_squared(middle) <= (spread + tries / 200).pow(2)
    if is_near and places.all(it => it.distance_squared(at) >= 100) { places.push(at) }
  }

  var looks = List.filled_by(16, index => index / 4 + 1)
  rng.shuffle(edit looks)
  Draft {
    title: "Salon {seed}",
    room: Venue.all[rng.below(5)],
    entrance: places[places.size - 1],
    lamp,
    pieces: places[critics..places.size - 1].map(at => Piece {
      kind: Furnishing.all[rng.below(2)],
      at,
    }),
    guests: List.filled_by(critics, index => Guest {
      name: "Critic {index}",
      favorite: Shade.all[rng.below(6)],
      seat: places[index],
      has_dais: rng.below(3) == 0,
      look: looks[index],
    }),
  }
}

fn anywhere(edit rng: random.Rng) -> Place { place(rng.below(89) - 44, rng.below(55) - 27) }

test "a copy of a show has everything just where it was, and a look every 10.5 seconds" {
  venue = each(Venue.all)
  (show, copied) = (venue.salon(), copy_of(venue).salon())
  critics = show.critics.map(it => Critic { ..it, bar: 7 + 7 * (show.cues().find(it.bar) else 99) })
  expect copied == Salon { ..show, critics, marks: [] } and copy_of(venue).room == venue
}

test "untouched, a copy of the Fitting Room earns 1 star" {
  var show = Show(fitting_copy().salon())
  while not show.is_over() { show.step(Steering {}) }
  expect show.sketches().map(it => (it.critic.moment(), it.approval))
    == [(630, 10), (1260, 2), (1890, 24), (1890, 1)]
  expect show.stars() == 1
}

test "empty looks are skipped" {
  expect huddled().looks() == [3] and huddled().salon().critics.all(it => it.moment() == 630)
  var draft = fitting_copy()
  draft.guests[0].look = 4
  expect draft.salon().critics.map(it => it.moment()) == [1890, 630, 1260, 1260]
}

test "a title and a name are measured in the characters that someone would count" {
  for letter in ["a", "ë", "e\u{308}", "👩‍🎤"] {
    for (count, fits) in [(0, false), (1, true), (30, true), (31, false)] {
      expect (Draft { ..fitting_copy(), title: letter.repeat(count) }.fault() is none) == fits
    }

    for (count, fits) in [(0, false), (1, true), (12, true), (13, false)] {
      var draft = fitting_copy()
      draft.guests[3].name = letter.repeat(count)
      expect (draft.fault() is none) == fits
    }
  }

  expect Draft { ..fitting_copy(), title: " \u{a0}" }.fault() == "A title has 1 to 30 characters."
}

test "a place that's far off the floor is refused before any distance is worked out" {
  far = place(Int.max_value(), -Int.max_value())
  expect Draft { ..fitting_copy(), entrance: far }.fault()
    == "Everything has to stay on the floor where she can walk."
}

test "the title and the names have no part in a score" (seed: u16) {
  draft = scattered(seed, 6)
  (named, nameless) = (draft.salon(), Layout.of(draft).salon())
  standing = model.Model.standing(named.entrance)
  expect named.critics.map(it => sketch.Sketch.of(named, it, standing).patches)
    == nameless.critics.map(it => sketch.Sketch.of(nameless, it, standing).patches)
}

test "a placed mark can be anywhere on the floor, even on someone, but only for a look with critics" {
  for at in with_hedge().standing() + [place(44, 27), place(-44, -27)] {
    expect with_mark(with_mark(with_hedge(), 1, at), 3, at).fault() is none
  }

  for at in [place(45, 0), place(-45, 0), place(0, 28), place(0, -Int.max_value())] {
    expect with_mark(with_hedge(), 2, at).fault() == off_the_floor
  }

  expect with_mark(with_hedge(), 4, place(0, 0)).fault()
    == "Look 4 has no critics, so it has no mark."
}
