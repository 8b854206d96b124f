import ./color { Shade }
import ./job { finished }
import ./passage { walks_to }
import ./place { place }
import ./plan { copy_of, fitting_copy, scattered, walled_in, with_hedge, with_mark }

pub fn mark_for(draft: Draft, look: Int) -> Mark? { finished(Search(draft, look)).best }

fn marks_in(draft: Draft) -> List<Text> {
  draft.looks().map(look => mark_for(draft, look).map(mark => mark.at.label()) else "none")
}

pub fn with_colette_in(favorite: Shade) -> Draft {
  var draft = fitting_copy()
  draft.guests[2].favorite = favorite
  draft
}

test "a copy of the Fitting Room has marks of its own" {
  expect marks_in(fitting_copy()) == ["(0, 0)", "(0.4, 0.8)", "(0, 0)"]
  bands = [1, 2, 3].map(
    look => mark_for(fitting_copy(), look).map(it => (it.band.low * 5, it.band.high * 5))
  )
  expect bands == [some((70, 100)), some((60, 80)), some((85, 100))]
}

test "a hedge moves the first mark, and the chandelier moves them all" {
  expect marks_in(with_hedge()) == ["(0.4, 0)", "(0.4, 0.8)", "(0, 0)"]
  expect marks_in(Draft { ..fitting_copy(), lamp: place(-24, 4) })
    == ["(-0.4, -0.8)", "(1.6, -1.2)", "none"]
}

test "the third mark follows Colette's shade" {
  expect Shade.all.map(
    shade => mark_for(with_colette_in(shade), 3).map(it => it.at.label()) else "none"
  ) == ["none", "(-1.6, -0.8)", "(0, 0)", "(0, -1.2)", "(0, -2.4)", "none"]
}

test "walled in she has no marks, and with a way out she has them all" {
  expect marks_in(walled_in()) == ["none", "none", "none"]
  expect marks_in(Draft { ..walled_in(), pieces: walled_in().pieces[1..] })
    == marks_in(fitting_copy())
}

test "a salon is chalked only by finished searches of its own layout, whatever its names" {
  draft = fitting_copy()
  searches = [3, 1, 2].map(look => finished(Search(draft, look)))
  marks = [spot(0.0, 0.0), spot(0.4, 0.8), spot(0.0, 0.0)]
  expect chalked(draft, searches) == Salon { ..draft.salon(), marks }
  expect chalked(draft, searches[1..]) is none and chalked(with_hedge(), searches) is none

  var begun = Search(draft, 3)
  begun.try_next()
  expect begun.best is not none and finding_for(draft, 3, [begun]) == :unknown

  var renamed = Draft { ..draft, title: "Zoë" }
  renamed.guests[0].name = "Zoë"
  expect chalked(renamed, searches) == Salon { ..renamed.salon(), marks }
}

// The place with the tallest bright band, and its height, from the gauge's whole forecast at every
// place. Ties go to the nearest to the middle, then the leftmost, then the frontmost.
fn slow_mark(draft: Draft, look: Int) -> (Place, Int)? {
  salon = draft.salon()
  names = draft.guests.filter(guest => guest.look == look).map(guest => guest.name)
  critics = salon.critics.filter(critic => names.has(critic.name))
  var bands = List<(Place, Int)>()
  for x in -44..=44 by 4 {
    for y in -24..=24 by 4 {
      if not Floor.of(salon).can_reach(place(x, y)) { continue }
      stance = Stance { salon, critics, at: place(x, y).spot(), trail: spot(0.0, 0.0) }
      var height = 0
      for rung in stance.forecast().rungs {
        height = if rung.pleases_all() { height + 1 } else { 0 }
        if height >= 2 { bands.push((place(x, y), height)) }
      }
    }
  }

  bands.min_by(((at, height)) => (-height, at.x * at.x + at.y * at.y, at.x, at.y))
}

test "the search agrees with a whole forecast at every place, and she can walk to its mark" {
  set_time_limit(3m)
  draft = each(scattered(1, 3), scattered(2, 5), scattered(3, 7, spread: 30), copy_of(:garden))
  for look in draft.looks() {
    found = mark_for(draft, look)
    expect found.map(mark => (mark.at, mark.band.height())) == slow_mark(draft, look)
    if found is some(mark) { expect walks_to(draft.salon(), mark.at) }
  }
}

fn searches_of(draft: Draft) -> List<Search> {
  draft.looks().map(look => finished(Search(draft, look)))
}

fn row_for(draft: Draft, look: Int) -> Text {
  finding_for(draft, look, [finished(Search(draft, look))]).label(draft, look)
}

test "a placed mark has the band of its own place" {
  for (draft, look, at, band) in [
    (fitting_copy(), 2, place(12, -12), "60% to 75%"),
    (fitting_copy(), 2, place(13, -11), "60% to 80%"),
    (fitting_copy(), 1, place(-6, 0), "65% to 90%"),
    (fitting_copy(), 1, place(8, 3), "85% to 100%"),
    (fitting_copy(), 2, place(8, 3), "70% to 85%"),
    (fitting_copy(), 3, place(-12, -12), "60% to 75%"),
    (with_hedge(), 1, place(8, 3), "85% to 100%"),
    (with_colette_in(:gold), 3, place(-19, -3), "60% to 65%"),
  ] {
    expect row_for(with_mark(draft, look, at), look) == "✕ {at.label()}, band {band}"
  }
}

test "placing a mark needs a new search for its own look, and for no other" {
  (searches, draft) = (searches_of(fitting_copy()), with_mark(fitting_copy(), 2, place(12, -12)))
  expect [1, 2, 3].map(look => finding_for(draft, look, searches).label(draft, look))
    == ["✕ (0, 0), band 70% to 100%", "✕ (1.2, -1.2), checking…", "✕ (0, 0), band 85% to 100%"]
  expect chalked(draft, searches) is none
  expect chalked(draft, searches + [finished(Search(draft, 2))])?.marks
    == [spot(0.0, 0.0), spot(1.2, -1.2), spot(0.0, 0.0)]
}

test "a placed mark that's on a hedge, fenced off or dark holds the salon up" {
  (draft, at, reason) = each<(Draft, Place, Text)>(
    (with_hedge(), place(-10, 10), "is out of her reach"),
    (walled_in(), place(0, 0), "is out of her reach"),
    (fitting_copy(), place(44, -27), "has no band two rungs tall"),
  )
  spoiled = with_mark(draft, 1, at)
  searches = searches_of(spoiled)
  expect row_for(spoiled, 1) == "✕ {at.label()} {reason}" and chalked(spoiled, searches) is none
  expect holdup(spoiled, searches)
    == "Look 1’s mark {reason}, so this salon can’t be begun or shared."
}

// The lowest of the tallest bright bands in the gauge's whole forecast. It may have no rungs.
fn slow_band(draft: Draft, look: Int, at: Place) -> Band {
  salon = draft.salon()
  names = draft.guests.filter(guest => guest.look == look).map(guest => guest.name)
  critics = salon.critics.filter(critic => names.has(critic.name))
  stance = Stance { salon, critics, at: at.spot(), trail: spot(0.0, 0.0) }
  var height = 0, tallest = Band { low: 0, high: -1 }
  for high, rung in stance.forecast().rungs {
    height = if rung.pleases_all() { height + 1 } else { 0 }
    if height > tallest.height() { tallest = Band { low: high - height + 1, high } }
  }

  tallest
}

test "wherever a mark is placed, it agrees with the whole forecast there, and she can walk to it" {
  set_time_limit(3m)
  var heights = Set<Int>()
  for draft in [fitting_copy(), copy_of(:garden), scattered(2, 5)] {
    for step in 0..120 {
      (look, at) = (draft.looks()[step % 3], place(step * 37 % 89 - 44, step * 23 % 55 - 27))
      band = slow_band(draft, look, at)
      is_good = band.height() >= 2 and Floor.of(draft.salon()).can_reach(at)
      expect mark_for(with_mark(draft, look, at), look)
        == if is_good { some(Mark { at, band }) } else { none }
      if is_good { expect walks_to(draft.salon(), at) }
      _ = heights.add(band.height())
    }
  }

  // The places take in both sides of the limit.
  expect [0, 1, 2, 3].all(height => heights.has(height))
}
