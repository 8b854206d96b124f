import ./color { Shade }
import ./job { finished }
import ./passage { walks_to }
import ./place { place }
import ./plan { copy_of, fitting_copy, scattered, walled_in, with_hedge }

pub fn mark_for(draft: Draft, look: Int) -> Mark? { finished(Search(draft.layout(), look)).best }

fn marks_in(draft: Draft) -> List<Text> {
  draft.looks().map(look => mark_for(draft, look).map(mark => mark.at.label()) else "none")
}

pub fn with_colette_in(favorite: Shade) -> Draft {
  var draft = fitting_copy()
  draft.guests[2].favorite = favorite
  draft
}

test "a copy of the Fitting Room has marks of its own" {
  expect marks_in(fitting_copy()) == ["(0, 0)", "(0.4, 0.8)", "(0, 0)"]
  bands = [1, 2, 3].map(
    look => mark_for(fitting_copy(), look).map(it => (it.band.low * 5, it.band.high * 5))
  )
  expect bands == [some((70, 100)), some((60, 80)), some((85, 100))]
}

test "a hedge moves the first mark, and the chandelier moves them all" {
  expect marks_in(with_hedge()) == ["(0.4, 0)", "(0.4, 0.8)", "(0, 0)"]
  expect marks_in(Draft { ..fitting_copy(), lamp: place(-24, 4) })
    == ["(-0.4, -0.8)", "(1.6, -1.2)", "none"]
}

test "the third mark follows Colette's shade" {
  expect Shade.all.map(
    shade => mark_for(with_colette_in(shade), 3).map(it => it.at.label()) else "none"
  ) == ["none", "(-1.6, -0.8)", "(0, 0)", "(0, -1.2)", "(0, -2.4)", "none"]
}

test "walled in she has no marks, and with a way out she has them all" {
  expect marks_in(walled_in()) == ["none", "none", "none"]
  expect marks_in(Draft { ..walled_in(), pieces: walled_in().pieces[1..] })
    == marks_in(fitting_copy())
}

test "a salon is chalked only by finished searches of its own layout, whatever its names" {
  draft = fitting_copy()
  searches = [3, 1, 2].map(look => finished(Search(draft.layout(), look)))
  marks = [spot(0.0, 0.0), spot(0.4, 0.8), spot(0.0, 0.0)]
  expect chalked(draft, searches) == Salon { ..draft.salon(), marks }
  expect chalked(draft, searches[1..]) is none and chalked(with_hedge(), searches) is none

  var begun = Search(draft.layout(), 3)
  begun.try_next()
  expect begun.best is not none and finding_for(draft, 3, [begun]) == :unknown

  var renamed = Draft { ..draft, title: "Zoë" }
  renamed.guests[0].name = "Zoë"
  expect chalked(renamed, searches) == Salon { ..renamed.salon(), marks }
}

// The ticket's rule, with the gauge's whole forecast at every place.
fn slow_mark(draft: Draft, look: Int) -> (Place, Int)? {
  salon = draft.salon()
  names = draft.guests.filter(guest => guest.look == look).map(guest => guest.name)
  critics = salon.critics.filter(critic => names.has(critic.name))
  var bands = List<(Place, Int)>()
  for x in -44..=44 by 4 {
    for y in -24..=24 by 4 {
      if not Floor.of(salon).can_reach(place(x, y)) { continue }
      stance = Stance { salon, critics, at: place(x, y).spot(), trail: spot(0.0, 0.0) }
      var height = 0
      for rung in stance.forecast().rungs {
        height = if rung.pleases_all() { height + 1 } else { 0 }
        if height >= 2 { bands.push((place(x, y), height)) }
      }
    }
  }

  bands.min_by(((at, height)) => (-height, at.x * at.x + at.y * at.y, at.x, at.y))
}

test "the search agrees with a whole forecast at every place, and she can walk to its mark" {
  set_time_limit(3m)
  draft = each(scattered(1, 3), scattered(2, 5), scattered(3, 7, spread: 30), copy_of(:garden))
  for look in draft.looks() {
    found = mark_for(draft, look)
    expect found.map(mark => (mark.at, mark.band.height())) == slow_mark(draft, look)
    if found is some(mark) { expect walks_to(draft.salon(), mark.at) }
  }
}
