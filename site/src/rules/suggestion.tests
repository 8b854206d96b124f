import ./job { finished }
import ./marks { mark_for, with_colette_in }
import ./place { place }
import ./plan { fitting_copy, huddled, scattered, walled_in, with_mark }
import ./salon { Critic }

pub fn suggested(draft: Draft, look: Int) -> Draft? {
  finished(Suggestion(draft, look)).applied_to(draft)
}

fn recolored(before: Draft, after: Draft) -> List<Text> {
  after.guests.filter(guest => not before.guests.has(guest)).map(guest => guest.name)
}

test "with Colette in ruby, it changes her shade and nothing else" {
  after = suggested(with_colette_in(:ruby), 3) else panic("there should be a suggestion")
  shades = [Shade.emerald, Shade.turquoise, Shade.sapphire, Shade.violet]
  expect shades.any(shade => after == with_colette_in(shade))
}

test "with all four in one look, it changes three and leaves Colette" {
  expect mark_for(huddled(), 3) is none
  after = suggested(huddled(), 3) else panic("there should be a suggestion")
  expect recolored(huddled(), after) == ["Odile", "Bruno", "Anselm"]
  expect mark_for(after, 3) is not none
}

test "walled in, no shades will do" { expect suggested(walled_in(), each(1, 2, 3)) is none }

test "a look that has a mark needs no change" {
  expect suggested(fitting_copy(), 3) == fitting_copy()
}

// The gauge's own rungs, at every place, with each critic in each shade. It's none if no shades do.
fn fewest_changes(draft: Draft, look: Int) -> Int? {
  var counts = List<Int>()
  for at in candidates(Layout.of(draft), look) {
    stance = standing_at(Layout.of(draft), look, at)
    pleasing = stance.critics.map(
      critic => List.filled_by(
        21,
        rung => Shade.all.filter(
          favorite => Stance { ..stance, critics: [Critic { ..critic, favorite }] }.is_bright(rung)
        ),
      )
    )
    for rung in 0..20 {
      both = pleasing.map(rungs => rungs[rung].filter(shade => rungs[rung + 1].has(shade)))
      if both.any(shades => shades.is_empty()) { continue }
      counts.push(
        List
          .filled_by(both.size, it => it)
          .count(it => not both[it].has(stance.critics[it].favorite))
      )
    }
  }

  counts.min()
}

test "it changes as few favorites as trying every shade does, and the look then has a mark" {
  set_time_limit(3m)
  (seed, fewest) = each<(Int, Int?)>((10, 1), (8, 2), (2, 3), (4, none))
  draft = scattered(seed, 12)
  look = draft.looks().max_by(it => draft.guests.count(guest => guest.look == it)) else 1
  after = suggested(draft, look)
  expect after.map(it => recolored(draft, it).size) == fewest
    and fewest_changes(draft, look) == fewest
  if after is some(changed) {
    expect mark_for(changed, look) is not none
    expect changed.guests.all(guest => guest.look == look or draft.guests.has(guest))
  }
}

test "for a placed mark it suggests shades for that very place, and none if she can't walk there" {
  set_time_limit(3m)
  var mended = 0
  for step in 0..45 {
    at = place(step % 9 * 9 - 35, step / 9 * 11 - 23)
    draft = with_mark(fitting_copy(), 3, at)
    after = suggested(draft, 3)
    expect after.map(it => recolored(draft, it).size) == fewest_changes(draft, 3)
    if after is some(changed) {
      expect changed.placed == draft.placed and mark_for(changed, 3)?.at == at
      if changed != draft { mended += 1 }
    }
  }

  expect mended >= 5
  expect suggested(with_mark(walled_in(), 1, place(0, 0)), 1) is none
}
