import ./change { Change, changed }
import ./place { place }
import ./plan { Draft, Guest, fitting_copy, scattered, with_hedge, with_mark }

pub fn full_shelf() -> Shelf {
  var shelf = Shelf()
  for seed in 1..=8 {
    _ = shelf.add(Entry { plan: scattered(seed, seed + 4) }) catch _ { panic("it's full") }
  }

  shelf
}

fn opened(shelf: Shelf, id: Int) -> Version { shelf.version_of(id) else panic("it isn't kept") }

test "a best total outlasts a new title or name, and no other change" {
  odile = with_hedge().guests[0]
  (change, is_kept) = each<(Change, Bool)>(
    (:retitle("Zoë & Co. #1?"), true),
    (:replace_guest(0, Guest { ..odile, name: "Zoë" }), true),
    (:replace_guest(0, Guest { ..odile, favorite: :gold }), false),
    (:replace_guest(0, Guest { ..odile, has_dais: true }), false),
    (:replace_guest(0, Guest { ..odile, look: 2 }), false),
    (:move(:guest(0), place(-14, 23)), false),
    (:move(:piece(0), place(-10, 11)), false),
    (:move(:entrance, place(-6, -5)), false),
    (:move(:lamp, place(-24, 4)), false),
    (:add_guest, false),
    (:remove_piece(0), false),
  )
  var shelf = Shelf()
  id = shelf.add(Entry { plan: with_hedge(), best: 1 })
  after = changed(with_hedge(), change)
  expect shelf.rearrange(opened(shelf, id), after) == Saved { id }
  expect shelf.entries.get(id)
    == Entry { plan: after, best: if is_kept { some(1) } else { none }, revision: 1 }
}

test "only a better show of the kept layout sets its record" {
  var shelf = Shelf()
  id = shelf.add(Entry { plan: fitting_copy() })
  for (plan, stars, best) in [
    (fitting_copy(), 0, 0), (fitting_copy(), 7, 7), (fitting_copy(), 3, 7), (with_hedge(), 20, 7),
  ] {
    shelf.record(id, plan, stars)
    expect shelf.entries.get(id) == Entry { plan: fitting_copy(), best }
  }
}

test "a ninth is refused, and one that was deleted comes back as a new one at the end" {
  var shelf = full_shelf()
  expect shelf.add(Entry { plan: fitting_copy() }) fails Refusal { .. }
  third = opened(shelf, 3)
  shelf.delete(3)
  expect shelf.rearrange(third, fitting_copy()) == Saved { id: 9 }
  expect shelf.entries.keys() == [1, 2, 4, 5, 6, 7, 8, 9]
  expect shelf.rearrange(third, fitting_copy()) fails Refusal { .. }
}

test "a shelf reads back as it was written, and one that breaks a rule isn't read" {
  text = json.encode(full_shelf())
  expect json.try_decode<Shelf>(text) == full_shelf()
  expect json.try_decode<Shelf>(text.replace("Critic 1", "Critic 0")) is none
  expect json.try_decode<Shelf>(text.replace(`"next_id":9`, `"next_id":8`)) is none
}

test "placed marks read back exactly, and placing, moving or handing one back clears the best" {
  plans = [fitting_copy()] + [place(0, 0), place(1, 0)].map(at => with_mark(fitting_copy(), 3, at))
  (before, after) = (each(plans), each(plans))
  var shelf = Shelf()
  id = shelf.add(Entry { plan: before, best: 1 })
  _ = shelf.rearrange(opened(shelf, id), after)
  expect json.decode<Shelf>(json.encode(shelf)).entries.get(id)
    == if before == after {
      Entry { plan: after, best: 1 }
    } else {
      Entry { plan: after, revision: 1 }
    }
}

type Few = Int where 0 <= it < 3
type Step = open(tab: Few) | save(tab: Few, plan: Few) | play(stars: Few)

// Three tabs share one salon, and there are few enough plans that they undo and repeat each other.
test "however tabs take turns, a save replaces a salon only if no other change came between" (
  steps: List<Step>,
) {
  plans: List<Plan> = [fitting_copy(), Draft { ..fitting_copy(), title: "Ours" }, with_hedge()]
  var shelf = Shelf()
  id = shelf.add(Entry { plan: plans[0] })
  var began_from = List.filled(3, opened(shelf, id)), is_overtaken = [false; 3]
  for step in steps {
    before = copy shelf.entries[id]
    match step {
      :play(stars) => shelf.record(id, before.plan, stars)
      :open(tab) => {
        began_from[tab] = opened(shelf, id)
        is_overtaken[tab] = false
      }
      :save(tab, number) => {
        plan = plans[number]
        saved = shelf.rearrange(began_from[tab], plan)
        if plan == before.plan {
          expect saved == Saved { id } and shelf.entries[id] == before
        } else if is_overtaken[tab] {
          expect shelf.entries[id] == before and shelf.entries[saved.id] == Entry { plan }
          expect saved.is_beside_original
          shelf.delete(saved.id)
        } else {
          expect saved == Saved { id } and shelf.entries[id].plan == plan
          is_overtaken = [true; 3]
        }
      }
    }
  }
}

test "a change counts even if the other tab undid it" {
  var shelf = Shelf()
  id = shelf.add(Entry { plan: fitting_copy() })
  mine = opened(shelf, id)
  for plan in [with_hedge(), fitting_copy()] { _ = shelf.rearrange(opened(shelf, id), plan) }
  expect shelf.rearrange(mine, with_hedge()).id != id and shelf.entries[id].plan == fitting_copy()
}
