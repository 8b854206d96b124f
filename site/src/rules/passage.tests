import ./model { Model, Steering }
import ./place { from_the_middle }
import ./plan { Draft, Piece, scattered, walled_in }
import ./space { Spot, spot }

// Floods the floor from the entrance in steps of 2 cm, with each obstacle grown by `margin` meters.
// Each cell that's reached has the cell that it was reached from.
fn flood(salon: Salon, margin: F64) -> List<Int?> {
  obstacles = salon.obstacles()
  start = cell_of(Place.nearest(salon.entrance))
  var came_from = List<Int?>.filled(441 * 271, none), queue = Deque<Int>()
  came_from[start] = start
  queue.push_back(start)
  while queue.pop_front() is some(cell) {
    for (across, back) in [(1, 0), (-1, 0), (0, 1), (0, -1)] {
      (column, row) = (cell % 441 + across, cell / 441 + back)
      next = row * 441 + column
      if not (0 <= column < 441 and 0 <= row < 271) or came_from[next] is not none { continue }
      if obstacles.all(it => (spot_of(next) - it.at).length() >= it.radius + 0.35 + margin) {
        came_from[next] = cell
        queue.push_back(next)
      }
    }
  }

  came_from
}

fn cell_of(at: Place) -> Int { (at.y + 27) * 5 * 441 + (at.x + 44) * 5 }

fn spot_of(cell: Int) -> Spot {
  spot(F64(cell % 441) / 50.0 - 4.4, F64(cell / 441) / 50.0 - 2.7)
}

// Steers the game's own model along the flood's path, and says whether she got there. She only
// tries a tight gap if there's no other way.
pub fn walks_to(salon: Salon, goal: Place) -> Bool {
  roomy = flood(salon, 0.0001)
  came_from = if roomy[cell_of(goal)] is none { flood(salon, -0.015) } else { roomy }
  var path: List<Int> = [cell_of(goal)]
  while came_from[path[path.size - 1]] is some(cell) and cell != path[path.size - 1] {
    path.push(cell)
  }

  var walker = Model.standing(salon.entrance)
  obstacles = salon.obstacles()
  for cell in path.reversed() + List.filled(40, cell_of(goal)) {
    for _ in 0..6 {
      walker.step(Steering { walk: walker.walk_to(spot_of(cell)) }, obstacles)
    }
  }

  (walker.pose.at - goal.spot()).length() < 0.005
}

test "the fences agree with a flood of the floor, and she really can walk where they say" {
  set_time_limit(120s)
  var fenced_off = 0, reached = 0
  for seed in 0..60 {
    salon = scattered(seed, 12, spread: [88, 40, 25][seed % 3]).salon()
    floor = Floor.of(salon)

    // The flood can't judge a gap that's narrower than its steps, so there are two of them.
    (strict, lax) = (flood(salon, 0.0001), flood(salon, -0.015))
    for goal in from_the_middle(4) {
      is_clear = salon.obstacles().all(it => (goal.spot() - it.at).length() > it.radius + 0.35)
      if strict[cell_of(goal)] is not none { expect floor.can_reach(goal) }
      if lax[cell_of(goal)] is none or not is_clear { expect not floor.can_reach(goal) }
      if is_clear and lax[cell_of(goal)] is none { fenced_off += 1 }
      if strict[cell_of(goal)] is not none { reached += 1 }
    }

    if from_the_middle(4).last_where(it => floor.can_reach(it)) is some(goal) {
      expect (seed, walks_to(salon, goal)) == (seed, true)
    }
  }

  expect fenced_off > 400 and reached > 1000
}

test "three columns wall her into a corner, and two don't" {
  floor = Floor.of(walled_in().salon())
  expect from_the_middle(4).filter(it => floor.can_reach(it)) == [place(-40, -24), place(-44, -24)]
  opened = Draft { ..walled_in(), pieces: walled_in().pieces[1..] }.salon()
  expect Floor.of(opened).can_reach(place(0, 0)) and walks_to(opened, place(0, 0))
}

// These are the narrowest gaps that two obstacles can leave, and the least that they can overlap.
test "she gets out of a corner between two obstacles just when the fences say so" {
  (first, second, offset, is_open) = each(
    (0, 0, place(-12, 5), true),
    (0, 0, place(-10, 8), false),
    (0, 1, place(-11, 9), true),
    (0, 1, place(-10, 10), false),
    (1, 1, place(-15, 4), true),
    (1, 1, place(-13, 8), false),
  )
  (one, kinds) = (place(-26, -21), salon.Furnishing.all)
  pieces: List<Piece> = [
    Piece { kind: kinds[first], at: one },
    Piece { kind: kinds[second], at: place(one.x + offset.x, one.y + offset.y) },
    Piece { kind: :hedge, at: place(-44, one.y + offset.y + 9) },
  ]
  room = Draft { ..walled_in(), pieces }.salon()
  expect Floor.of(room).can_reach(place(0, -12)) == is_open
  expect walks_to(room, place(0, -12)) == is_open
}
