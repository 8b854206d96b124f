import ../helpers/outlines { figure_of }

test "a critic's area takes in all of them, in any hat and anywhere on the floor" {
  // Each of these names has a different hat.
  (name, dais) = (each("A", "B", "C", "D"), each(0.0, 0.8))
  for step in 0..23 * 10 {
    seat = spot(F64(step % 23) * 0.4 - 4.4, F64(step / 23) * 0.6 - 2.7)
    critic = Critic { name, favorite: :ruby, seat, bar: 1, dais }
    for (at, radius) in figure_of(critic) { expect of_critic(critic).distance_to(at) <= -radius }
  }
}

test "two rods overlap if they cross, or an end of one is near the other" {
  level = Area.label(spot(100.0, 100.0), spot(90.0, 10.0))
  for (from, to, does_overlap) in [
    (spot(100.0, 0.0), spot(100.0, 200.0), true),
    (spot(100.0, 0.0), spot(100.0, 86.0), true),
    (spot(100.0, 0.0), spot(100.0, 84.0), false),
    (spot(194.0, 0.0), spot(194.0, 200.0), true),
    (spot(196.0, 0.0), spot(196.0, 200.0), false),
  ] {
    rod = Area { from, to, radius: 5.0 }
    expect level.overlaps(rod) == does_overlap and rod.overlaps(level) == does_overlap
  }
}

test "the search takes the nearest free place, and gives up beyond its reach" {
  start = spot(100.0, 100.0)
  expect nearest_where(start, 50.0, _ => true) == start
  found = nearest_where(start, 50.0, at => at.x > 120.0 or at.y < 60.0) else panic("none was found")
  expect found.x > 120.0 and (found - start).length() < 25.0
  expect nearest_where(start, 50.0, at => at.x > 160.0) is none
}
