fn looking_down() -> Camera {
  aimed = Camera.aimed(point(0.0, -4.0, 3.0), point(0.0, 0.0, 0.0))
  Camera { ..aimed, middle: spot(500.0, 300.0), zoom: 1000.0 }
}

test "at five meters, a meter to the right covers a fifth of the focal length" {
  expect (looking_down().project(point(1.0, 0.0, 0.0)) - spot(700.0, 300.0)).length() < 0.001
  expect looking_down().project(point(0.0, 0.0, 1.0)).y < 300.0
}

test "pointing at where a place on the floor is drawn finds that place" (x: i8, y: i8) {
  place = point(F64(x) / 30.0, F64(y) / 50.0, 0.0)
  expect (looking_down().floor_at(looking_down().project(place)) - place.xy()).length() < 0.001
}
