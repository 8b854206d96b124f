import ./space { point }

const here = point(0.0, 0.0, 1.0)
const overhead = point(0.0, 0.0, 4.0)
const in_front = point(3.0, 0.0, 1.0)

// Fabric that faces along the x axis, and has swung up this far from hanging straight.
fn lifted(degrees: F64) -> Tilt {
  (sin, cos) = (degrees.to_radians().sin(), degrees.to_radians().cos())
  Tilt { grain: point(-sin, 0.0, cos), face: point(cos, 0.0, sin) }
}

// With the lamp overhead and the eye level, the hue is 205 - 165 * (cos lift - sin lift).
test "lifting a panel takes it round the wheel" {
  hues = [10.0, 30.0, 50.0, 70.0].map(lift => shimmer(lifted(lift), here, overhead, in_front).hue)
  expect hues == [71, 144, 225, 303]
}

test "the same panel is another shade from another seat" {
  expect shimmer(lifted(50.0), here, overhead, in_front).shade() == :sapphire
  expect shimmer(lifted(50.0), here, overhead, point(1.0, 3.0, 1.0)).shade() == :turquoise
  expect shimmer(lifted(50.0), here, overhead, point(3.0, 0.0, 4.0)).shade() == :emerald
}

test "the same panel is another shade under another lamp" {
  expect shimmer(lifted(50.0), here, point(3.0, 0.0, 4.0), in_front).shade() == :ruby
  expect shimmer(lifted(50.0), here, point(-3.0, 0.0, 4.0), in_front).shade() == :turquoise
}

test "a panel glints when it mirrors the lamp into the eye" {
  expect shimmer(lifted(45.0), here, overhead, in_front).shine == 92
  expect shimmer(lifted(0.0), here, overhead, in_front).shine == 36
}

test "only the directions matter, and not how far away the lamp and the eye are" (lift: u8) {
  tilt = lifted(F64(lift))
  far = shimmer(tilt, here, point(0.0, 0.0, 13.0), point(12.0, 0.0, 1.0))
  expect far == shimmer(tilt, here, overhead, in_front)
}
