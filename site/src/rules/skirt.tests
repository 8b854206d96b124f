import ./space { spot }

pub fn spinning(spin: F64) -> Pose {
  Pose { at: spot(0.0, 0.0), heading: 0.0, spin, trail: spot(0.0, 0.0) }
}

fn lowest(panels: [Panel]) -> F64 {
  panels.map(panel => panel.corners[1].z).min() else panic("there are no panels")
}

test "the skirt hangs to the ankles, and a full spin lifts it above the knees" {
  expect 0.1 < lowest(spinning(0.0).panels()) < 0.2
  expect 0.6 < lowest(spinning(1.0).panels()) < 0.75
}

test "a trail lifts one side and flattens the other" {
  panels = Pose { ..spinning(0.3), trail: spot(0.3, 0.0) }.panels()
  even = lowest(spinning(0.3).panels())
  expect lowest(panels.filter(panel => panel.center.x > panel.center.y.abs())) > even + 0.05
  expect lowest(panels) < even - 0.05
}

test "the tilt that colors a panel is the way that its corners lie" (
  heading: u8,
  spin: u8,
  side: i8,
) {
  trail = spot(F64(side) / 400.0, 0.0)
  pose = Pose { ..spinning(F64(spin) / 255.0), heading: F64(heading), trail }
  expect pose.panels().size == 80
  for panel in pose.panels() {
    [a, b, c, d] = panel.corners
    expect (a + d - b - c).normalize_or_zero().dot(panel.tilt.grain) > 0.99
    expect (c - a).cross(d - b).normalize_or_zero().dot(panel.tilt.face) > 0.99
    expect panel.tilt.face.xy().dot(panel.center.xy()) > 0.0
  }
}
