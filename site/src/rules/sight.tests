import ./skirt { Pose }
import ./space { above, compass, point, spot }

const seated = point(3.0, 0.0, 1.2)

// A square of fabric that's 20 cm wide, and hangs straight down facing along the x axis.
pub fn swatch(x: F64, y: F64 = 0.0) -> Panel {
  Panel.of([
    point(x, y - 0.1, 1.3),
    point(x, y - 0.1, 1.1),
    point(x, y + 0.1, 1.1),
    point(x, y + 0.1, 1.3),
  ])
}

fn scene(panels: [Panel], obstacles: [Obstacle] = []) -> Scene {
  Scene { panels, obstacles, lamp: point(0.0, 0.0, 4.0), focus: spot(0.0, 0.0) }
}

fn skirt_at(spin: F64) -> List<Panel> {
  Pose { at: spot(0.0, 0.0), heading: 0.0, spin, trail: spot(0.0, 0.0) }.panels()
}

test "a panel that's twice as far away fills a quarter as much of the view" {
  expect scene([swatch(2.0)]).seen_from(seated).map(patch => patch.extent) == [40_000]
  expect scene([swatch(1.0)]).seen_from(seated).map(patch => patch.extent) == [10_000]
}

test "a panel that's turned 60° away fills half as much" {
  eye = above(compass(60.0.to_radians()) * 2.0, 1.2)
  expect scene([swatch(0.0)]).seen_from(eye).map(patch => patch.extent) == [5_000]
}

test "a panel can't be seen from behind" {
  expect Scene { ..scene([swatch(4.0)]), focus: spot(4.0, 0.0) }.seen_from(seated).is_empty()
}

test "a panel is seen until it's right beside the viewer, and not once it's behind them" {
  looking_across = Scene { ..scene([]), focus: spot(3.0, 2.0) }
  expect [0.001, 0.0, -0.001].map(y => looking_across.is_visible(swatch(0.0, y: y), seated))
    == [true, true, false]
}

test "a panel is seen until it's quite edge on, however near or far it is" {
  away = each(0.3, 3.0, 12.0)
  sizes = [0.001, 0.0, -0.001].map(x => scene([swatch(0.0)]).seen_from(point(x, away, 1.2)).size)
  expect sizes == [1, 0, 0]
}

test "a panel hides what's just inside each of its edges, and nothing just outside" {
  (y, z) = each((1.0, 0.0), (-1.0, 0.0), (0.0, 1.0), (0.0, -1.0))

  // The panel is halfway there, so its edges are in line with points 20 cm off center.
  expect screens(swatch(1.5), seated, point(0.0, y * 0.199, 1.2 + z * 0.199))
  expect not screens(swatch(1.5), seated, point(0.0, y * 0.201, 1.2 + z * 0.201))
}

test "a panel hides another from either side, but only if it's between that and the eye" {
  target = point(0.0, 0.0, 1.2)
  expect [-0.01, 0.0, 0.01, 2.99, 3.01].map(x => screens(swatch(x), seated, target))
    == [false, false, true, true, false]
  expect screens(swatch(1.5), target, seated)
}

test "a panel hides the one behind it, but not one beside that" {
  seen = scene([swatch(0.0), swatch(1.0), swatch(0.0, y: 0.5)]).seen_from(seated)
  expect seen.map(patch => patch.panel.center.xy()) == [spot(1.0, 0.0), spot(0.0, 0.5)]
}

test "a seated critic sees the near side of the skirt, and a bird sees all of it" {
  seen = scene(skirt_at(0.0)).seen_from(seated)
  expect 34 <= seen.size <= 44 and seen.all(patch => patch.panel.center.x > -0.15)
  expect scene(skirt_at(0.0)).seen_from(point(0.0, 0.0, 9.0)).size == 80
}

test "a column hides what's behind it, and a footstool doesn't" {
  column = Obstacle { at: spot(1.5, 0.3), radius: 0.3, height: 3.0 }
  open = scene(skirt_at(0.5)).seen_from(seated)
  seen = scene(skirt_at(0.5), obstacles: [column]).seen_from(seated)
  expect seen == open.filter(patch => patch.panel.center.y < 0.0)
  expect scene(skirt_at(0.5), obstacles: [Obstacle { ..column, height: 0.4 }]).seen_from(seated)
    == open
}

// A slower way to tell, which walks along the sightline in steps of a few millimeters.
fn bumps_into(obstacle: Obstacle, from: Point, to: Point) -> Bool {
  for step in 0..=1000 {
    place = from.mix(to, F64(step) / 1000.0)
    if (place.xy() - obstacle.at).length() < obstacle.radius and place.z < obstacle.height {
      return true
    }
  }

  false
}

test "obstacles block just the sightlines that bump into them" (
  angle: u8,
  x: i8,
  y: i8,
  height: u8,
) {
  eye = above(compass(F64(angle)) * 3.0, 1.2)
  post = Obstacle { at: spot(F64(x), F64(y)) / 60.0, radius: 0.4, height: F64(height) / 100.0 }
  larger = Obstacle { ..post, radius: 0.41, height: post.height + 0.01 }
  for panel in skirt_at(0.5)[..8] {
    if post.blocks(eye, panel.center) {
      expect bumps_into(larger, eye, panel.center)
    } else {
      expect not bumps_into(post, eye, panel.center)
    }
  }
}
