import ../helpers/pixels { Rgb }
import ../rules/model { Model, Steering }
import ../rules/season { Venue }
import ../rules/show { Show }
import ../rules/skirt { Pose }
import ../rules/space { toward }
import ./figure { extremities }

const bare_paper: Rgb = (246, 238, 221)

// The Winter Garden, if she never leaves the entrance. Hedges hide the whole skirt from Noor,
// nearly all of it from Iris and a quarter from Linus.
pub fn garden_sketches() -> List<Sketch> {
  var show = Show(Venue.garden.salon())
  while not show.is_over() { show.step(Steering {}) }
  show.sketches()
}

// What `check_page` returns for each of those.
pub const garden_counts: List<(Int, Int)> = [
  (0, 12), (10, 0), (0, 12), (9, 3), (12, 0), (12, 0), (10, 0),
]

// `color_at` reads the page. This returns how many of the panels checked were painted, and how many
// bare.
pub fn check_page(sketch: Sketch, color_at: fn(Spot) -> Rgb) -> (Int, Int) {
  check_panels(sketch, page_camera(sketch, sketch.model.pose.panels()), color_at)
}

// The same for a small figure, in a box with this middle and size.
pub fn check_glimpse(sketch: Sketch, middle: Spot, size: Spot, color_at: fn(Spot) -> Rgb) {
  camera = framed(sketch, sketch.model.pose.panels(), middle, size)
  (painted, bare) = check_panels(sketch, camera, color_at)
  expect painted + bare >= 10
}

// Expects each panel to have the color that was scored for it, or to be bare paper if it wasn't
// seen.
fn check_panels(sketch: Sketch, camera: Camera, color_at: fn(Spot) -> Rgb) -> (Int, Int) {
  var painted = 0, bare = 0
  for panel in sketch.model.pose.panels() {
    // Her arms cover some of the upper tiers, and seams cover most of a panel at the side.
    turn = panel.tilt.face.dot(toward(panel.center, sketch.critic.eye()))
    if panel.center.z > 0.65 or turn < 0.6 { continue }

    scored = sketch.patches.first_where(patch => patch.panel == panel)
    wanted = scored.map(patch => patch.color.rgb()) else bare_paper
    if scored is none { bare += 1 } else { painted += 1 }

    // A pencil line may cross any one place, so this tries three.
    [_, left, right, _] = panel.corners
    places = [0.5, 0.35, 0.65].map(across => left.mix(right, across).mix(panel.center, 0.4))
    expect places.any(place => color_at(camera.project(place)) == wanted)
  }

  (painted, bare)
}

test "all of the figure is on the page, from any seat and however near she is" (
  seat: u8,
  side: u8,
  gap: u8,
  heading: u8,
  spin: u8,
  trail: (i8, i8),
) {
  salon = Venue.opera.salon()
  critic = salon.critics[Int(seat) % salon.critics.size]

  // Cubing puts half of these within a meter and a half, and the furthest across the room.
  distance = 0.65 + 8.0 * (F64(gap) / 255.0).powi(3)
  pose = Pose {
    at: critic.seat + compass(F64(side)) * distance,
    heading: F64(heading),
    spin: F64(spin) / 255.0,
    trail: spot(F64(trail.0), F64(trail.1)) / 370.0,
  }

  camera = page_camera(Sketch.of(salon, critic, Model { pose }), pose.panels())
  for at in extremities(pose).map(it => camera.project(it)) {
    expect 10.0 < at.x < 230.0 and 10.0 < at.y < 240.0
  }
}
