// The skirt's shape. It's cut in gores from waist to hem, and each gore is a chain of panels.
import math { tau }
import ./fabric { Tilt }
import ./space { Point, Spot, above, compass, toward }

pub const waist_height = 1.08
pub const waist_radius = 0.12

const gore_count = 20
const panel_length = 0.24

// The seams go in and out by turns, so the skirt is the same shape after she turns by two gores.
pub const pleat_angle = 2.0 * tau / F64(gore_count)

// How far each tier swings up, in degrees, from the waist down.
const hanging = [27.0, 21.0, 18.0, 19.0]
const flying = [61.0, 66.0, 69.0, 70.0]

// All that the skirt's shape depends on. `spin` is from 0 to 1, and lifts it all round. `trail`
// lifts it on the side that it points to, and flattens it on the other.
pub data Pose { at: Spot, heading: F64, spin: F64, trail: Spot }

pub data Panel { corners: [Point; 4], center: Point, area: F64, tilt: Tilt }

// The corners go counterclockwise as seen from outside, starting at the top left.
pub fn Panel.of(corners: [Point; 4]) -> Panel {
  [top_left, bottom_left, bottom_right, top_right] = corners
  top = top_left.mix(top_right, 0.5)
  bottom = bottom_left.mix(bottom_right, 0.5)
  surface = (bottom_right - top_left).cross(top_right - bottom_left) / 2.0
  Panel {
    corners,
    center: top.mix(bottom, 0.5),
    area: surface.length(),
    tilt: Tilt { grain: toward(bottom, top), face: surface.normalize_or_zero() },
  }
}

// The line between two gores, as the points where its tiers meet.
fn Pose.seam(self, number: Int) -> List<Point> {
  outward = compass(@heading + tau * F64(number) / F64(gore_count))
  flare = (@spin + @trail.dot(outward)).clamp(-0.15, 1.1)

  // The seams go in and out by turns. Wider folds would give neighboring gores different lifts, and
  // then a critic's marks would depend on which way she happened to be facing.
  pleat = (if number % 2 == 0 { 1.0 } else { -1.0 }) * (1.5 + 1.5 * @spin)

  var joints: List<Point> = [above(@at + outward * waist_radius, waist_height)]
  for tier, low in hanging {
    lift = (low + (flying[tier] - low) * flare + pleat * F64(tier) / 2.0).to_radians()
    joints.push(joints[tier] + above(outward * lift.sin(), -lift.cos()) * panel_length)
  }

  joints
}

pub fn Pose.panels(self) -> List<Panel> {
  seams = List.filled_by(gore_count, number => @seam(number))
  var panels = List<Panel>()
  for gore, left in seams {
    right = seams[(gore + 1) % gore_count]
    for tier in 0..hanging.size {
      panels.push(Panel.of([left[tier], left[tier + 1], right[tier + 1], right[tier]]))
    }
  }

  panels
}
