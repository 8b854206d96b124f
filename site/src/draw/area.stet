// Parts of the stage's picture, for keeping what's drawn over it out of each other's way.
import math { tau }
import ../rules/salon { Critic }
import ../rules/space { Spot, above, compass, spot }
import ./stage { balcony }

// How many pixels apart the places are that `nearest_where` tries.
const search_step = 6.0

// All that's within `radius` of a line, which makes a rod with round ends.
pub data Area { from: Spot, to: Spot, radius: F64 }

pub fn Area.disc(middle: Spot, radius: F64) -> Area { Area { from: middle, to: middle, radius } }

// A label that lies level, with half of its width and height.
pub fn Area.label(middle: Spot, half: Spot) -> Area {
  along = spot(half.x - half.y, 0.0)
  Area { from: middle - along, to: middle + along, radius: half.y }
}

// A rod that stands at this place, with the middles of its ends at these heights. It's in meters.
pub fn Area.upright(at: Spot, radius: F64, heights: (F64, F64)) -> Area {
  (foot, top) = (above(at, heights.0), above(at, heights.1))
  Area {
    from: balcony.project(foot),
    to: balcony.project(top),
    radius: radius * balcony.scale_at(top),
  }
}

pub fn Area.middle(self) -> Spot { (@from + @to) / 2.0 }

// It's negative inside.
pub fn Area.distance_to(self, at: Spot) -> F64 { distance_to_line(at, @from, @to) - @radius }

pub fn Area.overlaps(self, other: Area) -> Bool {
  min(@distance_to(other.from), @distance_to(other.to)) < other.radius
    or min(other.distance_to(@from), other.distance_to(@to)) < @radius
    or (@divides(other) and other.divides(self))
}

// Whether the other's ends are on either side of this one's line.
fn Area.divides(self, other: Area) -> Bool {
  (@to - @from).cross(other.from - @from) * (@to - @from).cross(other.to - @from) < 0.0
}

// Whether it's whole on the stage, and clear of the others.
pub fn Area.fits_among(self, others: [Area]) -> Bool {
  (low, high) = (@from.min(@to), stage.size - @from.max(@to))
  min(min(low.x, low.y), min(high.x, high.y)) >= @radius
    and not others.any(other => @overlaps(other))
}

// A critic in any hat, with their chair and dais.
pub fn of_critic(critic: Critic) -> Area {
  Area.upright(critic.seat, 0.46, (if critic.dais > 0.0 { 0.0 } else { 0.15 }, critic.dais + 1.25))
}

// The model, and the floor at her feet.
pub fn of_model(at: Spot) -> Area { Area.upright(at, 0.8, (0.3, 1.1)) }

fn distance_to_line(at: Spot, from: Spot, to: Spot) -> F64 {
  along = (at - from).dot(to - from) / max((to - from).length_squared(), 1.0)
  (at - from.mix(to, along.clamp(0.0, 1.0))).length()
}

// Searches outward in rings, for up to `reach` pixels.
pub fn nearest_where(start: Spot, reach: F64, is_free: fn(Spot) -> Bool) -> Spot? {
  if is_free(start) { return start }
  for ring in 1..=(reach / search_step).to_int_clamped(0, 1000) {
    for step in 0..6 * ring {
      at = start + compass(tau * (F64(step) / F64(6 * ring) - 0.25)) * (F64(ring) * search_step)
      if is_free(at) { return at }
    }
  }

  none
}
