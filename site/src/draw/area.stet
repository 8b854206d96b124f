// Parts of the stage's picture, for keeping what's drawn over it out of each other's way.
import math { tau }
import ../rules/salon { Critic }
import ../rules/space { Spot, above, compass, spot }
import ./stage { balcony }

// How many pixels apart the places are that `nearest_where` tries.
const search_step = 6.0

// An upright rectangle.
pub data Area { low: Spot, high: Spot }

pub fn Area.centered(middle: Spot, half: Spot) -> Area {
  Area { low: middle - half, high: middle + half }
}

// All that a cylinder covers, which stands at this place between these heights.
pub fn Area.around(at: Spot, radius: F64, heights: (F64, F64)) -> Area {
  var low = balcony.project(above(at, heights.0))
  var high = low
  for height in [heights.0, heights.1] {
    for side in [spot(radius, 0.0), spot(-radius, 0.0), spot(0.0, radius), spot(0.0, -radius)] {
      pixel = balcony.project(above(at + side, height))
      low = low.min(pixel)
      high = high.max(pixel)
    }
  }

  Area { low, high }
}

pub fn Area.middle(self) -> Spot { (@low + @high) / 2.0 }

pub fn Area.overlaps(self, other: Area) -> Bool {
  @low.x < other.high.x
    and other.low.x < @high.x
    and @low.y < other.high.y
    and other.low.y < @high.y
}

// Whether it's whole on the stage, and clear of the others.
pub fn Area.fits_among(self, others: [Area]) -> Bool {
  @low.x >= 0.0
    and @low.y >= 0.0
    and @high.x <= stage.size.x
    and @high.y <= stage.size.y
    and not others.any(other => @overlaps(other))
}

// A critic in any hat, with their chair and dais.
pub fn of_critic(critic: Critic) -> Area {
  Area.around(critic.seat, 0.47, (0.0, critic.dais + 1.4))
}

// The model, and the floor at her feet.
pub fn of_model(at: Spot) -> Area { Area.around(at, 0.9, (0.0, 1.3)) }

pub fn distance_to_line(at: Spot, from: Spot, to: Spot) -> F64 {
  along = (at - from).dot(to - from) / max((to - from).length_squared(), 1.0)
  (at - from.mix(to, along.clamp(0.0, 1.0))).length()
}

// Searches outward in rings, for up to `reach` pixels.
pub fn nearest_where(start: Spot, reach: F64, is_free: fn(Spot) -> Bool) -> Spot? {
  if is_free(start) { return start }
  for ring in 1..=(reach / search_step).to_int_clamped(0, 1000) {
    for step in 0..6 * ring {
      at = start + compass(tau * (F64(step) / F64(6 * ring) - 0.25)) * (F64(ring) * search_step)
      if is_free(at) { return at }
    }
  }

  none
}
