// Anything that stands on the floor, in the way of the model or of a critic's view.
import ./space { Point, Spot }

// An upright cylinder.
pub data Obstacle { at: Spot, radius: F64, height: F64 }

// Whether the straight line between two points passes through it.
pub fn Obstacle.blocks(self, from: Point, to: Point) -> Bool {
  run = to.xy() - from.xy()
  offset = @at - from.xy()
  if run.length_squared() == 0.0 {
    return offset.length() < @radius and min(from.z, to.z) < @height
  }

  // Seen from above, the line is inside the circle between these two fractions of its length.
  nearest = offset.dot(run) / run.length_squared()
  slack = @radius * @radius - (offset - run * nearest).length_squared()
  if slack <= 0.0 { return false }
  reach = (slack / run.length_squared()).sqrt()
  (enters, leaves) = (max(nearest - reach, 0.0), min(nearest + reach, 1.0))

  enters < leaves and min(from.mix(to, enters).z, from.mix(to, leaves).z) < @height
}
