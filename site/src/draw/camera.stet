// Turns places in the salon into places in a picture, where y points down.
import ../rules/space { Point, Spot, point, spot, toward }

// `middle` is where the point that it's aimed at appears, and `zoom` is the focal length in pixels.
// A `bulge` of 0 keeps lines straight, and 0.5 is a fisheye that can take in things at arm's
// length.
pub data Camera {
  eye: Point,
  right: Point,
  up: Point,
  forward: Point,
  middle: Spot = spot(0.0, 0.0),
  zoom: F64 = 1.0,
  bulge: F64 = 0.0,
}

pub fn Camera.aimed(eye: Point, target: Point) -> Camera {
  forward = toward(eye, target)
  right = forward.cross(point(0.0, 0.0, 1.0)).normalize_or_zero()
  Camera { eye, right, up: right.cross(forward), forward }
}

// How many pixels a meter covers at this point.
pub fn Camera.scale_at(self, at: Point) -> F64 {
  ray = at - @eye
  @zoom / (ray.dot(@forward) * (1.0 - @bulge) + ray.length() * @bulge)
}

pub fn Camera.project(self, at: Point) -> Spot {
  ray = at - @eye
  @middle + spot(ray.dot(@right), -ray.dot(@up)) * @scale_at(at)
}

// The place on the floor that shows at this pixel, for a camera that looks down and has no bulge.
pub fn Camera.floor_at(self, pixel: Spot) -> Spot {
  offset = (pixel - @middle) / @zoom
  ray = @forward + @right * offset.x - @up * offset.y
  @eye.xy() + ray.xy() * (@eye.z / max(-ray.z, 0.01))
}
