// The salon's coordinates, in meters. x runs to the right, y to the back wall, and z up.
import vectors

// A place or a direction on the floor.
pub type Spot = vectors.Vec2<F64>

// A place or a direction in the air.
pub type Point = vectors.Vec3<F64>

pub fn spot(x: F64, y: F64) -> Spot { vectors.vec2(x, y) }
pub fn point(x: F64, y: F64, z: F64) -> Point { vectors.vec3(x, y, z) }
pub fn above(place: Spot, height: F64) -> Point { point(place.x, place.y, height) }

// The direction that's this many radians counterclockwise from the x axis.
pub fn compass(angle: F64) -> Spot { spot(angle.cos(), angle.sin()) }

// The direction from one point to another, with a length of 1.
pub fn toward(from: Point, to: Point) -> Point { (to - from).normalize_or_zero() }
