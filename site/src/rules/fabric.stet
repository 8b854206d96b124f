// The fabric. Like a beetle's wing it has no dye, only fine ridges that split the light, so it has
// no color until someone looks at it from somewhere.
import ./color { Color }
import ./space { Point, toward }

// These two set which hue an angle gives, and how fast the hue runs as the angle changes.
const level_hue = 205.0
const hue_spread = 165.0

// How a piece of fabric lies. `grain` runs up it toward the waist, and `face` points out of it.
pub data Tilt { grain: Point, face: Point }

// This is the only source of the dress's colors, for the critics and for the player alike. It's the
// equation of a diffraction grating: the hue follows how far the light and the eye lie along the
// grain.
pub fn shimmer(tilt: Tilt, at: Point, lamp: Point, eye: Point) -> Color {
  to_lamp = toward(at, lamp)
  halfway = to_lamp + toward(at, eye)
  hue = level_hue - hue_spread * tilt.grain.dot(halfway)

  glow = tilt.face.dot(to_lamp)
  glint = max(tilt.face.dot(halfway.normalize_or_zero()), 0.0).powi(24)
  Color {
    hue: hue.floor().to_int_clamped(-360, 720).floor_mod(360),
    shine: (36.0 + 26.0 * glow + 38.0 * glint).round().to_int_clamped(0, 100),
  }
}
