// The critics in their chairs. Each is dressed in their favorite shade.
import browser
import math { tau }
import ../rules/color { Color }
import ../rules/salon { Critic, chair_height, chair_radius }
import ../rules/space { Point, Spot, above, point, spot }
import ./brush { Brush, stroke }
import ./room { gilt }

const skins = ["#f0c9a8", "#8a5a3c", "#d9a47c", "#5f3d2b", "#e8b894"]
const hairs = ["#1d1114", "#cfc8c4", "#5a3320", "#2b2226"]
const upholstery = "#2a1b2c"

type Hat = brimmed | beret | tall | plumed

// A critic, and the way that their chair faces.
data Sitter { critic: Critic, front: Spot }

// A chair faces the middle of the room, or the balcony if it stands right there.
fn Sitter.of(critic: Critic) -> Sitter {
  Sitter { critic, front: (spot(0.0, 0.1) - critic.seat).normalize() else spot(0.0, -1.0) }
}

// A point that's given as how far it is to their front, to their left and off their platform.
fn Sitter.at(self, ahead: F64, left: F64, height: F64) -> Point {
  above(@critic.seat + @front * ahead + @front.perpendicular() * left, @critic.dais + height)
}

fn Sitter.cloth(self, shine: color.Percent) -> Text {
  Color { ..@critic.favorite.color(), shine }.css()
}

fn Sitter.skin(self) -> Str { skins[@critic.quirk(skins.size)] }

// `attention` goes from 0, with their head down over their pad, to 1, looking straight at `target`.
pub fn draw_critic(brush: Brush, critic: Critic, attention: F64, target: Spot) {
  // All the cloth on them is in their favorite shade.
  claim before Color.css(color) { color.shade() == critic.favorite }

  sitter = Sitter.of(critic)
  brush.pool(critic.seat, 0.62, "#000000", "90")
  if critic.dais > 0.0 { draw_dais(brush, critic) }

  if sitter.front.y < 0.0 {
    draw_chair_back(brush, sitter)
    draw_chair(brush, sitter)
    draw_trunk(brush, sitter)
    draw_lap(brush, sitter)
    draw_head(brush, sitter, attention, target)
  } else {
    draw_chair(brush, sitter)
    draw_lap(brush, sitter)
    draw_trunk(brush, sitter)
    if sitter.front.x.abs() > 0.5 { draw_arm(brush, sitter, -sitter.front.x.sign()) }
    draw_head(brush, sitter, attention, target)
    draw_chair_back(brush, sitter)
  }
}

fn draw_dais(brush: Brush, critic: Critic) {
  brush.drum(critic.seat, 0.42, (0.0, critic.dais - 0.06), "#6d5560")
  brush.drum(critic.seat, 0.45, (critic.dais - 0.06, critic.dais), gilt)
  brush.disc(above(critic.seat, critic.dais), 0.41, "#54404a")
}

fn draw_chair(brush: Brush, sitter: Sitter) {
  for (ahead, left) in [(-0.2, -0.19), (-0.2, 0.19), (0.17, -0.2), (0.17, 0.2)] {
    brush.rod([sitter.at(ahead, left, 0.42), sitter.at(ahead, left, 0.0)], 0.035, gilt)
  }

  brush.disc(sitter.at(0.0, 0.0, chair_height), chair_radius, upholstery)
  stroke(brush.pen, 2.5, gilt)
}

fn draw_chair_back(brush: Brush, sitter: Sitter) {
  for left in [-0.11, 0.11] {
    brush.rod([sitter.at(-0.24, left, 0.44), sitter.at(-0.25, left, 0.58)], 0.03, gilt)
  }

  oval = List.filled_by(18, step => {
    angle = tau * F64(step) / 18.0
    sitter.at(-0.27 - 0.02 * angle.sin(), 0.2 * angle.cos(), 0.72 + 0.18 * angle.sin())
  })

  brush.polygon(oval, upholstery)
  stroke(brush.pen, 2.5, gilt)
}

fn draw_trunk(brush: Brush, sitter: Sitter) {
  for left in [-0.06, 0.06] {
    brush.rod(
      [sitter.at(-0.07, left, 0.56), sitter.at(-0.02, left * 1.4, 0.93)],
      0.22,
      sitter.cloth(42),
    )
  }
}

fn draw_lap(brush: Brush, sitter: Sitter) {
  for left in [-0.08, 0.08] {
    knee = sitter.at(0.29, left, 0.52)
    brush.rod([knee, sitter.at(0.29, left * 0.7, 0.08)], 0.095, sitter.cloth(5))
    brush.rod([sitter.at(0.29, left * 0.7, 0.04), sitter.at(0.38, left, 0.03)], 0.075, "#120d16")
    brush.rod([sitter.at(0.0, left, 0.53), knee], 0.135, sitter.cloth(18))
  }

  pad = [(0.13, -0.13, 0.64), (0.13, 0.13, 0.64), (0.36, 0.13, 0.68), (0.36, -0.13, 0.68)]
  brush.polygon(pad.map(((ahead, left, height)) => sitter.at(ahead, left, height)), "#f4ead8")
  for side in [-1.0, 1.0] { draw_arm(brush, sitter, side) }
}

fn draw_arm(brush: Brush, sitter: Sitter, side: F64) {
  hand = sitter.at(0.2, side * 0.13, 0.68)
  arm = [sitter.at(-0.02, side * 0.18, 0.93), sitter.at(0.02, side * 0.23, 0.7), hand]
  brush.rod(arm, 0.075, sitter.cloth(26))
  brush.ball(hand, 0.038, sitter.skin())
}

fn draw_head(brush: Brush, sitter: Sitter, attention: F64, target: Spot) {
  head = sitter.at(0.1, 0.0, 1.09).mix(sitter.at(-0.01, 0.0, 1.2), attention)
  turned = sitter.front.mix((target - sitter.critic.seat).normalize_or_zero(), attention)
  gaze = above(turned, attention - 1.0).normalize_or_zero()

  brush.ball(head, 0.112, hairs[sitter.critic.quirk(13) % hairs.size])
  if turned.y < 0.5 {
    brush.ball(head + gaze * 0.03 - point(0.0, 0.0, 0.015), 0.092, sitter.skin())
  }

  crown = above(turned * (0.55 - 0.95 * attention), 1.0).normalize_or_zero()
  draw_hat(brush, sitter, head + crown * 0.09, crown)
  if attention > 0.5 and turned.y < 0.3 {
    for side in [-0.04, 0.04] {
      brush.ball(head + gaze * 0.07 + above(turned.perpendicular() * side, 0.0), 0.014, "#120d16")
    }
  }
}

// `up` is the direction from the head through the top of the hat.
fn draw_hat(brush: Brush, sitter: Sitter, base: Point, up: Point) {
  match Hat.all[sitter.critic.quirk(Hat.all.size)] {
    :brimmed => {
      brush.disc(base, 0.19, sitter.cloth(50))
      brush.ball(base + up * 0.04, 0.085, sitter.cloth(25))
    }
    :beret => {
      brush.disc(base + up * 0.01, 0.135, sitter.cloth(55))
      brush.rod([base + up * 0.02, base + up * 0.08], 0.022, sitter.cloth(15))
    }
    :tall => {
      brush.disc(base, 0.145, sitter.cloth(20))
      brush.drum(base.xy(), 0.088, (base.z, base.z + 0.19), sitter.cloth(52))
    }
    :plumed => {
      brush.ball(base + up * 0.01, 0.09, sitter.cloth(45))
      for step in 0..9 {
        along = F64(step) / 8.0
        barb = base
          + up * (0.08 + 0.42 * along - 0.26 * along * along)
          + point(0.2 * along * along, 0.0, 0.0)
        brush.ball(barb, 0.016 + 0.1 * along * (1.0 - along), sitter.cloth(85))
      }
    }
  }
}
