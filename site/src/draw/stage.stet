// The salon as the player sees it, from a balcony at the front of the room.
import ../rules/model { Model }
import ../rules/salon { Critic, Prop, Salon }
import ../rules/sight { Scene, faces }
import ../rules/space { Point, point, spot }
import ./audience
import ./brush { Brush, Pen, fill }
import ./camera { Camera }
import ./figure { Inks }
import ./furniture

pub const size = spot(1000.0, 660.0)

pub const balcony = Camera {
  ..Camera.aimed(point(0.0, -11.0, 9.6), point(0.0, 0.35, 0.75)),
  middle: spot(500.0, 350.0),
  zoom: 1350.0,
}

const model_inks = Inks {
  skin: "#e2ae88",
  velvet: "#120d16",
  hair: "#1d1114",
  trim: "#f0cd7c",
  outline: "#3a2320",
}

type Piece = model | critic(Critic) | prop(Prop)

// `tick` is how far into the show it is.
pub fn draw_stage(pen: Pen, salon: Salon, model: Model, tick: Int) {
  brush = Brush { pen, camera: balcony }
  brush.pool(model.pose.at, 0.75 + 0.5 * model.pose.spin, "#000000", "a0")
  for piece in back_to_front(salon, model) {
    match piece {
      :model => draw_model(brush, model, salon.lamp)
      :critic(critic) => audience.draw_critic(brush, critic, attention(critic, tick), model.pose.at)
      :prop(prop) => furniture.draw_prop(brush, prop)
    }
  }

  furniture.draw_chandelier(brush, salon.lamp)
}

fn back_to_front(salon: Salon, model: Model) -> List<Piece> {
  var pieces: List<(F64, Piece)> = [(model.pose.at.y, :model)]
  for critic in salon.critics { pieces.push((critic.seat.y, :critic(critic))) }
  for prop in salon.props { pieces.push((prop.at.y, :prop(prop))) }
  pieces.sort_with((a, b) => a.0 > b.0)
  pieces.map(((_, piece)) => piece)
}

// A critic's head comes up just in time for their moment, and goes down to draw a second later.
fn attention(critic: Critic, tick: Int) -> F64 {
  since = F64(tick - critic.moment())
  min(since / 12.0 + 1.0, (75.0 - since) / 20.0).clamp(0.0, 1.0)
}

// The player is one more viewer, and so sees a dress that none of the critics do.
fn draw_model(brush: Brush, model: Model, lamp: Point) {
  scene = Scene { panels: model.pose.panels(), obstacles: [], lamp }
  for lining in scene.panels.filter(panel => not faces(panel, balcony.eye)) {
    figure.trace_panel(brush, lining)
    fill(brush.pen, model_inks.velvet)
  }

  figure.draw_legs(brush, model, model_inks)
  outside = scene.panels.filter(panel => faces(panel, balcony.eye))
  figure.draw_patches(
    brush,
    outside.map(panel => scene.patch(panel, balcony.eye)),
    0.6,
    "#10081870",
  )
  figure.draw_upper_body(brush, model.pose, model_inks)
}
