// The salon as the player sees it, from a balcony at the front of the room.
import ../rules/model { Model }
import ../rules/salon { Salon }
import ../rules/sight { Scene, faces }
import ../rules/space { Point, point, spot }
import ./brush { Brush, Pen, fill }
import ./camera { Camera }
import ./figure { Inks }

pub const size = spot(1000.0, 660.0)

pub const balcony = Camera {
  ..Camera.aimed(point(0.0, -11.0, 9.6), point(0.0, 0.35, 0.75)),
  middle: spot(500.0, 350.0),
  zoom: 1350.0,
}

const model_inks = Inks {
  skin: "#e2ae88",
  velvet: "#120d16",
  hair: "#1d1114",
  trim: "#f0cd7c",
  outline: "#3a2320",
}

pub fn draw_stage(pen: Pen, salon: Salon, model: Model) {
  brush = Brush { pen, camera: balcony }
  brush.pool(model.pose.at, 0.75 + 0.5 * model.pose.spin, "#000000", "a0")
  draw_model(brush, model, salon.lamp)
}

// The player is one more viewer, and so sees a dress that none of the critics do.
fn draw_model(brush: Brush, model: Model, lamp: Point) {
  scene = Scene { panels: model.pose.panels(), obstacles: [], lamp }
  for lining in scene.panels.filter(panel => not faces(panel, balcony.eye)) {
    figure.trace_panel(brush, lining)
    fill(brush.pen, model_inks.velvet)
  }

  figure.draw_legs(brush, model, model_inks)
  outside = scene.panels.filter(panel => faces(panel, balcony.eye))
  figure.draw_patches(
    brush,
    outside.map(panel => scene.patch(panel, balcony.eye)),
    0.6,
    "#10081870",
  )
  figure.draw_upper_body(brush, model.pose, model_inks)
}
