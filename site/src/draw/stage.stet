// The salon as the player sees it, from a balcony at the front of the room.
import browser
import ../rules/fabric { shimmer }
import ../rules/model { Model }
import ../rules/salon { Critic, Prop, Salon }
import ../rules/show { Show }
import ../rules/sight { Scene, faces }
import ../rules/sketch { Sketch }
import ../rules/space { Point, Spot, point, spot }
import ./audience
import ./brush { Brush, Pen, fill }
import ./camera { Camera }
import ./chalk
import ./circles { Circles }
import ./figure { Inks }
import ./furniture
import ./signals

pub const size = spot(1000.0, 660.0)

pub const balcony = Camera {
  ..Camera.aimed(point(0.0, -11.0, 9.6), point(0.0, 0.35, 0.75)),
  middle: spot(500.0, 350.0),
  zoom: 1350.0,
}

const model_inks = Inks {
  skin: "#e2ae88",
  velvet: "#120d16",
  hair: "#1d1114",
  trim: "#f0cd7c",
  outline: "#3a2320",
}

// Anyone or anything that stands on the floor.
type Occupant = model | critic(Critic) | prop(Prop)

// Before a show, every seat has a circle with its own view of the dress.
pub fn draw_rehearsal(pen: Pen, salon: Salon, model: Model, glimpses: [Sketch], circles: Circles) {
  brush = Brush { pen, camera: balcony }
  draw_company(brush, salon, model, 0)
  for glimpse in glimpses { signals.draw_tie(brush, glimpse.critic, circles) }
  for glimpse in glimpses {
    signals.draw_circle(brush, glimpse, circles.place_of(glimpse.critic), 1.0)
  }
}

// `glimpses` has what the next critics would see if they looked up now.
pub fn draw_show(pen: Pen, show: Show, glimpses: [Sketch], circles: Circles, goal: Spot?) {
  // A critic is looking straight at the model when they judge her, and is looking down until a
  // fifth of a second before.
  claim before audience.draw_critic(_, critic, raised, target) {
    identical(target, show.model.pose.at) and if critic.moment() == show.tick { raised == 1.0 }
  }

  claim before audience.draw_critic(_, critic, raised, _) {
    if show.tick <= critic.moment() - 12 or show.tick >= critic.moment() + 75 { raised == 0.0 }
  }

  // Each of the next critics is signaled, however many look together.
  claim every glimpse in glimpses {
    any signals.draw_countdown(_, drawn, _, _) returned _ { identical(drawn, glimpse) }
  }

  brush = Brush { pen, camera: balcony }
  sketches = show.sketches()

  // These go under the model, so that nothing tints the dress.
  chalk.draw_on_floor(brush, show)
  if goal is some(place) { signals.draw_goal(brush, place) }
  for glimpse in glimpses { signals.draw_summons(brush, glimpse, show.tick) }
  for sketch in sketches {
    signals.draw_gaze(brush, sketch, show.tick)
    signals.draw_stars(brush, sketch, show.tick)
  }

  draw_company(brush, show.salon, show.model, show.tick)
  draw_ties(brush, show, glimpses, circles)
  chalk.draw_on_top(brush, show, glimpses.map(it => circles.area_of(it.critic)))
  draw_afterglow(brush, show, sketches, circles)
  for glimpse in glimpses {
    signals.draw_countdown(brush, glimpse, circles.place_of(glimpse.critic), show)
  }
}

// What lingers after a look. The stars swell over a circle that's in its usual place. One that was
// fitted in may be beside anyone's stars, so those circles go on top.
fn draw_afterglow(brush: Brush, show: Show, sketches: [Sketch], circles: Circles) {
  if circles.are_tied {
    for sketch in sketches { draw_applause(brush, show, sketch) }
    for sketch in sketches { signals.draw_afterimage(brush, sketch, circles, show.tick) }
  } else {
    for sketch in sketches {
      signals.draw_afterimage(brush, sketch, circles, show.tick)
      draw_applause(brush, show, sketch)
    }
  }
}

// Stars that have just been given show over everyone, and so do an ovation's petals.
fn draw_applause(brush: Brush, show: Show, sketch: Sketch) {
  if signals.freshness(sketch, show.tick) > 0.0 { signals.draw_stars(brush, sketch, show.tick) }
  if show.has_ovation(sketch.critic.bar) { signals.draw_ovation(brush, sketch, show.tick) }
}

// These all go under the circles, so that each circle is whole.
fn draw_ties(brush: Brush, show: Show, glimpses: [Sketch], circles: Circles) {
  for sketch in show.sketches() {
    brush.pen.global_alpha = signals.afterimage_alpha(sketch, show.tick)
    signals.draw_tie(brush, sketch.critic, circles)
  }

  brush.pen.global_alpha = 1
  for glimpse in glimpses { signals.draw_tie(brush, glimpse.critic, circles) }
}

// Everyone and everything that stands in the room, this many ticks into the show.
fn draw_company(brush: Brush, salon: Salon, model: Model, tick: Int) {
  brush.pool(model.pose.at, 0.75 + 0.5 * model.pose.spin, "#000000", "a0")
  for occupant in back_to_front(salon, model) {
    match occupant {
      :model => draw_model(brush, model, salon.lamp)
      :critic(critic) => audience.draw_critic(brush, critic, attention(critic, tick), model.pose.at)
      :prop(prop) => furniture.draw_prop(brush, prop)
    }
  }

  furniture.draw_chandelier(brush, salon.lamp)
}

fn back_to_front(salon: Salon, model: Model) -> List<Occupant> {
  var occupants: List<(F64, Occupant)> = [(model.pose.at.y, :model)]
  for critic in salon.critics { occupants.push((critic.seat.y, :critic(critic))) }
  for prop in salon.props { occupants.push((prop.at.y, :prop(prop))) }
  occupants.sort_with((a, b) => a.0 > b.0)
  occupants.map(((_, occupant)) => occupant)
}

// A critic's head comes up just in time for their moment, and goes down to draw a second later.
fn attention(critic: Critic, tick: Int) -> F64 {
  claim if tick == critic.moment() { result == 1.0 }
  claim if tick <= critic.moment() - 12 or tick >= critic.moment() + 75 { result == 0.0 }

  since = F64(tick - critic.moment())
  prove if tick <= critic.moment() - 12 { since <= -12.0 }
  prove if tick >= critic.moment() + 75 { since >= 75.0 }
  min(since / 12.0 + 1.0, (75.0 - since) / 20.0).clamp(0.0, 1.0)
}

// The player is one more viewer, and so sees a dress that none of the critics do.
fn draw_model(brush: Brush, model: Model, lamp: Point) {
  claim before figure.draw_patches(_, patches, _, _) {
    every patch in patches {
      patch.color == shimmer(patch.panel.tilt, patch.panel.center, lamp, balcony.eye)
    }
  }

  scene = Scene { panels: model.pose.panels(), obstacles: [], lamp, focus: model.pose.at }
  for lining in scene.panels.filter(panel => not faces(panel, balcony.eye)) {
    figure.trace_panel(brush, lining)
    fill(brush.pen, model_inks.velvet)
  }

  figure.draw_legs(brush, model, model_inks)
  outside = scene.panels.filter(panel => faces(panel, balcony.eye))
  figure.draw_patches(
    brush,
    outside.map(panel => scene.patch(panel, balcony.eye)),
    0.6,
    "#10081870",
  )
  figure.draw_upper_body(brush, model.pose, model_inks)
}
