// What's drawn over the salon to show who looks next, when, and how it went.
import browser
import math { pi, tau }
import ../rules/color { Color, Shade }
import ../rules/model { ticks_per_second }
import ../rules/review
import ../rules/salon { Critic, ticks_per_bar, ticks_per_beat }
import ../rules/show { Show }
import ../rules/sketch { Sketch }
import ../rules/space { Spot, above, compass, spot }
import ./area { Area }
import ./brush { Brush, fill, letter, stroke, trace_circle }
import ./circles {
  Circles, count_offset, count_radius, count_swell, head_of, outer_radius, paper_radius, rim_radius,
}
import ./sketchbook
import ./stage

const star_size = 15.0

// The box that her figure fills in a circle.
const figure_size = spot(paper_radius - 5.0, paper_radius - 6.0) * 2.0

// How long a critic's look and its applause stay on the stage.
const afterglow_ticks = 110

fn bright(shade: Shade) -> Text { Color { ..shade.color(), shine: 70 }.css() }

// A ring round the chair, which pulses on the beat, and a line along which the critic will look.
pub fn draw_summons(brush: Brush, glimpse: Sketch, tick: Int) {
  claim before Color.css(color) { color.shade() == glimpse.critic.favorite }

  critic = glimpse.critic
  pulse = F64(tick % ticks_per_beat) / F64(ticks_per_beat)
  brush.trace_ring(above(critic.seat, 0.0), 0.55)
  stroke(brush.pen, 3.0, bright(critic.favorite))

  brush.pen.save()
  brush.pen.global_alpha = 0.6 * (1.0 - pulse)
  brush.trace_ring(above(critic.seat, 0.0), 0.55 + 0.25 * pulse)
  stroke(brush.pen, 2.0, bright(critic.favorite))

  brush.pen.global_alpha = if glimpse.vantage() == :clear { 0.9 } else { 0.3 }
  brush.pen.set_line_dash([0.1, 9.0])
  brush.trace([above(critic.seat, 0.0), above(glimpse.model.pose.at, 0.0)])
  stroke(brush.pen, 3.5, bright(critic.favorite))
  brush.pen.restore()
}

pub fn draw_goal(brush: Brush, goal: Spot) {
  brush.trace_ring(above(goal, 0.0), 0.14)
  stroke(brush.pen, 2.0, "#f4ead8b0")
}

// The line from a critic's circle to the edge of their head.
pub fn draw_tie(brush: Brush, critic: Critic, circles: Circles) {
  if not circles.is_tied(critic) { return }
  (middle, head) = (circles.place_of(critic), head_of(critic))
  way = (head - middle).normalize_or_zero()
  (from, to) = (middle + way * outer_radius, head - way * 14.0)
  for (width, color) in [(8.0, "#17101c"), (4.0, bright(critic.favorite))] {
    brush.pen.begin_path()
    brush.pen.move_to(from.x, from.y)
    brush.pen.line_to(to.x, to.y)
    stroke(brush.pen, width, color)
    trace_circle(brush.pen, to, 3.0 + width / 2.0)
    fill(brush.pen, color)
  }
}

// The dress as this critic would see it now. The rim is drawn for this fraction of the way round.
pub fn draw_circle(brush: Brush, glimpse: Sketch, at: Spot, rim: F64) {
  trace_circle(brush.pen, at, outer_radius)
  fill(brush.pen, "#17101ccc")
  trace_circle(brush.pen, at, paper_radius)
  fill(brush.pen, sketchbook.paper)
  sketchbook.draw_glimpse(brush.pen, glimpse, at - spot(0.0, 2.0), figure_size)

  brush.pen.begin_path()
  brush.pen.arc(at.x, at.y, rim_radius, -pi / 2.0, -pi / 2.0 + tau * rim)
  stroke(brush.pen, 5.0, bright(glimpse.critic.favorite))
}

// The rim closes as the moment nears, and the last three seconds are counted out.
pub fn draw_countdown(brush: Brush, glimpse: Sketch, at: Spot, show: Show) {
  // The count is the seconds that are left, rounded up.
  claim before letter(_, text, _, _, _) {
    text == "{(glimpse.critic.moment() - show.tick).ceil_div(60)}"
  }

  ticks_left = glimpse.critic.moment() - show.tick
  last_moment = (show.last_cue() else 0) * ticks_per_bar
  draw_circle(
    brush,
    glimpse,
    at,
    1.0 - F64(ticks_left) / F64(glimpse.critic.moment() - last_moment),
  )
  seconds = ticks_left.ceil_div(ticks_per_second)
  if seconds > 3 { return }

  count_at = at + count_offset
  swell = F64((ticks_left - 1) % ticks_per_second) / F64(ticks_per_second)
  trace_circle(brush.pen, count_at, count_radius + count_swell * swell * swell)
  fill(brush.pen, "#fff")
  letter(brush.pen, "{seconds}", count_at, "bold 20px sans-serif", "#17101c")
}

// From 1 at the critic's moment, down to 0 when the afterglow is over.
pub fn freshness(sketch: Sketch, tick: Int) -> F64 {
  max(1.0 - F64(tick - sketch.critic.moment()) / F64(afterglow_ticks), 0.0)
}

// The look itself, as a beam that fades.
pub fn draw_gaze(brush: Brush, sketch: Sketch, tick: Int) {
  (seat, at) = (sketch.critic.seat, sketch.model.pose.at)
  across = (at - seat).normalize_or_zero().perpendicular() * 0.8
  brush.pen.global_alpha = 0.65 * freshness(sketch, tick).powi(2)
  beam = [sketch.critic.eye(), above(at + across, 0.6), above(at - across, 0.6)]
  brush.polygon(beam, bright(sketch.critic.favorite))
  brush.pen.global_alpha = 1
}

pub fn afterimage_alpha(sketch: Sketch, tick: Int) -> F64 {
  min(freshness(sketch, tick) * 4.0, 1.0)
}

// The circle holds what they saw for a moment, and then fades.
pub fn draw_afterimage(brush: Brush, sketch: Sketch, circles: Circles, tick: Int) {
  if freshness(sketch, tick) == 0.0 { return }
  brush.pen.global_alpha = afterimage_alpha(sketch, tick)
  draw_circle(brush, sketch, circles.place_of(sketch.critic), 1.0)
  brush.pen.global_alpha = 1
}

// They go in front of the chair, or as near there as they stay on the stage. This is once they've
// stopped swelling.
pub fn stars_area(critic: Critic) -> Area {
  half = spot(2.7, 0.7) * star_size
  in_front = stage.balcony.project(above(critic.seat, 0.0)) + spot(0.0, 34.0)
  Area.label(in_front.max(half).min(stage.size - half), half)
}

pub fn draw_stars(brush: Brush, sketch: Sketch, tick: Int) {
  claim letter(text: review.star_text(sketch.stars())) called

  at = stars_area(sketch.critic).middle()
  size = star_size + 12.0 * freshness(sketch, tick).powi(2)
  brush.pen.begin_path()
  brush.pen.round_rect(at.x - size * 2.7, at.y - size * 0.7, size * 5.4, size * 1.4, size)
  fill(brush.pen, "#17101cd0")
  color = if sketch.is_pleased() { "#ffd977" } else { "#cfc3c8" }
  letter(brush.pen, review.star_text(sketch.stars()), at, "{size}px sans-serif", color)
}

// Critics who are pleased together throw petals in their own shades.
pub fn draw_ovation(brush: Brush, sketch: Sketch, tick: Int) {
  age = F64(tick - sketch.critic.moment()) / F64(afterglow_ticks)
  if age > 2.0 { return }
  brush.pen.global_alpha = min(2.0 - age, 1.0)
  for petal in 0..28 {
    scatter = compass(F64(petal) * 2.39996) * (0.3 + F64(petal % 7) * 0.2)
    flight = min(age * (1.0 + F64(petal % 5) * 0.1), 1.0)
    place = sketch.critic.seat.mix(sketch.model.pose.at + scatter, 1.0 - (1.0 - flight).powi(2))
    at = brush.camera.project(above(place, (1.0 - flight) * (1.0 + 5.0 * flight)))
    brush.pen.begin_path()
    brush.pen.ellipse(at.x, at.y, 5.0, 2.4, F64(petal) + 9.0 * flight, 0, tau)
    fill(brush.pen, bright(sketch.critic.favorite))
  }

  brush.pen.global_alpha = 1
}
