// The model and her dress, from any side. The stage and the sketches both use this.
import browser
import ../rules/model { Model }
import ../rules/sight { Patch }
import ../rules/skirt { Panel, Pose, waist_height }
import ../rules/space { Point, above, compass, point }
import ./brush { Brush, fill, stroke }

// What everything but the skirt's panels is drawn in.
pub data Inks { skin: Str, velvet: Str, hair: Str, trim: Str, outline: Str }

// A point on her body, given as how far it is to her front, to her left and off the floor.
fn on_body(pose: Pose, local: Point) -> Point {
  front = compass(pose.heading)
  above(pose.at + front * local.x + front.perpendicular() * local.y, local.z)
}

fn limb(brush: Brush, joints: [Point], width: F64, inks: Inks) {
  brush.rod(joints, width + 0.016, inks.outline)
  brush.rod(joints, width, inks.skin)
}

pub fn draw_legs(brush: Brush, model: Model, inks: Inks) {
  pace = (model.stride * 5.5).sin() * min(model.velocity.length() / 9.0, 0.2)
  for side in [-1.0, 1.0] {
    // In a fast twirl she rises onto one foot, and tucks the other behind it.
    tuck = max(side, 0.0) * model.pose.spin * 0.22
    hip = on_body(model.pose, point(0.0, side * 0.05, 0.9))
    knee = on_body(model.pose, point(side * pace * 0.7 + tuck * 0.6, side * 0.055, 0.52))
    ankle = point(side * pace - tuck * 0.6, side * 0.04, 0.1 + tuck)
    limb(brush, [hip, knee, on_body(model.pose, ankle)], 0.062, inks)
    shoe = [ankle, ankle + point(0.09, side * 0.02, -0.08)]
    brush.rod(shoe.map(local => on_body(model.pose, local)), 0.06, inks.velvet)
  }
}

// Each panel ends in a rounded point, like a wing case, which overlaps the next one down.
pub fn trace_panel(brush: Brush, panel: Panel) {
  [top_left, left, right, top_right] = panel.corners
  tip = brush.camera.project(left.mix(right, 0.5) - panel.tilt.grain * 0.11)
  end = brush.camera.project(right)
  brush.trace([top_right, top_left, left])
  brush.pen.quadratic_curve_to(tip.x, tip.y, end.x, end.y)
  brush.pen.close_path()
}

// The patches come in the skirt's order, from waist to hem, so going backward gets the overlaps
// right.
pub fn draw_patches(brush: Brush, patches: [Patch], seam_width: F64, seam_color: Str) {
  // Every patch is filled in, and each with its own color.
  claim every patch in patches {
    any trace_panel(_, panel) returned _ { identical(panel, patch.panel) }
  }

  claim fill.calls.size == patches.size
  claim before fill(_, color) {
    last trace_panel(_, panel) returned _
      and any patch in patches { identical(patch.panel, panel) and color == patch.color.css() }
  }

  for patch in reverse patches {
    trace_panel(brush, patch.panel)
    fill(brush.pen, patch.color.css())
    stroke(brush.pen, seam_width, seam_color)
  }
}

// Her arms float up as she twirls: the left goes overhead, and the right reaches out.
pub fn arm(pose: Pose, side: F64) -> List<Point> {
  raised = min(pose.spin * 1.8, 1.0)
  (elbow, hand) = if side > 0.0 {
    (point(0.02, 0.33, 1.66), point(0.04, 0.13, 1.9))
  } else {
    (point(0.02, -0.4, 1.42), point(0.1, -0.64, 1.5))
  }

  [
    point(0.0, side * 0.15, 1.43),
    point(-0.03, side * 0.26, 1.2).mix(elbow, raised),
    point(0.05, side * 0.43, 1.02).mix(hand, raised),
  ].map(local => on_body(pose, local))
}

// Everything above the waist, with the further arm behind her and the nearer one in front.
pub fn draw_upper_body(brush: Brush, pose: Pose, inks: Inks) {
  to_eye = brush.camera.eye.xy() - pose.at
  near_side = if compass(pose.heading).perpendicular().dot(to_eye) > 0.0 { 1.0 } else { -1.0 }
  limb(brush, arm(pose, -near_side), 0.045, inks)
  limb(brush, [above(pose.at, 1.4), above(pose.at, 1.6)], 0.055, inks)
  shoulders = [arm(pose, 1.0)[0], above(pose.at, 1.44), arm(pose, -1.0)[0]]
  limb(brush, shoulders, 0.06, inks)
  draw_bodice(brush, pose, inks)
  draw_head(brush, pose, inks)
  limb(brush, arm(pose, near_side), 0.045, inks)

  // This covers the outlines where her neck and arms join on.
  brush.rod(shoulders, 0.06, inks.skin)
}

fn draw_bodice(brush: Brush, pose: Pose, inks: Inks) {
  for side in [-1.0, 0.0, 1.0] {
    waist = on_body(pose, point(0.0, side * 0.04, waist_height + 0.03))
    bust = on_body(pose, point(0.025, side * 0.075, 1.33))
    brush.rod([waist, bust], 0.135, inks.velvet)
  }

  belt = above(pose.at, waist_height - 0.015)
  sag = point(0.0, 0.0, -0.02)
  across = brush.camera.right * 0.1
  brush.rod([belt - across, belt + sag, belt + across], 0.036, inks.trim)
}

fn draw_head(brush: Brush, pose: Pose, inks: Inks) {
  is_facing_eye =
    compass(pose.heading).dot((brush.camera.eye.xy() - pose.at).normalize_or_zero()) > -0.3
  face = on_body(pose, point(0.022, 0.0, 1.625))
  brush.ball(face, 0.086, inks.outline)
  brush.ball(face, 0.078, inks.skin)
  brush.ball(on_body(pose, point(-0.07, 0.0, 1.76)), 0.056, inks.hair)
  brush.ball(on_body(pose, point(-0.015, 0.0, 1.665)), 0.092, inks.hair)
  if is_facing_eye { brush.ball(face, 0.074, inks.skin) }
}
