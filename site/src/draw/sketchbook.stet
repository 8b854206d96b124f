// A critic's sketch on paper. Its only colors are those of the patches that they scored.
import browser
import ../rules/color { Color }
import ../rules/sight { faces }
import ../rules/skirt { Panel }
import ../rules/sketch { Sketch }
import ../rules/space { Point, Spot, above, compass, point, spot }
import ./brush { Brush, Pen, fill, stroke, trace_circle }
import ./camera { Camera }
import ./figure { Inks }

pub const paper = "#f6eedd"
pub const page_size = spot(240.0, 270.0)

// Each critic draws in one of these.
table Medium | line: Str | seam: Str   | seam_width: F64 | looseness: F64 {
  ink        | "#1c1620" | "#1c1620"   | 0.9             | 0.012
  pencil     | "#55505a" | "#2a253066" | 0.5             | 0.035
  sanguine   | "#6d3a2a" | "#f6eedd"   | 1.1             | 0.022
}

fn inks_of(medium: Medium) -> Inks {
  Inks { skin: paper, velvet: medium.line, hair: medium.line, trim: paper, outline: medium.line }
}

// The view from the critic's own eye, enlarged to fit a box.
fn framed(sketch: Sketch, panels: [Panel], middle: Spot, size: Spot) -> Camera {
  claim identical(result.eye, sketch.critic.eye())

  pose = sketch.model.pose
  lens = Camera { ..Camera.aimed(sketch.critic.eye(), above(pose.at, 0.9)), bulge: 0.5 }
  var low = lens.project(above(pose.at, 0.0))
  var high = low
  arms = figure.arm(pose, -1.0) + figure.arm(pose, 1.0)
  for each in panels.map(panel => panel.corners[1]) + arms + [above(pose.at, 1.92)] {
    low = low.min(lens.project(each))
    high = high.max(lens.project(each))
  }

  zoom = min(size.x / (high.x - low.x), size.y / (high.y - low.y))
  Camera { ..lens, zoom, middle: middle - low.mix(high, 0.5) * zoom }
}

// A dress that was far away is drawn small.
fn page_camera(sketch: Sketch, panels: [Panel]) -> Camera {
  nearness = (3.5 / (sketch.critic.seat - sketch.model.pose.at).length()).clamp(0.5, 1.0)
  framed(sketch, panels, spot(120.0, 124.0), spot(204.0, 216.0) * nearness)
}

// Just the figure, with no pencil work, for showing small.
pub fn draw_glimpse(pen: Pen, sketch: Sketch, middle: Spot, size: Spot) {
  panels = sketch.model.pose.panels()
  brush = Brush { pen, camera: framed(sketch, panels, middle, size) }
  draw_figure(brush, sketch, panels, inks_of(:ink), (0.3, "#1c162040"))
}

pub fn draw_page(pen: Pen, sketch: Sketch) {
  // It paints the very patches that were scored, and mixes no color that isn't among them.
  claim before figure.draw_patches(_, patches, _, _) { identical(patches, sketch.patches) }
  claim figure.draw_patches.calls.size == 1
  claim before Color.css(color) {
    any patch in sketch.patches { patch.color == color }
  }

  medium = Medium.all[sketch.critic.quirk(Medium.all.size)]
  panels = sketch.model.pose.panels()
  brush = Brush { pen, camera: page_camera(sketch, panels) }
  pen.fill_style = paper
  pen.fill_rect(0, 0, page_size.x, page_size.y)

  draw_guidelines(brush, sketch, medium)
  draw_figure(brush, sketch, panels, inks_of(medium), (medium.seam_width, medium.seam))
  draw_loose_lines(brush, sketch, medium)
  draw_dabs(pen, sketch)

  pen.font = "italic 15px Georgia, serif"
  pen.text_align = :right
  pen.text_baseline = :alphabetic
  pen.fill_style = medium.line
  pen.fill_text(sketch.critic.name, page_size.x - 12.0, page_size.y - 11.0)
}

// `seams` is the width and color of the lines between panels.
fn draw_figure(brush: Brush, sketch: Sketch, panels: [Panel], inks: Inks, seams: (F64, Str)) {
  claim before figure.draw_patches(_, patches, _, _) { identical(patches, sketch.patches) }
  claim figure.draw_patches.calls.size == 1

  figure.draw_legs(brush, sketch.model, inks)
  draw_unseen(brush, sketch, panels, inks)
  figure.draw_patches(brush, sketch.patches, seams.0, seams.1)
  figure.draw_upper_body(brush, sketch.model.pose, inks)
}

// Whatever the critic couldn't see is left as bare paper, with a guess at its outline.
fn draw_unseen(brush: Brush, sketch: Sketch, panels: [Panel], inks: Inks) {
  claim before fill(_, color) { color == paper }

  for panel in reverse panels {
    is_seen = sketch.patches.any(patch => patch.panel.center == panel.center)
    if is_seen or not faces(panel, brush.camera.eye) { continue }
    figure.trace_panel(brush, panel)
    fill(brush.pen, paper)
    stroke(brush.pen, 0.5, "{inks.outline}60")
  }
}

// A plumb line, a scribble of shadow, and swirls if she's turning.
fn draw_guidelines(brush: Brush, sketch: Sketch, medium: Medium) {
  pose = sketch.model.pose
  brush.trace([above(pose.at, -0.1), above(pose.at, 2.05)])
  stroke(brush.pen, 0.5, "{medium.line}40")

  foot = brush.camera.project(above(pose.at, 0.0))
  brush.pen.begin_path()
  for step in -9..=9 {
    side = if step % 2 == 0 { 1.0 } else { -1.0 }
    brush.pen.line_to(
      foot.x + F64(step) * 6.0 + side * 9.0,
      foot.y - side * F64(11 - step.abs()) * 0.55,
    )
  }

  stroke(brush.pen, 0.7, "{medium.line}70")

  for swirl in 0..(pose.spin * 3.9).to_int_clamped(0, 3) {
    radius = 0.3 + 0.13 * F64(swirl)
    arc = List.filled_by(16, step => compass(F64(swirl) * 2.1 + F64(step) * 0.22) * radius)
    brush.trace(arc.map(offset => above(pose.at + offset, 0.2 + 0.12 * F64(swirl))))
    stroke(brush.pen, 0.7, "{medium.line}70")
  }
}

// A quick hand goes over each seam again, and never quite hits the same line.
fn draw_loose_lines(brush: Brush, sketch: Sketch, medium: Medium) {
  for index, patch in sketch.patches {
    [top, bottom, _, _] = patch.panel.corners
    ends = [top.mix(bottom, -0.1), top.mix(bottom, 1.25)]
    brush.trace([
      ends[0] + tremor(index) * medium.looseness,
      ends[1] + tremor(index + 40) * medium.looseness,
    ])
    stroke(brush.pen, 0.5, "{medium.line}88")
  }
}

fn tremor(seed: Int) -> Point {
  point((F64(seed) * 12.9).sin(), (F64(seed) * 78.2).sin(), (F64(seed) * 37.7).sin())
}

// The critic tries out their paints in the corner first.
fn draw_dabs(pen: Pen, sketch: Sketch) {
  by_hue = sketch.patches.sorted_by(patch => patch.color.hue)
  if by_hue.is_empty() { return }
  for dab in 0..5 {
    trace_circle(pen, spot(18.0 + 11.0 * F64(dab), page_size.y - 16.0 + tremor(dab).x), 6.5)
    fill(pen, by_hue[by_hue.size * (2 * dab + 1) / 10].color.css())
  }
}
