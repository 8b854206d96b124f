// The chalk mark, and how to tell whether she's on it. From the balcony, her figure covers the
// floor for over two meters behind her.
import browser
import ../rules/show { Show }
import ../rules/space { Spot, above, spot }
import ./area { Area }
import ./brush { Brush, fill, letter, stroke }
import ./camera { Camera }
import ./signals
import ./stage

const white = "#fffaf0"
const gold = "#ffd977"
const tag_font = "bold 16px sans-serif"

// The part that lies on the floor, under everyone. Each ring is wide enough to show round her.
pub fn draw_on_floor(brush: Brush, show: Show) {
  mark = show.chalk_mark() else return
  draw_cross(brush, mark)
  if show.has_reached_mark() {
    brush.disc(above(mark, 0.0), 1.2, "{gold}40")
    stroke(brush.pen, 6.0, gold)
  } else if may_hide(brush.camera, show.model.pose.at, mark) {
    brush.pen.save()
    brush.pen.set_line_dash([8.0, 12.0])
    brush.trace_ring(above(mark, 0.0), 0.8)
    stroke(brush.pen, 4.0, white)
    brush.pen.restore()
  }
}

// The mark shows through the furniture and the critics. Through her it would seem to be where she
// is, so then a tag says where it lies. `circles` are the ones that are showing.
pub fn draw_on_top(brush: Brush, show: Show, circles: [Area]) {
  mark = show.chalk_mark() else return
  at = show.model.pose.at
  if show.has_reached_mark() { return }
  if may_hide(brush.camera, at, mark) {
    draw_tag(brush, directions(mark - at), at, circles + in_the_way(show, mark))
  } else {
    brush.pen.global_alpha = 0.6
    draw_cross(brush, mark)
    brush.pen.global_alpha = 1
  }
}

// Whether any of the mark could be behind her, with her arms and her skirt at their widest.
fn may_hide(camera: Camera, at: Spot, mark: Spot) -> Bool {
  (feet, head) = (camera.project(above(at, 0.0)), camera.project(above(at, 1.95)))
  meter = camera.scale_at(above(at, 0.0))
  pixel = camera.project(above(mark, 0.0))
  min(feet.x, head.x) - 1.3 * meter < pixel.x < max(feet.x, head.x) + 1.3 * meter
    and head.y - 0.3 * meter < pixel.y < feet.y + 0.65 * meter
}

fn directions(offset: Spot) -> Text {
  way = if offset.y.abs() >= offset.x.abs() {
    if offset.y > 0.0 { "behind her" } else { "in front" }
  } else {
    if offset.x > 0.0 { "to the right" } else { "to the left" }
  }

  "✕ {offset.length().to_fixed(1)} m {way}"
}

pub fn draw_cross(brush: Brush, at: Spot) {
  brush.pool(at, 0.6, "#ffffff", "40")
  for slant in [spot(0.2, 0.2), spot(0.2, -0.2)] {
    brush.rod([above(at - slant, 0.0), above(at + slant, 0.0)], 0.05, white)
  }
}

// The critics, the stars that they've given, and the mark.
fn in_the_way(show: Show, mark: Spot) -> List<Area> {
  show.salon.critics.map(critic => area.of_critic(critic))
    + show.sketches().map(sketch => signals.stars_area(sketch.critic))
    + [Area.upright(mark, 0.3, (0.0, 0.0))]
}

fn draw_tag(brush: Brush, text: Str, model_at: Spot, taken: [Area]) {
  if tag_place(model_at, half_size(brush, text), taken) is some(at) { draw_label(brush, text, at) }
}

fn half_size(brush: Brush, text: Str) -> Spot {
  brush.pen.font = tag_font
  spot(brush.pen.measure_text(text).width / 2.0 + 9.0, 12.0)
}

pub fn draw_label(brush: Brush, text: Str, at: Spot) {
  half = half_size(brush, text)
  brush.pen.begin_path()
  brush.pen.round_rect(at.x - half.x, at.y - half.y, 2.0 * half.x, 2.0 * half.y, half.y)
  fill(brush.pen, "#17101cd0")
  letter(brush.pen, text, at, tag_font, white)
}

// In front of her, or else as near her as there's room. With no room anywhere, there's no tag.
fn tag_place(model_at: Spot, half: Spot, taken: [Area]) -> Spot? {
  others = taken + [area.of_model(model_at)]
  in_front = stage.balcony.project(above(model_at - spot(0.0, 1.2), 0.0))
  if Area.label(in_front, half).fits_among(others) { return in_front }
  waist = stage.balcony.project(above(model_at, 0.6))
  area.nearest_where(waist, stage.size.length(), at => Area.label(at, half).fits_among(others))
}
