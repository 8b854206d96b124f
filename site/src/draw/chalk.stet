// The chalk mark, and how to tell whether she's on it. From the balcony, her figure covers the
// floor for over two meters behind her.
import browser
import ../rules/show { Show }
import ../rules/space { Spot, above, spot }
import ./brush { Brush, fill, letter, stroke }
import ./camera { Camera }
import ./stage

const white = "#fffaf0"
const gold = "#ffd977"

// The part that lies on the floor, under everyone. Each ring is wide enough to show round her.
pub fn draw_on_floor(brush: Brush, show: Show) {
  mark = show.chalk_mark() else return
  draw_cross(brush, mark)
  if show.has_reached_mark() {
    brush.disc(above(mark, 0.0), 1.2, "{gold}40")
    stroke(brush.pen, 6.0, gold)
  } else if may_hide(brush.camera, show.model.pose.at, mark) {
    brush.pen.save()
    brush.pen.set_line_dash([8.0, 12.0])
    brush.trace_ring(above(mark, 0.0), 0.8)
    stroke(brush.pen, 4.0, white)
    brush.pen.restore()
  }
}

// The mark shows through the furniture and the critics. Through her it would seem to be where she
// is, so then a tag says where it lies.
pub fn draw_on_top(brush: Brush, show: Show) {
  mark = show.chalk_mark() else return
  at = show.model.pose.at
  if show.has_reached_mark() { return }
  if may_hide(brush.camera, at, mark) {
    draw_tag(brush, at, directions(mark - at))
  } else {
    brush.pen.global_alpha = 0.6
    draw_cross(brush, mark)
    brush.pen.global_alpha = 1
  }
}

// Whether any of the mark could be behind her, with her arms and her skirt at their widest.
fn may_hide(camera: Camera, at: Spot, mark: Spot) -> Bool {
  (feet, head) = (camera.project(above(at, 0.0)), camera.project(above(at, 1.95)))
  meter = camera.scale_at(above(at, 0.0))
  pixel = camera.project(above(mark, 0.0))
  min(feet.x, head.x) - 1.3 * meter < pixel.x < max(feet.x, head.x) + 1.3 * meter
    and head.y - 0.3 * meter < pixel.y < feet.y + 0.65 * meter
}

fn directions(offset: Spot) -> Text {
  way = if offset.y.abs() >= offset.x.abs() {
    if offset.y > 0.0 { "behind her" } else { "in front" }
  } else {
    if offset.x > 0.0 { "to the right" } else { "to the left" }
  }

  "✕ {offset.length().to_fixed(1)} m {way}"
}

fn draw_cross(brush: Brush, at: Spot) {
  brush.pool(at, 0.6, "#ffffff", "40")
  for slant in [spot(0.2, 0.2), spot(0.2, -0.2)] {
    brush.rod([above(at - slant, 0.0), above(at + slant, 0.0)], 0.05, white)
  }
}

// A few words in front of a place, and always on the stage.
fn draw_tag(brush: Brush, place: Spot, text: Str) {
  font = "bold 24px sans-serif"
  brush.pen.font = font
  half = spot(brush.pen.measure_text(text).width / 2.0 + 14.0, 18.0)
  at = brush.camera.project(above(place - spot(0.0, 1.2), 0.0)).max(half).min(stage.size - half)
  brush.pen.begin_path()
  brush.pen.round_rect(at.x - half.x, at.y - half.y, 2.0 * half.x, 2.0 * half.y, half.y)
  fill(brush.pen, "#17101cd0")
  letter(brush.pen, text, at, font, white)
}
