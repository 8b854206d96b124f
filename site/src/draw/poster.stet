// All of a show's sketches on one sheet, to keep or to send to someone.
import browser
import ../rules/review
import ../rules/sketch { Sketch }
import ../rules/space { Spot, spot }
import ./brush { Pen, letter }
import ./sketchbook { page_size, paper }

const margin = 24.0
const title_height = 84.0
const card_size = page_size + spot(0.0, 52.0)
const caption_size = 17.0
const caption_width = page_size.x - 16.0

fn columns(count: Int) -> Int {
  if count % 3 == 0 and count < 12 { 3 } else { 4 }
}

fn corner(column: Int, row: Int) -> Spot {
  spot(margin, title_height) + (card_size + spot(margin, margin)) * spot(F64(column), F64(row))
}

pub fn size_for(count: Int) -> Spot { corner(columns(count), count.ceil_div(columns(count))) }

pub fn draw_poster(pen: Pen, title: Str, sketches: [Sketch]) {
  // Each sketch is drawn once, in order.
  claim before sketchbook.draw_page(_, drawn) {
    identical(sketches.get(sketchbook.draw_page.calls.size), some(drawn))
  }

  claim sketchbook.draw_page.calls.size == sketches.size

  size = size_for(sketches.size)
  pen.fill_style = "#1d1523"
  pen.fill_rect(0, 0, size.x, size.y)
  font = font_to_fit(pen, title, "italic", 30.0, size.x - 2.0 * margin)
  letter(pen, title, spot(size.x, title_height) / 2.0, font, "#e3c27d")

  for index, sketch in sketches {
    at = corner(index % columns(sketches.size), index / columns(sketches.size))
    pen.save()
    pen.translate(at.x, at.y)
    draw_card(pen, sketch)
    pen.restore()
  }
}

fn draw_card(pen: Pen, sketch: Sketch) {
  claim letter(text: review.caption(sketch)) called
  claim letter(text: review.star_text(sketch.stars())) called

  pen.fill_style = paper
  pen.fill_rect(0, 0, card_size.x, card_size.y)
  sketchbook.draw_page(pen, sketch)

  below = spot(page_size.x / 2.0, page_size.y + 12.0)
  caption = review.caption(sketch)
  letter(
    pen,
    caption,
    below,
    font_to_fit(pen, caption, "normal", caption_size, caption_width),
    "#2a2230",
  )
  letter(pen, review.star_text(sketch.stars()), below + spot(0.0, 22.0), "16px serif", "#8a5f10")
}

// A title or a caption that's too long for its place is set smaller.
fn font_to_fit(pen: Pen, text: Str, style: Str, size: F64, width: F64) -> Text {
  pen.font = "{style} {size}px Georgia, serif"
  scale = min(width / pen.measure_text(text).width, 1.0)
  "{style} {size * scale}px Georgia, serif"
}
