// Pointing at the stage, and reading its pixels.
import math { pi, tau }
import test_tabs { BrowserTab, TestColor, role }
import ../draw/circles { Circles }
import ../draw/stage { balcony }
import ../rules/color { Color }
import ../rules/salon { Critic }
import ../rules/season { Venue }
import ../rules/space { Point, Spot, above, compass }
import ./pixels { Rgb }

pub fn stage_canvas() -> Text { role(:img, "The salon") }

// How many of the screen's pixels there are to one of the stage's.
fn scale(tab: BrowserTab) -> F64 { tab.bounding_box(stage_canvas()).width / stage.size.x }

// Where a point in the room is, from the canvas's corner.
pub fn on_screen(tab: BrowserTab, at: Point) -> Spot { balcony.project(at) * scale(tab) }

pub fn point_at(tab: BrowserTab, at: Point) {
  pixel = on_screen(tab, at)
  tab.point_at(stage_canvas(), pixel.x, pixel.y)
}

pub fn drag(tab: BrowserTab, path: [Point]) {
  point_at(tab, path[0])
  tab.pointer_down()
  for at in path[1..] { point_at(tab, at) }
  tab.pointer_up()
}

pub fn click_floor(tab: BrowserTab, place: Spot) { drag(tab, [above(place, 0.0)]) }

// The pixel at a place in the stage's picture.
pub fn stage_pixel(tab: BrowserTab, at: Spot) -> TestColor {
  scaled = at * scale(tab)
  tab.color_at(stage_canvas(), scaled.x, scaled.y)
}

pub fn stage_color(tab: BrowserTab, at: Spot) -> Rgb {
  pixel = stage_pixel(tab, at)
  (pixel.r, pixel.g, pixel.b)
}

// Which of these fractions of the way round a critic's circle have a rim in their shade.
pub fn rim_reaches(
  tab: BrowserTab,
  critic: Critic,
  fractions: [F64],
  circles: Circles = Circles.usual(Venue.fitting.salon()),
) -> List<F64> {
  middle = circles.place_of(critic)
  lit = Color { ..critic.favorite.color(), shine: 70 }.rgb()
  fractions.filter(it => stage_color(tab, middle + compass(tau * it - pi / 2.0) * 36.0) == lit)
}
