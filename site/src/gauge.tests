import test_tabs { BrowserTab, css, open_tab, role, wait }
import ./draw/sketchbook { check_glimpse, garden_sketches }
import ./helpers/on_stage { click_floor }
import ./helpers/pixels { rgb_at }
import ./helpers/playing { begun }
import ./rules/forecast { Forecast }
import ./rules/model { Steering }
import ./rules/season { Venue }
import ./rules/show { Show }

with test_tabs

fn advice(tab: BrowserTab) -> Text { tab.texts(css(".advice")).join("") }

// Which of one critic's bars are wide, from the bottom up. The first critic's column is 1.
fn wide_bars(tab: BrowserTab, column: Int) -> List<Bool> {
  List.filled_by(
    21,
    rung => tab.count(css(".rung:nth-child({rung + 1}) .bar:nth-child({column}).wide")) == 1,
  )
}

fn is_bright(tab: BrowserTab, percent: Int) -> Bool {
  tab.count(css(".rung:nth-child({percent / 5 + 1}).bright")) == 1
}

fn is_showing(tab: BrowserTab, forecast: Forecast) -> Bool {
  columns = List.filled_by(forecast.stance.critics.size, column => column)
  tab.count(css(".bar")) == 21 * columns.size
    and columns.all(
      column => wide_bars(tab, column + 1)
        == forecast.rungs.map(it => it.readings[column].stars >= 4)
    )
}

test "the gauge catches up within half a second of a stop or a look, even with few frames" {
  set_time_limit(120s)
  tab = begun(title: "The Opera Foyer")
  tab.set_frame_rate(each(5, 30))
  var show = Show(Venue.opera.salon())
  at_entrance = Forecast.of(show)

  // She's slower than 5 cm a second after 2.2 s.
  mark = spot(-2.8, 0.8)
  click_floor(tab, mark)
  for tick in 0..600 {
    show.step(Steering { walk: show.model.walk_to(mark) })
    if tick == 132 { expect show.model.velocity.length() < 0.05 }
  }

  wait(2.7s)
  expect is_showing(tab, Forecast.of(show)) and not is_showing(tab, at_entrance)

  // The first critics look at 12 s.
  for _ in 600..720 { show.step(Steering {}) }
  wait(9.8s)
  expect is_showing(tab, Forecast.of(show))
}

test "the gauge names whoever looks next, and moves on once they have" {
  set_time_limit(120s)
  tab = begun()
  expect tab.texts(css(".head b")) == ["Odile"] and tab.texts(css(".head small")) == ["sapphire"]
  wait(11s)
  expect tab.texts(css(".head b")) == ["Bruno"] and advice(tab) == "Walk closer to Bruno."
  wait(11s)
  expect tab.texts(css(".head small")) == ["turquoise", "ruby"]
  wait(12s)
  expect tab.count(css(".head")) == 0 and tab.is_visible("Take a bow")
}

test "doing as the advice says puts the needle in the band, and pleases the critic" {
  set_time_limit(120s)
  tab = begun()
  wait(7s)
  expect advice(tab) == "Twirl faster, up to the bright band."
  expect tab.texts(css(".head .stars")) == ["☆☆☆☆☆"]
  expect tab.attribute(css(".rung:first-child .swatch"), "style")
    == "width: 8%; background-color: rgb(30, 190, 85);"
  expect tab.attribute(css(".rung:nth-child(13).bright .swatch"), "style")
    == "width: 66%; background-color: rgb(45, 95, 245);"

  // This keeps the needle at the middle of the band by tapping, as a player would.
  band = tab.bounding_boxes(css(".bright"))
  aim = band[band.size / 2].y + band[0].height / 2.0
  for _ in 0..33 {
    is_low = tab.bounding_box(css(".needle")).y > aim
    if is_low { tab.key_down("space") }
    wait(100ms)
    if is_low { tab.key_up("space") }
  }

  expect advice(tab) == "Just so! Tap Twirl to hold it there."
  wait(300ms)
  expect tab.texts(css(".tally")) == ["★ 4 of 20"]
}

test "the Twirl button lifts the needle for as long as it's held" {
  set_time_limit(120s)
  tab = begun()
  tab.point_at("Hold to twirl", 20.0, 20.0)
  tab.pointer_down()
  wait(3s)
  expect tab.attribute(css(".needle"), "style") == "bottom: 97.6%;"
  tab.pointer_up()
  wait(4s)
  expect tab.attribute(css(".needle"), "style") == "bottom: 2.4%;"
}

test "a show opens with its own forecast, and not the last show's" {
  tab = begun()
  expect tab.count(css(".bar")) == 21
  tab.click("Pause")
  tab.click("Leave the show")
  tab.click("The Morning Salon")
  tab.click("Begin the show")
  expect tab.count(css(".bar")) == 2 * 21
}

test "each of the gauge's windows has its own critic's view, and their swatch" {
  set_time_limit(120s)
  tab = begun(title: "The Winter Garden")
  wait(200ms)
  for sketch in garden_sketches()[..2] {
    canvas = role(:img, "What {sketch.critic.name} would see")
    scale = tab.bounding_box(canvas).width / 80.0
    check_glimpse(sketch, spot(40.0, 40.0), spot(68.8, 68.8), at => rgb_at(tab, canvas, at * scale))
  }

  expect [1, 2].map(n => tab.attribute(css(".head:nth-child({n}) small .swatch"), "style") else "")
    == ["background-color: rgb(25, 205, 220);", "background-color: rgb(170, 70, 235);"]
}

test "on the Opera Foyer's first mark, a speed that only some headings suit isn't bright" {
  set_time_limit(120s)
  tab = begun(title: "The Opera Foyer")
  click_floor(tab, spot(-2.8, 0.8))
  wait(5s)
  expect tab.texts(css(".head b")) == ["Aida", "Otto", "Mimi"]

  // At 45%, Otto's approval runs from 44 to 54 with her heading.
  expect not is_bright(tab, 45) and not wide_bars(tab, 2)[45 / 5]
  expect is_bright(tab, 25) and is_bright(tab, 30)
}

test "on the Fitting Room's third mark, only the critic who's sure to be pleased has a wide bar" {
  set_time_limit(120s)
  tab = begun()
  click_floor(tab, spot(-0.8, 0.4))
  wait(22s)
  expect tab.texts(css(".head b")) == ["Colette", "Anselm"]

  // At 65%, Anselm's approval runs from 48 to 54.
  expect wide_bars(tab, 1)[65 / 5] and not wide_bars(tab, 2)[65 / 5]
  expect is_bright(tab, 75) and is_bright(tab, 80)
}

test "the first screen explains the gauge, and its ends are labeled, all without scrolling" {
  set_time_limit(120s)
  (width, height) = each((390, 800), (1366, 768), (360, 640))
  tab = open_tab("/")
  tab.set_frame_rate(10)
  tab.resize(width, height)
  line = tab.bounding_box(
    css("dd", text: "A wide bar pleases its critic, and the bright band pleases them all")
  )
  expect line.y + line.height <= F64(height)

  tab.click("The Midnight Ball")
  tab.click("Begin the show")
  from_the_top: List<Text> = [
    css(".speeds small", text: "Full twirl"),
    css(".ladder"),
    css(".speeds small", text: "Still"),
    "Hold to twirl",
  ]
  var bottom = 0.0
  for box in from_the_top.map(target => tab.bounding_box(target)) {
    expect box.y >= bottom
    bottom = box.y + box.height
  }

  expect bottom <= F64(height)
}
