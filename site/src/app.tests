import test_tabs { BrowserTab, css, open_tab, role, wait }
import ./draw/stage
import ./helpers/on_stage { click_floor, on_screen, stage_canvas, stage_pixel }
import ./helpers/playing { begun, show_keys }
import ./rules/fabric { shimmer }
import ./rules/model { Model }
import ./rules/season { Venue }
import ./rules/space { Spot, above, compass, point, spot }

with test_tabs

// Whether anything solid is drawn at this fraction of the way across and down the stage.
fn is_occupied(tab: BrowserTab, across: F64, down: F64) -> Bool {
  box = tab.bounding_box(stage_canvas())
  tab.color_at(stage_canvas(), box.width * across, box.height * down).a == 255
}

fn hold(tab: BrowserTab, key: Str) {
  tab.key_down(key)
  wait(500ms)
  tab.key_up(key)
  wait(600ms)
}

// This looks for both sides of her skirt. Its seams aren't quite solid, and her shadow is far from
// it.
fn is_standing_at(tab: BrowserTab, place: Spot) -> Bool {
  sides = [-0.3, 0.3].map(side => above(place + spot(side, 0.0), 0.3))
  sides.all(side => stage_pixel(tab, stage.balcony.project(side)).a > 200)
}

fn countdown(tab: BrowserTab) -> Text { tab.texts(role(:timer)).join("") }

test "the dress changes color as the model warms up" {
  set_time_limit(120s)
  tab = open_tab("/")
  box = tab.bounding_box(stage_canvas())
  (x, y) = (box.width * 0.44, box.height * 0.6)
  hanging = tab.color_at(stage_canvas(), x, y)
  wait(3s)
  expect tab.color_at(stage_canvas(), x, y) != hanging
}

test "the dress on the stage has the colors that the fabric gives from the balcony" {
  tab = begun()
  wait(200ms)
  room = Venue.fitting.salon()
  scale = tab.bounding_box(stage_canvas()).width / stage.size.x

  // These hem panels face the balcony, and are wide enough that no seam reaches their middles.
  panels = Model.standing(room.entrance).pose.panels()
  for panel in [panels[3], panels[7], panels[79]] {
    at = stage.balcony.project(panel.center - panel.tilt.grain * 0.05) * scale
    pixel = tab.color_at(stage_canvas(), at.x, at.y)
    expect (pixel.r, pixel.g, pixel.b)
      == shimmer(panel.tilt, panel.center, room.lamp, stage.balcony.eye).rgb()
  }
}

test "she walks while a key is held, and stops when it's let go" {
  set_time_limit(120s)
  name = each("right", "d")
  tab = begun()
  wait(200ms)
  expect is_occupied(tab, 0.44, 0.6) and not is_occupied(tab, 0.61, 0.6)
  tab.key_down(name)
  wait(800ms)
  tab.key_up(name)
  wait(2s)
  expect is_occupied(tab, 0.61, 0.6) and not is_occupied(tab, 0.44, 0.6)
}

test "each arrow key and letter walks her its own way, unless it's part of a shortcut" {
  set_time_limit(120s)
  tab = begun()
  entrance = Venue.fitting.salon().entrance

  // Half a second of a key takes her a little over a meter, and the next key brings her back.
  for (out, back, way) in [
    ("left", "right", spot(-1.15, 0.0)),
    ("a", "d", spot(-1.15, 0.0)),
    ("down", "up", spot(0.0, -1.15)),
    ("s", "w", spot(0.0, -1.15)),
  ] {
    hold(tab, out)
    expect is_standing_at(tab, entrance + way)
    hold(tab, back)
    expect is_standing_at(tab, entrance) and not is_standing_at(tab, entrance + way)
  }

  tab.key_down("ctrl")
  hold(tab, "a")
  expect is_standing_at(tab, entrance)
}

test "the up key takes her toward the back wall, and overrides a click" {
  tab = begun()
  click_floor(tab, spot(3.0, -2.5))
  tab.key_down("up")
  wait(400ms)
  tab.key_up("up")
  wait(3s)
  expect is_occupied(tab, 0.44, 0.43) and not is_occupied(tab, 0.44, 0.7)
}

test "the chalk mark is drawn once its cue is near, and a ring shows round the model if she hides it" {
  set_time_limit(120s)
  tab = begun(title: "The Winter Garden")
  mark = on_screen(tab, point(0.4, -0.4, 0.0))
  ring = List.filled_by(
    12,
    step => on_screen(tab, above(spot(0.4, -0.4) + compass(2.4 + 0.06 * F64(step)) * 0.8, 0.0)),
  )
  wait(4s)
  expect tab.color_at(stage_canvas(), mark.x, mark.y).b < 150
  expect ring.all(at => tab.color_at(stage_canvas(), at.x, at.y).b < 150)
  wait(1s)
  expect tab.color_at(stage_canvas(), mark.x, mark.y).b > 180
  expect ring.any(at => tab.color_at(stage_canvas(), at.x, at.y).b > 180)
}

test "she walks to where the floor was clicked, and ignores a pointer that only passes over" {
  tab = begun()
  box = tab.bounding_box(stage_canvas())
  tab.point_at(stage_canvas(), box.width * 0.3, box.height * 0.85)
  tab.pointer_down()
  tab.pointer_up()
  tab.point_at(stage_canvas(), box.width * 0.6, box.height * 0.5)
  wait(3s)
  expect is_occupied(tab, 0.3, 0.82) and not is_occupied(tab, 0.6, 0.47)
}

test "she follows a finger that's dragged over the floor" {
  tab = begun()
  box = tab.bounding_box(stage_canvas())
  tab.finger_down(stage_canvas(), box.width * 0.6, box.height * 0.5)
  tab.finger_move(stage_canvas(), box.width * 0.3, box.height * 0.85)
  wait(3s)
  expect is_occupied(tab, 0.3, 0.82)
}

test "a pause stops the countdown, and lets go of a twirl" {
  tab = begun()
  tab.key_down("space")
  wait(2s)
  expect countdown(tab) == "Eyes up in 9"
  expect tab.attribute("Hold to twirl", "aria-pressed") == "true"
  tab.press("escape")
  wait(5s)
  tab.click("Carry on")
  expect countdown(tab) == "Eyes up in 9"
  expect tab.attribute("Hold to twirl", "aria-pressed") == "false"
  wait(1s)
  expect countdown(tab) == "Eyes up in 8"
}

test "leaving the tab pauses the show" {
  tab = begun()
  expect not tab.is_visible("The band is waiting")
  tab.hide()
  tab.show()
  expect tab.is_visible("The band is waiting")
}

test "no critic judges during a pause, or to catch up after one" {
  set_time_limit(120s)
  tab = begun()
  wait(10s)
  tab.click("Pause")
  wait(1m)
  tab.click("Carry on")
  wait(300ms)
  expect countdown(tab) == "Eyes up in 1" and not tab.has_text(css(".murmur"), "Odile: ")
  wait(500ms)
  expect tab.has_text(css(".murmur"), "Odile: ")
}

test "starting over forgets the stars so far" {
  set_time_limit(120s)
  tab = begun()
  wait(9s)
  tab.key_down("space")
  wait(2s)
  expect tab.texts(css(".tally")) != ["★ 0 of 20"]
  expect tab.has_text(css(".murmur"), "Odile: ")
  tab.click("Pause")
  tab.click("Start over")
  expect tab.texts(css(".tally")) == ["★ 0 of 20"] and countdown(tab) == "Eyes up in 11"
  expect not tab.has_text(css(".murmur"), "Odile: ")
}

test "a finger that slides off the Twirl button, or is interrupted, still ends the twirl" {
  tab = begun()
  tab.finger_down("Hold to twirl", 10.0, 10.0)
  expect tab.attribute("Hold to twirl", "aria-pressed") == "true"
  tab.finger_move(stage_canvas(), 50.0, 50.0)
  if each(true, false) { tab.cancel_touch() } else { tab.finger_up() }
  expect tab.attribute("Hold to twirl", "aria-pressed") == "false"
}

test "a circle signals only the critic who looks next, and shows their view of the dress" {
  set_time_limit(120s)
  tab = begun()
  wait(1s)
  expect is_occupied(tab, 0.378, 0.235) and not is_occupied(tab, 0.862, 0.255)

  // Odile sees an emerald skirt, while from the balcony the same skirt is gold.
  box = tab.bounding_box(stage_canvas())
  hers = tab.color_at(stage_canvas(), box.width * 0.378, box.height * 0.237)
  expect hers.g > hers.r + 80 and hers.g > hers.b + 40
  wait(13s)
  expect is_occupied(tab, 0.862, 0.255) and not is_occupied(tab, 0.378, 0.235)
}

test "the music can be turned off, and stays off" {
  tab = open_tab("/")
  expect tab.attribute("Music", "aria-pressed") == "true"
  tab.click("Music")
  tab.reload()
  expect tab.attribute("Music", "aria-pressed") == "false"
}

test "Space twirls, and doesn't press whichever button was clicked last" {
  tab = begun()
  tab.click("Music")
  tab.press("space")
  expect tab.attribute("Music", "aria-pressed") == "false"
}

test "the stage and the buttons that matter fit a small screen" {
  set_time_limit(120s)
  (width, height) = each((360, 640), (844, 390), (1366, 640), (768, 1024))
  tab = open_tab("/")
  tab.resize(width, height)
  begin = tab.bounding_box("Begin the show")
  expect begin.y + begin.height <= F64(height)

  tab.click("The Midnight Ball")
  tab.click("Begin the show")
  for box in [tab.bounding_box(stage_canvas()), tab.bounding_box("Hold to twirl")] {
    expect box.y >= 0.0 and box.y + box.height <= F64(height)
  }

  expect not tab.overflows_horizontally(css("html"))
}

test "for someone who prefers less motion, the model waits in the lobby without twirling" {
  tab = open_tab("/")
  tab.set_reduced_motion(true)
  wait(200ms)
  box = tab.bounding_box(stage_canvas())
  hanging = tab.color_at(stage_canvas(), box.width * 0.44, box.height * 0.6)
  wait(3s)
  expect tab.color_at(stage_canvas(), box.width * 0.44, box.height * 0.6) == hanging
}

test "nothing that someone clicks or presses breaks the page" {
  set_time_limit(120s)
  tab = open_tab("/")
  tab.set_frame_rate(4)
  tab.run_random_steps(40)
}

test "a drag that a pause interrupts is over, and Escape carries on" {
  tab = begun()
  start = on_screen(tab, point(-0.6, -0.4, 0.0))
  tab.point_at(stage_canvas(), start.x, start.y)
  tab.pointer_down()
  tab.press("escape")
  expect tab.is_visible("The band is waiting")
  tab.press("escape")
  expect not tab.is_visible("The band is waiting")
  tab.point_at(stage_canvas(), start.x + 200.0, start.y)
  wait(2s)
  expect is_occupied(tab, 0.44, 0.6)
}

test "an Escape that's held a little long doesn't end the pause that it began" {
  tab = begun()
  tab.key_down("escape")
  tab.key_repeat("escape")
  expect tab.is_visible("The band is waiting")
}

test "letting go of a twirl after clicking Pause doesn't carry on" {
  tab = begun()
  tab.key_down("space")
  tab.click("Pause")
  tab.key_repeat("space")
  tab.key_up("space")
  expect tab.is_visible("The band is waiting")
}

test "no key that's held from the show does anything in a pause, and a fresh press does" {
  set_time_limit(120s)
  tab = begun()
  for key in show_keys {
    for pause in ["button", "key", "hiding"] {
      tab.key_down(key)
      match pause {
        "button" => tab.click("Pause")
        "key" => tab.press("escape")
        else => {
          tab.hide()
          tab.show()
        }
      }

      tab.key_repeat(key)
      tab.key_up(key)
      expect (key, pause, tab.is_visible("The band is waiting")) == (key, pause, true)
      tab.press("space")
      expect not tab.is_visible("The band is waiting")
    }
  }
}

test "changing thumbs on the Twirl button keeps her twirling" {
  tab = begun()
  tab.finger_down("Hold to twirl", 20.0, 10.0)
  tab.finger_down("Hold to twirl", 120.0, 10.0, finger: 2)
  tab.finger_up()
  expect tab.attribute("Hold to twirl", "aria-pressed") == "true"
}

test "she twirls until the last finger or key lets go, in any order" {
  set_time_limit(120s)
  tab = begun()

  // 1 and 2 are fingers, and 0 is Space.
  for order in [[0, 1, 2], [0, 2, 1], [1, 0, 2], [1, 2, 0], [2, 0, 1], [2, 1, 0]] {
    tab.key_down("space")
    for finger in [1, 2] {
      tab.finger_down("Hold to twirl", 60.0 * F64(finger), 10.0, finger: finger)
    }

    for holder in order {
      expect (order, tab.attribute("Hold to twirl", "aria-pressed")) == (order, some("true"))
      if holder == 0 { tab.key_up("space") } else { tab.finger_up(finger: holder) }
    }

    expect tab.attribute("Hold to twirl", "aria-pressed") == "false"
  }
}

test "she follows whichever of two fingers stays on the floor" {
  set_time_limit(120s)
  (lifted, kept) = each((1, 2), (2, 1))
  tab = begun()
  (start, end) = (on_screen(tab, point(-0.6, -0.4, 0.0)), on_screen(tab, point(0.8, -2.0, 0.0)))
  for finger in [1, 2] {
    tab.finger_down(stage_canvas(), start.x + 20.0 * F64(finger), start.y, finger: finger)
  }

  tab.finger_up(finger: lifted)
  tab.finger_move(stage_canvas(), end.x, end.y, finger: kept)
  wait(3s)
  expect is_standing_at(tab, spot(0.8, -2.0))
}
