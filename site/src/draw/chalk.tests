import test_tabs { BrowserTab, wait }
import ../app { begun, click_floor }
import ../rules/skirt { Pose }
import ./figure { extremities }
import ./stage { balcony, garden_mark, stage_color, stage_pixel }

// Whether the left of the gold ring is there. Her shadow can darken it a little.
fn has_gold_ring(tab: BrowserTab) -> Bool {
  (red, green, blue) = stage_color(tab, balcony.project(above(garden_mark - spot(1.2, 0.0), 0.0)))
  red > 230 and 195 < green <= 217 and 100 < blue <= 119
}

// Whether there's white lettering across the floor, in front of where she stands.
fn has_tag(tab: BrowserTab, place: Spot) -> Bool {
  middle = balcony.project(above(place - spot(0.0, 1.2), 0.0))
  pixels = List.filled_by(40, x => stage_pixel(tab, spot(middle.x + F64(x), min(middle.y, 642.0))))
  pixels.count(pixel => pixel.a > 240 and pixel.b > 200) >= 3
}

test "short of the mark she has a tag, and on it a gold ring, at rest or in a twirl"
    with test_tabs {
  set_time_limit(120s)
  (place, is_on_it) =
    each((spot(0.2, -1.8), false), (spot(0.4, -0.75), false), (spot(0.4, -0.65), true))
  tab = begun(title: "The Winter Garden")
  click_floor(tab, place)
  wait(4s)
  expect not has_gold_ring(tab) and not has_tag(tab, place)
  wait(1s)
  expect has_gold_ring(tab) == is_on_it and has_tag(tab, place) != is_on_it
  tab.key_down("space")
  wait(3s)
  expect has_gold_ring(tab) == is_on_it and has_tag(tab, place) != is_on_it
}

test "the mark is only drawn on top when it's clear of all of her" (
  place: (i8, i8),
  heading: u8,
  spin: u8,
  trail: (i8, i8),
) {
  pose = Pose {
    at: spot(F64(place.0) / 29.0, F64(place.1) / 47.0),
    heading: F64(heading),
    spin: F64(spin) / 255.0,
    trail: spot(F64(trail.0), F64(trail.1)) / 370.0,
  }

  // Her figure is within these points, so no cross whose middle or tip is behind one may be clear.
  for at in extremities(pose) {
    covered = balcony.floor_at(balcony.project(at))
    for tip in [
      spot(0.0, 0.0), spot(0.2, 0.2), spot(0.2, -0.2), spot(-0.2, 0.2), spot(-0.2, -0.2),
    ] {
      expect may_hide(balcony, pose.at, covered + tip)
    }
  }
}

test directions {
  spot(0.2, 1.4)  => "✕ 1.4 m behind her"
  spot(0.1, -0.5) => "✕ 0.5 m in front"
  spot(0.8, 0.6)  => "✕ 1.0 m to the right"
  spot(-0.4, 0.0) => "✕ 0.4 m to the left"
}
