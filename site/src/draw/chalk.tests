import test_tabs { BrowserTab, wait }
import ../helpers/on_stage { click_floor, stage_color, stage_pixel }
import ../helpers/outlines { Disc, circle_of, figure_of, overlap }
import ../helpers/playing { begun, garden_mark }
import ../rules/model { Steering }
import ../rules/plan { scattered }
import ../rules/salon { Critic, Salon }
import ../rules/season { Venue }
import ../rules/skirt { Pose }
import ./circles { Circles }
import ./figure { extremities }
import ./stage { balcony }

// Whether the left of the gold ring is there. Her shadow can darken it a little.
fn has_gold_ring(tab: BrowserTab) -> Bool {
  (red, green, blue) = stage_color(tab, balcony.project(above(garden_mark - spot(1.2, 0.0), 0.0)))
  red > 230 and 195 < green <= 217 and 100 < blue <= 119
}

// Whether there's white lettering across the floor, in front of where she stands.
fn has_tag(tab: BrowserTab, place: Spot) -> Bool {
  middle = balcony.project(above(place - spot(0.0, 1.2), 0.0))
  pixels = List.filled_by(40, x => stage_pixel(tab, spot(middle.x + F64(x), min(middle.y, 642.0))))
  pixels.count(pixel => pixel.a > 240 and pixel.b > 200) >= 3
}

test "short of the mark she has a tag, and on it a gold ring, at rest or in a twirl"
    with test_tabs {
  set_time_limit(120s)
  (place, is_on_it) =
    each((spot(0.2, -1.8), false), (spot(0.4, -0.75), false), (spot(0.4, -0.65), true))
  tab = begun(title: "The Winter Garden")
  click_floor(tab, place)
  wait(4s)
  expect not has_gold_ring(tab) and not has_tag(tab, place)
  wait(1s)
  expect has_gold_ring(tab) == is_on_it and has_tag(tab, place) != is_on_it
  tab.key_down("space")
  wait(3s)
  expect has_gold_ring(tab) == is_on_it and has_tag(tab, place) != is_on_it
}

test "the mark is only drawn on top when it's clear of all of her" (
  place: (i8, i8),
  heading: u8,
  spin: u8,
  trail: (i8, i8),
) {
  pose = Pose {
    at: spot(F64(place.0) / 29.0, F64(place.1) / 47.0),
    heading: F64(heading),
    spin: F64(spin) / 255.0,
    trail: spot(F64(trail.0), F64(trail.1)) / 370.0,
  }

  // Her figure is within these points, so no cross whose middle or tip is behind one may be clear.
  for at in extremities(pose) {
    covered = balcony.floor_at(balcony.project(at))
    for tip in [
      spot(0.0, 0.0), spot(0.2, 0.2), spot(0.2, -0.2), spot(-0.2, 0.2), spot(-0.2, -0.2),
    ] {
      expect may_hide(balcony, pose.at, covered + tip)
    }
  }
}

// This is a little larger than the longest tag, "✕ 1.0 m to the right".
const tag_half = spot(90.0, 12.0)

// The tag has round ends, so it's a row of discs.
fn tag_covers(middle: Spot, discs: [Disc]) -> Bool {
  overlap(List.filled_by(27, step => (middle + spot(6.0 * F64(step - 13), 0.0), tag_half.y)), discs)
}

// Who's next as each chalk mark appears, and what the tag has to keep off then.
fn at_each_mark(salon: Salon, circles: Circles) -> List<(List<Critic>, List<Area>)> {
  var show = Show(salon), moments = List<(List<Critic>, List<Area>)>()
  for bar in salon.cues() {
    while show.tick < bar * 90 - 360 { show.step(Steering {}) }
    showing = show.next_critics().map(critic => circles.area_of(critic))
    moments.push(
      (
        show.next_critics(),
        showing + in_the_way(show, show.chalk_mark() else panic("there's no mark")),
      )
    )
  }

  moments
}

test "wherever she stands in any show, the tag is whole, near her, and off the critics and circles" {
  salon = each(Venue.all).salon()
  figures = salon.critics.flat_map(critic => figure_of(critic))
  for (next, taken) in at_each_mark(salon, Circles.usual(salon)) {
    for step in 0..23 * 10 {
      place = spot(F64(step % 23) * 0.4 - 4.4, F64(step / 23) * 0.6 - 2.7)
      at = tag_place(place, tag_half, taken) else panic("there's no room for the tag")
      expect at.max(tag_half).min(stage.size - tag_half) == at
      expect (at - balcony.project(above(place, 0.9))).length() < 330.0
      expect not tag_covers(
        at,
        figures + next.flat_map(critic => circle_of(critic, Circles.usual(salon))),
      )
    }
  }
}

test "in a crowded salon of one's own, the tag still keeps off the critics and circles" {
  seed = each(0..12)
  salon = Salon {
    ..scattered(seed, 12, spread: 88 - 6 * seed).salon(),
    marks: List.filled(4, spot(0.0, 0.0)),
  }

  circles = Circles.fitted_to(salon)
  figures = salon.critics.flat_map(critic => figure_of(critic))
  for (next, taken) in at_each_mark(salon, circles) {
    showing = next.flat_map(critic => circle_of(critic, circles))
    for step in 0..16 {
      at = tag_place(spot(F64(step % 4) * 2.9 - 4.4, F64(step / 4) * 1.8 - 2.7), tag_half, taken)
        else panic("there's no room for the tag")
      expect at.max(tag_half).min(stage.size - tag_half) == at
        and not tag_covers(at, figures + showing)
    }
  }
}

test "before the Midnight Ball's last look, the tag is small and leaves Leila in view"
    with test_tabs {
  set_time_limit(120s)
  tab = begun(title: "The Midnight Ball")
  tab.set_frame_rate(5)
  salon = Venue.midnight.salon()
  leila = List.filled_by(12, step => balcony.project(above(salon.critics[7].seat, 0.1 * F64(step))))

  // The mark appears at 33 s.
  wait(32.5s)
  before = leila.map(at => stage_color(tab, at))
  wait(2s)
  expect leila.map(at => stage_color(tab, at)) == before

  // Nothing else is painted on the floor to her right. The tag was 36 pixels by about 245.
  rows = List
    .filled_by(45, step => spot(720.0, 350.0 + 2.0 * F64(step)))
    .filter(at => stage_pixel(tab, at).a > 200)
  expect 11 <= rows.size <= 13
  columns = List.filled_by(45, step => spot(605.0 + 5.0 * F64(step), rows[6].y))
  expect 28 <= columns.count(at => stage_pixel(tab, at).a > 200) <= 35
}

test directions {
  spot(0.2, 1.4)  => "✕ 1.4 m behind her"
  spot(0.1, -0.5) => "✕ 0.5 m in front"
  spot(0.8, 0.6)  => "✕ 1.0 m to the right"
  spot(-0.4, 0.0) => "✕ 0.4 m to the left"
}
