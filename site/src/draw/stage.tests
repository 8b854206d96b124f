import test_tabs { BrowserTab, css, wait }
import ../helpers/on_stage { click_floor, stage_color, stage_pixel }
import ../helpers/pixels { Rgb }
import ../helpers/playing { begun, garden_mark }
import ../rules/color { Shade }
import ../rules/model { Steering }
import ../rules/season { Venue }
import ../rules/space { above }

with test_tabs

fn color_of(tab: BrowserTab, at: Point) -> Rgb { stage_color(tab, balcony.project(at)) }

// Cloth is a little darker than its shade, and the chandelier's glow can tint it. No two shades are
// nearly this close, and nor is any skin or furniture.
fn shade_of(rgb: Rgb) -> Shade? {
  seen = point(F64(rgb.0), F64(rgb.1), F64(rgb.2))
  Shade.all.first_where(shade => (point(shade.red, shade.green, shade.blue) - seen).length() < 50.0)
}

test "every critic of every show is in their seat, wearing their favorite shade and no other" {
  set_time_limit(120s)
  venue = each(Venue.all)
  tab = begun(title: venue.title)
  wait(200ms)
  for critic in venue.salon().critics {
    heights = [0.75, 0.85, 0.95, 1.05, 1.25].map(height => critic.dais + height)
    worn = heights.filter_map(height => shade_of(color_of(tab, above(critic.seat, height))))
    expect (critic.name, Set.of(worn)) == (critic.name, Set.of([critic.favorite]))
  }
}

test "a critic's head is up as they judge, and for a second after" {
  set_time_limit(120s)
  tab = begun()

  // Odile judges at 10.5 s. Her beret is here when she looks up, and lower when she looks down.
  beret = point(-1.49, 2.24, 1.3)
  var now = 0s
  for (time, is_raised, has_judged) in [
    (1s, false, false),
    (7.8s, false, false),
    (10.3s, false, false),
    (10.5s, true, false),
    (10.6s, true, true),
    (11.4s, true, true),
    (11.8s, false, true),
  ] {
    wait(time - now)
    now = time
    expect (time, shade_of(color_of(tab, beret)) == Shade.sapphire) == (time, is_raised)
    expect (time, tab.has_text(css(".murmur"), "Odile: ")) == (time, has_judged)
  }
}

test "a critic who judges faces the model, and a beam in their shade runs to her" {
  set_time_limit(120s)
  tab = begun()

  // Odile's beret hides her brown face until she looks up, and her beam is a bright blue.
  (face, beside_model) = (point(-1.38, 2.13, 1.13), point(-1.2, -0.45, 0.62))
  for (time, is_looking) in [(10.3s, false), (300ms, true), (2s, false)] {
    wait(time)
    expect (color_of(tab, face) == (95, 61, 43)) == is_looking
    expect (color_of(tab, beside_model).2 > 240) == is_looking
  }
}

test "the chandelier and the furniture are drawn where they light and block the view" {
  set_time_limit(120s)
  venue = each(Venue.garden, Venue.opera)
  tab = begun(title: venue.title)
  wait(200ms)
  expect color_of(tab, venue.salon().lamp - point(0.0, 0.0, 0.34)) == (255, 246, 224)
  for prop in venue.salon().props {
    for side in [-0.85, 0.85] {
      rim = above(prop.at + spot(side * prop.kind.radius, 0.0), prop.kind.height)
      expect stage_pixel(tab, balcony.project(rim)).a == 255
    }
  }
}

test "in mid-twirl, the dress has the colors that the salon's own lamp gives from the balcony" {
  set_time_limit(120s)
  venue = each(Venue.morning, Venue.opera)
  tab = begun(title: venue.title)
  tab.key_down("space")
  wait(2s)

  // The show's clock starts at its first frame, so it's a tick behind.
  var show = Show(venue.salon())
  for _ in 0..119 { show.step(Steering { is_twirling: true }) }
  near_side = show.model.pose.panels().filter(it => it.center.y < show.model.pose.at.y - 0.35)
  expect near_side.size > 15
  for panel in near_side {
    expect color_of(tab, panel.center - panel.tilt.grain * 0.05)
      == shimmer(panel.tilt, panel.center, show.salon.lamp, balcony.eye).rgb()
  }
}

test "at the Winter Garden's entrance, the chalk mark doesn't show through her waist" {
  set_time_limit(120s)
  tab = begun(title: "The Winter Garden")

  // One arm of the ✕ is behind her black bodice.
  for time in [4s, 1s] {
    wait(time)
    expect color_of(tab, above(garden_mark + spot(-0.13, -0.13), 0.0)) == (18, 13, 22)
  }
}

test "wherever she stands in front of the chalk mark, none of it is painted over her" {
  set_time_limit(120s)
  place = each(spot(0.4, -0.9), spot(0.2, -1.3), spot(0.35, -2.2), spot(0.0, -0.6), spot(0.4, -0.4))
  tab = begun(title: "The Winter Garden")
  click_floor(tab, place)
  wait(4.3s)
  arms = [spot(0.1, 0.1), spot(0.1, -0.1), spot(-0.1, 0.1), spot(-0.1, -0.1), spot(0.0, 0.0)]
  hers = arms
    .map(arm => balcony.project(above(garden_mark + arm, 0.0)))
    .filter(at => stage_pixel(tab, at).a == 255)
  before = hers.map(at => stage_color(tab, at))
  wait(400ms)
  expect not hers.is_empty() and hers.map(at => stage_color(tab, at)) == before
}
