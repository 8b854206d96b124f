import test_tabs { BrowserTab, open_blank_tab, wait }
import ../helpers/on_stage { rim_reaches, stage_color }
import ../helpers/outlines { Disc, circle_of, faults_in, overlap }
import ../helpers/playing { begun }
import ../rules/season { Venue }
import ./sketchbook { check_glimpse, garden_sketches }
import ./stage { balcony }

with test_tabs

// Whether the floor in front of their chair has a ring in their shade. The chair's shadow darkens
// it by up to a tenth.
fn has_ring(tab: BrowserTab, critic: Critic) -> Bool {
  middle = balcony.project(above(critic.seat, 0.0))
  near_edge = spot(middle.x, balcony.project(above(critic.seat - spot(0.0, 0.55), 0.0)).y)
  lit = Color { ..critic.favorite.color(), shine: 70 }.rgb()
  [-4.0, -3.0, -2.0, -1.0].any(down => {
    seen = stage_color(tab, near_edge + spot(0.0, down))
    [lit.0 - seen.0, lit.1 - seen.1, lit.2 - seen.2].all(darker => 0 <= darker <= 25)
  })
}

test "the rim closes as its critic judges, and the next one starts from nothing" {
  set_time_limit(120s)
  [odile, bruno, ..] = Venue.fitting.salon().critics else panic("there should be four critics")
  fractions = [0.28, 0.45, 0.55, 0.85, 0.97]
  tab = begun()

  // Each of them has 10.5 s to wait.
  wait(2s)
  expect rim_reaches(tab, odile, fractions) == []
  wait(3.3s)
  expect rim_reaches(tab, odile, fractions) == [0.28, 0.45]
  wait(4.2s)
  expect rim_reaches(tab, odile, fractions) == [0.28, 0.45, 0.55, 0.85]
  wait(1s)
  expect rim_reaches(tab, odile, fractions) == fractions
  expect rim_reaches(tab, bruno, fractions) == []
  wait(5.3s)
  expect rim_reaches(tab, odile, fractions) == []
  expect rim_reaches(tab, bruno, fractions) == [0.28, 0.45]
}

test "critics who look together are each signaled, and nobody else is" {
  set_time_limit(120s)
  tab = begun(title: "The Opera Foyer")
  wait(4s)
  critics = Venue.opera.salon().critics
  circles = Circles.usual(Venue.opera.salon())
  with_rims =
    critics.filter(critic => rim_reaches(tab, critic, [0.1, 0.28], circles: circles).size == 2)
  with_rings = critics.filter(critic => has_ring(tab, critic))
  expect with_rims.map(critic => critic.name) == ["Aida", "Otto", "Mimi"]
  expect with_rings == with_rims
}

test "in the lobby, each circle has its own seat's view, with hidden panels left bare" {
  set_time_limit(120s)
  tab = open_blank_tab()
  tab.set_reduced_motion(true)
  tab.resize(2000, 1300)
  tab.set_frame_rate(10)
  tab.visit("/")
  tab.click("The Winter Garden")
  wait(200ms)
  for sketch in garden_sketches() {
    middle = Circles.usual(Venue.garden.salon()).place_of(sketch.critic) - spot(0.0, 2.0)
    check_glimpse(sketch, middle, spot(56.0, 54.0), at => stage_color(tab, at))
  }
}

test "before the Midnight Ball's first look, the three circles are whole and leave Vesper in view" {
  set_time_limit(120s)
  (width, height) = each((390, 800), (1366, 768))
  tab = begun(title: "The Midnight Ball")
  tab.resize(width, height)
  wait(10.4s)

  // The count sits on the first quarter of each rim.
  critics = Venue.midnight.salon().critics[..3]
  fractions = [0.0, 0.25, 0.375, 0.5, 0.625, 0.75, 0.875]
  circles = Circles.usual(Venue.midnight.salon())
  for critic in critics {
    expect rim_reaches(tab, critic, fractions, circles: circles) == fractions
  }

  // This is a back leg of her gilt chair.
  expect stage_color(tab, balcony.project(above(spot(4.535, 0.855), 0.1))) == (201, 164, 92)
}

// The lobby has everyone's circle, and one that's fading is up beside those of the next critics. So
// this takes every pair, whenever they look.
test "in every show, each circle is whole and covers no other circle and no critic" {
  salon = each(Venue.all).salon()
  expect faults_in(salon, Circles.usual(salon), (_, _) => true) == []
}

// A critic's stars on their dark ground, as a row of discs, when they're this many pixels tall.
fn stars_of(critic: Critic, size: F64) -> List<Disc> {
  middle = stars_area(critic).middle()
  List.filled_by(41, step => (middle + spot(size * F64(step - 20) / 10.0, 0.0), 0.7 * size))
}

// Stars swell as they're given, which is when the circles of their own look and the next are up. A
// critic's own are then painted on top of their circle.
test "in every show, no circle or count covers anyone's stars" {
  salon = each(Venue.all).salon()
  for critic in salon.critics {
    own = circle_of(critic, Circles.usual(salon))
    previous = salon.cues().last_where(bar => bar < critic.bar) else 0
    for other in salon.critics.filter(it => it.bar <= critic.bar) {
      stars = stars_of(other, if other != critic and other.bar >= previous { 27.0 } else { 15.0 })
      is_covered = overlap(if other.bar == critic.bar { own[..1] } else { own }, stars)
      expect (critic.name, other.name, is_covered) == (critic.name, other.name, false)
    }
  }
}

test "before the Midnight Ball's last look, all five of Kasimir's stars can be seen" {
  set_time_limit(120s)
  tab = begun(title: "The Midnight Ball")
  tab.set_frame_rate(5)
  salon = Venue.midnight.salon()
  stars = stars_of(salon.critics[1], 15.0).flat_map(((at, _)) => [at, at - spot(8.0, 0.0)])

  // Hugo's circle comes up at 28.5 s, and his count at 36 s.
  wait(28s)
  before = stars.map(at => stage_color(tab, at))
  expect before.any(color => color.0 > 150)
  wait(9s)
  count = circle_of(salon.critics[11], Circles.usual(salon))[1].0
  for _ in 0..5 {
    expect stage_color(tab, count + spot(-10.0, 0.0)) == (255, 255, 255)
    expect stars.map(at => stage_color(tab, at)) == before
    wait(200ms)
  }
}
