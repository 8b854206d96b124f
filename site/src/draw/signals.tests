import test_tabs { BrowserTab, open_blank_tab, wait }
import ../app { begun }
import ../rules/season { Venue }
import ./sketchbook { check_glimpse, garden_sketches }
import ./stage { balcony, stage_color }

with test_tabs

// Which of these fractions of the way round a critic's medallion have a rim in their shade.
fn rim_reaches(tab: BrowserTab, critic: Critic, fractions: [F64]) -> List<F64> {
  middle = medallion_place(balcony, critic)
  lit = Color { ..critic.favorite.color(), shine: 70 }.rgb()
  fractions.filter(it => stage_color(tab, middle + compass(tau * it - pi / 2.0) * 36.0) == lit)
}

test "the rim closes as its critic judges, and the next one starts from nothing" {
  set_time_limit(120s)
  [odile, bruno, ..] = Venue.fitting.salon().critics else panic("there should be four critics")
  fractions = [0.28, 0.45, 0.55, 0.85, 0.97]
  tab = begun()

  // Each of them has 10.5 s to wait.
  wait(2s)
  expect rim_reaches(tab, odile, fractions) == []
  wait(3.3s)
  expect rim_reaches(tab, odile, fractions) == [0.28, 0.45]
  wait(4.2s)
  expect rim_reaches(tab, odile, fractions) == [0.28, 0.45, 0.55, 0.85]
  wait(1s)
  expect rim_reaches(tab, odile, fractions) == fractions
  expect rim_reaches(tab, bruno, fractions) == []
  wait(5.3s)
  expect rim_reaches(tab, odile, fractions) == []
  expect rim_reaches(tab, bruno, fractions) == [0.28, 0.45]
}

test "in the lobby, each medallion has its own seat's view, with hidden panels left bare" {
  set_time_limit(120s)
  tab = open_blank_tab()
  tab.set_reduced_motion(true)
  tab.resize(2000, 1300)
  tab.set_frame_rate(10)
  tab.visit("/")
  tab.click("The Winter Garden")
  wait(200ms)
  for sketch in garden_sketches() {
    middle = medallion_place(balcony, sketch.critic) - spot(0.0, 2.0)
    check_glimpse(sketch, middle, spot(56.0, 54.0), at => stage_color(tab, at))
  }
}
