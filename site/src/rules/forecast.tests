import random
import ./model { Steering, reach }
import ./salon { Prop, Salon }
import ./season { Venue }
import ./show { small_salon }
import ./space { compass, spot }

fn advice_in(salon: Salon, spin: F64) -> Text {
  show = Show(salon)
  model = Model { pose: Pose { ..show.model.pose, spin } }
  Forecast.of(show).advice(show.next_critics().map(critic => Sketch.of(salon, critic, model)))
}

test "following the forecast pleases the critics, and ignoring it doesn't" {
  forecast = Forecast.of(Show(small_salon()))
  band = forecast.rungs.filter(rung => rung.pleases_all())
  for (aim, is_ovation) in [(band[band.size / 2].spin, true), (band[0].spin - 0.15, false)] {
    var show = Show(small_salon())
    for _ in 0..180 {
      show.step(Steering { is_twirling: show.model.pose.spin < aim })
    }

    expect show.has_ovation(2) == is_ovation
  }
}

test "a twirl leaves her stance as it was, and a walk changes it only until she has settled" {
  var show = Show(Venue.fitting.salon())
  at_entrance = Stance.of(show)
  for _ in 0..100 {
    show.step(Steering { is_twirling: true })
    expect Stance.of(show) == at_entrance
  }

  for _ in 0..40 { show.step(Steering { walk: spot(0.5, 0.5) }) }
  expect Forecast.of(show).rungs != at_entrance.forecast().rungs
  for _ in 0..120 { show.step(Steering {}) }
  settled = Stance.of(show)
  for _ in 0..120 { show.step(Steering {}) }
  expect Stance.of(show) == settled
}

test "once its critics have looked, a forecast shows nothing and gives no advice" {
  var show = Show(small_salon())
  forecast = Forecast.of(show)
  expect forecast.shown_for(show.next_critics()) == forecast

  for _ in 0..180 { show.step(Steering {}) }
  stale = forecast.shown_for(show.next_critics())
  glimpses = show.next_critics().map(_ => show.sketches()[0])
  expect stale.rungs == [] and stale.advice(glimpses) == ""
  expect Forecast.of(show).rungs.all(rung => rung.readings.size == 1)
}

test "the advice points toward the band" {
  expect advice_in(small_salon(), 0.0) == "Twirl faster, up to the bright band."
  expect advice_in(small_salon(), 0.77) == "Just so! Tap Twirl to hold it there."

  var only_east = small_salon()
  only_east.critics = [only_east.critics[1]]
  only_east.critics[0].favorite = :turquoise
  expect advice_in(only_east, 1.0) == "Let the twirl slow, down to the bright band."
}

test "when no twirl will do, the advice says why" {
  column = Prop { kind: :column, at: spot(1.9, 0.0) }
  expect advice_in(Salon { ..small_salon(), props: [column] }, 0.0) == "Something is in East’s way."
  expect advice_in(Salon { ..small_salon(), entrance: spot(-4.0, -2.0) }, 0.0)
    == "Walk closer to East."

  var swapped = small_salon()
  swapped.critics[1].favorite = :turquoise
  swapped.critics[2].favorite = :violet
  expect advice_in(swapped, 0.0) == "Walk until the wide bars line up."
}

// Standing still on each of the chalk marks, before its look.
fn on_the_marks() -> List<Stance> {
  var stances = List<Stance>()
  for venue in Venue.all {
    salon = venue.salon()
    for index, bar in salon.cues() {
      critics = salon.critics.filter(critic => critic.bar == bar)
      stances.push(Stance { salon, critics, at: salon.marks[index], trail: spot(0.0, 0.0) })
    }
  }

  stances
}

// Anywhere that she can be, before any look. Every other one is at a walk.
fn anywhere(count: Int) -> List<Stance> {
  var rng = random.new(1), stances = List<Stance>()
  looks = on_the_marks()
  while stances.size < count {
    look = looks[rng.below(looks.size)]
    at = reach * spot(2.0 * rng.float() - 1.0, 2.0 * rng.float() - 1.0)
    trail = compass(7.0 * rng.float()) * (0.345 * rng.float() * F64(stances.size % 2))
    if look.salon.obstacles().all(it => (at - it.at).length() > it.radius + 0.35) {
      stances.push(Stance { ..look, at, trail })
    }
  }

  stances
}

// Tries each wide bar at 37 headings, which go all the way round and owe nothing to the gauge's.
// Returns how many tries there were, and how many of them left the critic unpleased.
fn broken_promises(stances: [Stance]) -> (Int, Int) {
  var tries = 0, broken = 0
  for stance in stances {
    for rung in stance.forecast().rungs {
      for column, critic in stance.critics {
        if rung.readings[column].stars < 4 { continue }
        for step in 0..37 {
          heading = (F64(step) * 360.0 / 37.0).to_radians()
          pose = Pose { at: stance.at, heading, spin: rung.spin, trail: stance.trail }
          tries += 1
          if not Sketch.of(stance.salon, critic, Model { pose }).is_pleased() { broken += 1 }
        }
      }
    }
  }

  (tries, broken)
}

test "a wide bar pleases its critic over 99 times in 100, whichever way she faces" {
  set_time_limit(120s)
  (tries, broken) = broken_promises(if each(true, false) { on_the_marks() } else { anywhere(100) })
  expect tries > 10_000 and broken * 100 < tries
}

test "every chalk mark has a bright band that's at least two rungs tall" {
  set_time_limit(120s)
  expect on_the_marks().size == 16
  for stance in on_the_marks() {
    bright = stance.forecast().rungs.map(rung => rung.pleases_all())
    expect List.filled_by(20, index => bright[index] and bright[index + 1]).has(true)
  }
}
