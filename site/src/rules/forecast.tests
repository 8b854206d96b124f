import ./model { Steering }
import ./salon { Prop, Salon }
import ./season { Venue }
import ./show { small_salon }
import ./space { spot }

fn advice_in(salon: Salon, spin: F64) -> Text {
  show = Show(salon)
  model = Model { pose: Pose { ..show.model.pose, spin } }
  Forecast.of(show).advice(show.next_critics().map(critic => Sketch.of(salon, critic, model)))
}

test "following the forecast pleases the critics, and ignoring it doesn't" {
  forecast = Forecast.of(Show(small_salon()))
  band = forecast.rungs.filter(rung => rung.pleases_all())
  for (aim, is_ovation) in [(band[band.size / 2].spin, true), (band[0].spin - 0.15, false)] {
    var show = Show(small_salon())
    for _ in 0..180 {
      show.step(Steering { is_twirling: show.model.pose.spin < aim })
    }

    expect show.has_ovation(2) == is_ovation
  }
}

test "a twirl leaves her stance as it was, and a walk changes it only until she has settled" {
  var show = Show(Venue.fitting.salon())
  at_entrance = Stance.of(show)
  for _ in 0..100 {
    show.step(Steering { is_twirling: true })
    expect Stance.of(show) == at_entrance
  }

  for _ in 0..40 { show.step(Steering { walk: spot(0.5, 0.5) }) }
  expect Forecast.of(show).rungs != at_entrance.forecast().rungs
  for _ in 0..120 { show.step(Steering {}) }
  settled = Stance.of(show)
  for _ in 0..120 { show.step(Steering {}) }
  expect Stance.of(show) == settled
}

test "once its critics have looked, a forecast shows nothing and gives no advice" {
  var show = Show(small_salon())
  forecast = Forecast.of(show)
  expect forecast.shown_for(show.next_critics()) == forecast

  for _ in 0..180 { show.step(Steering {}) }
  stale = forecast.shown_for(show.next_critics())
  glimpses = show.next_critics().map(_ => show.sketches()[0])
  expect stale.rungs == [] and stale.advice(glimpses) == ""
  expect Forecast.of(show).rungs.all(rung => rung.readings.size == 1)
}

test "the advice points toward the band" {
  expect advice_in(small_salon(), 0.0) == "Twirl faster, up to the bright band."
  expect advice_in(small_salon(), 0.77) == "Just so! Tap Twirl to hold it there."

  var only_east = small_salon()
  only_east.critics = [only_east.critics[1]]
  only_east.critics[0].favorite = :turquoise
  expect advice_in(only_east, 1.0) == "Let the twirl slow, down to the bright band."
}

test "when no twirl will do, the advice says why" {
  column = Prop { kind: :column, at: spot(1.9, 0.0) }
  expect advice_in(Salon { ..small_salon(), props: [column] }, 0.0) == "Something is in East’s way."
  expect advice_in(Salon { ..small_salon(), entrance: spot(-4.0, -2.0) }, 0.0)
    == "Walk closer to East."

  var swapped = small_salon()
  swapped.critics[1].favorite = :turquoise
  swapped.critics[2].favorite = :violet
  expect advice_in(swapped, 0.0) == "Walk until the wide bars line up."
}
