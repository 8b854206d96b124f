import ./model { Steering }
import ./salon { Prop, Salon }
import ./show { small_salon }
import ./space { spot }

fn advice_in(salon: Salon, spin: F64) -> Text {
  show = Show(salon)
  model = Model { pose: Pose { ..show.model.pose, spin } }
  Forecast.of(show).advice(show.next_critics().map(critic => Sketch.of(salon, critic, model)))
}

test "following the forecast pleases the critics, and ignoring it doesn't" {
  forecast = Forecast.of(Show(small_salon()))
  band = forecast.rungs.filter(rung => rung.pleases_all())
  for (aim, is_ovation) in [(band[band.size / 2].spin, true), (band[0].spin - 0.15, false)] {
    var show = Show(small_salon())
    for _ in 0..180 {
      show.step(Steering { is_twirling: show.model.pose.spin < aim })
    }

    expect show.has_ovation(2) == is_ovation
  }
}

test "a few refreshes catch up with a walk, and one is enough for a new cue" {
  var show = Show(small_salon())
  var forecast = Forecast.of(show)
  for _ in 0..40 { show.step(Steering { walk: spot(0.5, 0.5) }) }
  expect forecast.rungs != Forecast.of(show).rungs
  for _ in 0..7 { forecast.refresh(show) }
  expect forecast.rungs == Forecast.of(show).rungs

  for _ in 40..180 { show.step(Steering {}) }
  forecast.refresh(show)
  expect forecast.rungs.all(rung => rung.readings.size == 1)
}

test "the advice points toward the band" {
  expect advice_in(small_salon(), 0.0) == "Twirl faster, up to the bright band."
  expect advice_in(small_salon(), 0.77) == "Just so! Tap Twirl to hold it there."

  var only_east = small_salon()
  only_east.critics = [only_east.critics[1]]
  only_east.critics[0].favorite = :turquoise
  expect advice_in(only_east, 1.0) == "Let the twirl slow, down to the bright band."
}

test "when no twirl will do, the advice says why" {
  column = Prop { kind: :column, at: spot(1.9, 0.0) }
  expect advice_in(Salon { ..small_salon(), props: [column] }, 0.0) == "Something is in East’s way."
  expect advice_in(Salon { ..small_salon(), entrance: spot(-4.0, -2.0) }, 0.0)
    == "Walk closer to East."

  var swapped = small_salon()
  swapped.critics[1].favorite = :turquoise
  swapped.critics[2].favorite = :violet
  expect advice_in(swapped, 0.0) == "Walk until the wide bars line up."
}
