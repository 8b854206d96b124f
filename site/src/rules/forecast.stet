// What the next critics would see at each speed of twirl, if the model were otherwise as she is.
import ./color { Shade }
import ./model { Model }
import ./salon { Bar }
import ./show { Show }
import ./skirt { Pose }
import ./sketch { Sketch }
import ./verdict { Stars, is_pleased }

pub const rung_count = 21

pub data Reading { shade: Shade?, stars: Stars }

// One speed of twirl, with a reading for each of the next critics.
pub data Rung { spin: F64, readings: List<Reading> }

pub fn Rung.pleases_all(self) -> Bool {
  not @readings.is_empty() and @readings.all(reading => is_pleased(reading.stars))
}

// The rungs go from standing still up to a full spin.
pub type Forecast { cue: Bar?, pub readonly rungs: List<Rung>, stalest: Int = 0 }

pub fn Forecast.of(show: Show) -> Forecast {
  Forecast { cue: show.next_cue(), rungs: List.filled_by(rung_count, index => rung(show, index)) }
}

// Working out every rung takes too long for one frame, so each call renews only a few.
pub fn Forecast.refresh(edit self, show: Show) {
  if @cue != show.next_cue() {
    self = Forecast.of(show)
    return
  }

  for _ in 0..3 {
    @rungs[@stalest] = rung(show, @stalest)
    @stalest = (@stalest + 1) % rung_count
  }
}

fn rung(show: Show, index: Int) -> Rung {
  spin = F64(index) / F64(rung_count - 1)

  // Her heading can move the marks by a star or two, but is left out so that the rungs don't
  // flicker.
  model = Model { pose: Pose { ..show.model.pose, spin, heading: 0.3 } }
  sketches = show.next_critics().map(critic => Sketch.of(show.salon, critic, model))
  Rung { spin, readings: sketches.map(it => Reading { shade: it.main_shade(), stars: it.stars() }) }
}

// What to do next, given what the next critics would see right now.
pub fn Forecast.advice(self, glimpses: [Sketch]) -> Text {
  first = glimpses.first() else return "Everyone has made their sketch."
  if glimpses.all(glimpse => glimpse.is_pleased()) { return "Just so! Tap Twirl to hold it there." }

  spin = first.model.pose.spin
  if @rungs.filter(it => it.pleases_all()).min_by(it => (it.spin - spin).abs()) is some(nearest) {
    if (nearest.spin - spin).abs() < 0.025 { return "Very nearly. Aim for the middle of the band." }
    return if nearest.spin > spin {
      "Twirl faster, up to the bright band."
    } else {
      "Let the twirl slow, down to the bright band."
    }
  }

  for glimpse in glimpses {
    if glimpse.vantage() == :blocked { return "Something is in {glimpse.critic.name}’s way." }
    if glimpse.vantage() == :distant { return "Walk closer to {glimpse.critic.name}." }
  }

  if glimpses.size == 1 { return "No twirl will do it from here. Try another spot." }
  "Walk until the wide bars line up."
}
