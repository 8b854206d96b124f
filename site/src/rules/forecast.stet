// What the next critics would see at each speed of twirl, if the model were otherwise as she is.
import ./color { Shade }
import ./model { Model }
import ./salon { Critic, Salon }
import ./show { Show }
import ./skirt { Pose, pleat_angle }
import ./sketch { Sketch }
import ./space { Spot, spot }
import ./verdict { Stars, is_pleased }

pub const rung_count = 21

// Her heading can move a score by a star or two. These take in every way that the pleats can lie,
// and they're fixed in the room, so that the rungs don't flicker as she turns.
pub const headings = List.filled_by(8, step => 0.3 + pleat_angle * F64(step) / 8.0)

pub data Reading { shade: Shade?, stars: Stars }

// One speed of twirl, with a reading for each of the next critics.
pub data Rung { spin: F64, readings: List<Reading> }

pub fn Rung.pleases_all(self) -> Bool {
  not @readings.is_empty() and @readings.all(reading => is_pleased(reading.stars))
}

// All that a forecast depends on. It leaves out her heading and her spin, so that the gauge holds
// still as she twirls.
pub data Stance { salon: Salon, critics: List<Critic>, at: Spot, trail: Spot }

pub fn Stance.of(show: Show) -> Stance {
  Stance {
    salon: show.salon,
    critics: show.next_critics(),
    at: to_millimeter(show.model.pose.at),
    trail: to_millimeter(show.model.pose.trail),
  }
}

// She only ever nears a stop, so without this her stance would go on changing.
fn to_millimeter(place: Spot) -> Spot { spot(place.x.round_to(3), place.y.round_to(3)) }

// The rungs go from standing still up to a full spin.
pub type Forecast { pub readonly stance: Stance, pub readonly rungs: List<Rung> }

pub fn Forecast.of(show: Show) -> Forecast { Stance.of(show).forecast() }

pub fn Stance.forecast(self) -> Forecast {
  Forecast { stance: self, rungs: List.filled_by(rung_count, index => @rung(index)) }
}

pub fn spin_at(index: Int) -> F64 { F64(index) / F64(rung_count - 1) }

// It stops at the first frown, so for most rungs it's far quicker than making them.
pub fn Stance.is_bright(self, index: Int) -> Bool {
  claim result == @rung(index).pleases_all()

  not @critics.is_empty()
    and headings.all(
      heading => @critics.all(
        critic => is_pleased(@reading_at(critic, spin_at(index), heading).stars)
      )
    )
}

pub fn Stance.rung(self, index: Int) -> Rung {
  spin = spin_at(index)
  Rung { spin, readings: @critics.map(critic => @reading(critic, spin)) }
}

// The fewest stars that this critic would give at any of the headings, and the shade they'd see.
fn Stance.reading(self, critic: Critic, spin: F64) -> Reading {
  claim every heading in headings { result.stars <= @reading_at(critic, spin, heading).stars }
  claim any heading in headings { result == @reading_at(critic, spin, heading) }

  readings = headings.map(heading => @reading_at(critic, spin, heading))
  readings.min_by(reading => reading.stars) else panic("there are no headings")
}

fn Stance.reading_at(self, critic: Critic, spin: F64, heading: F64) -> Reading {
  sketch = @sketch_at(critic, spin, heading)
  Reading { shade: sketch.main_shade(), stars: sketch.stars() }
}

pub fn Stance.sketch_at(self, critic: Critic, spin: F64, heading: F64) -> Sketch {
  Sketch.of(@salon, critic, Model { pose: Pose { at: @at, heading, spin, trail: @trail } })
}

// A forecast that was made for other critics says nothing about these, so it has no rungs.
pub fn Forecast.shown_for(self, critics: [Critic]) -> Forecast {
  claim identical(result.rungs, @rungs) or result.rungs.is_empty()
  claim result.rungs.is_empty() == (@rungs.is_empty() or @stance.critics != critics)

  if @stance.critics == critics { self } else { Forecast { ..self, rungs: [] } }
}

// What to do next, given what the next critics would see right now.
pub fn Forecast.advice(self, glimpses: [Sketch]) -> Text {
  first = glimpses.first() else return "Everyone has made their sketch."
  if glimpses.all(glimpse => glimpse.is_pleased()) { return "Just so! Tap Twirl to hold it there." }
  if @rungs.is_empty() { return "" }

  spin = first.model.pose.spin
  if @rungs.filter(it => it.pleases_all()).min_by(it => (it.spin - spin).abs()) is some(nearest) {
    if (nearest.spin - spin).abs() < 0.025 { return "Very nearly. Aim for the middle of the band." }
    return if nearest.spin > spin {
      "Twirl faster, up to the bright band."
    } else {
      "Let the twirl slow, down to the bright band."
    }
  }

  for glimpse in glimpses {
    if glimpse.vantage() == :blocked { return "Something is in {glimpse.critic.name}’s way." }
    if glimpse.vantage() == :distant { return "Walk closer to {glimpse.critic.name}." }
  }

  if glimpses.size == 1 { return "No twirl will do it from here. Try another spot." }
  "Walk until the wide bars line up."
}
