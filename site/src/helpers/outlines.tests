// What the circles and the critics cover on the stage. The sizes are written out here, apart from
// the code that they check, so that no slip changes both.
import ../draw/audience { outline }
import ../draw/circles { Circles }
import ../draw/stage { balcony }
import ../rules/salon { Critic, Salon }
import ../rules/space { Spot, spot }

// A middle and a radius, in the stage's picture.
pub type Disc = (Spot, F64)

// A critic's circle with its dark border, and its count at the largest.
pub fn circle_of(critic: Critic, circles: Circles) -> List<Disc> {
  middle = circles.place_of(critic)
  [(middle, 39.0), (middle + spot(28.0, -28.0), 19.0)]
}

pub fn figure_of(critic: Critic) -> List<Disc> {
  outline(critic).map(((at, radius)) => (balcony.project(at), radius * balcony.scale_at(at)))
}

pub fn overlap(ones: [Disc], others: [Disc]) -> Bool {
  ones.any(one => others.any(other => (one.0 - other.0).length() < one.1 + other.1))
}

// Each circle has to be whole, and to keep off whoever `must_clear` pairs its critic with, and
// their circles.
pub fn faults_in(
  salon: Salon,
  circles: Circles,
  must_clear: fn(Critic, Critic) -> Bool,
) -> List<Text> {
  var faults = List<Text>()
  for critic in salon.critics {
    own = circle_of(critic, circles)
    if own.any(((at, radius)) => min(min(at.x, 1000.0 - at.x), min(at.y, 660.0 - at.y)) < radius) {
      faults.push("{critic.name}’s is off the stage")
    }

    for other in salon.critics.filter(it => must_clear(critic, it)) {
      if overlap(own, figure_of(other)) { faults.push("{critic.name}’s covers {other.name}") }
      if other != critic and overlap(own, circle_of(other, circles)) {
        faults.push("{critic.name}’s covers {other.name}’s")
      }
    }
  }

  faults
}
