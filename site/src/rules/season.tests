import ./model { Steering }
import ./show { Show }

// Where to stand for one cue, and how fast to spin there.
data Mark { x: F64, y: F64, spin: F64 }

fn mark(x: F64, y: F64, spin: F64) -> Mark { Mark { x, y, spin } }

fn routine(venue: Venue) -> List<Mark> {
  match venue {
    :fitting => [mark(-3.2, -1.2, 0.1), mark(1.2, -1.2, 0.7), mark(-0.8, 0.4, 0.8)]
    :morning => [mark(-3.2, 0.4, 0.4), mark(2.4, -0.4, 0.6), mark(0.4, -0.8, 1.0)]
    :garden => [mark(0.4, -0.4, 0.7), mark(-3.6, -0.4, 0.3), mark(0.0, -1.2, 0.8)]
    :opera => [mark(-2.8, 0.8, 0.3), mark(3.2, 1.2, 0.2), mark(-0.8, 0.0, 0.8)]
    :midnight => [
      mark(2.0, -0.4, 0.9),
      mark(-2.8, 0.8, 0.1),
      mark(2.0, 1.6, 0.5),
      mark(-0.4, 0.8, 0.7),
    ]
  }
}

// Plays a whole show with only the controls that a player has.
fn perform(venue: Venue, marks: [Mark]) -> Show {
  var show = Show(venue.salon())
  while not show.is_over() {
    cues_past = show.salon.cues().count(bar => bar * 90 <= show.tick)
    show.step(match marks.get(cues_past) {
      some(next) => Steering {
        walk: show.model.walk_to(spot(next.x, next.y)),
        is_twirling: show.model.pose.spin < next.spin,
      }
      none => Steering {}
    })
  }

  show
}

test "every critic of every show can be pleased in one performance" {
  for venue in Venue.all {
    show = perform(venue, routine(venue))
    expect show.sketches().size == venue.salon().critics.size
    expect show.sketches().filter(it => not it.is_pleased()).map(it => it.critic.name) == []
  }
}

test "standing still earns no ovation, and under a third of the stars" {
  for venue in Venue.all {
    show = perform(venue, [])
    expect show.stars() * 3 < 5 * show.salon.critics.size
    expect not show.salon.cues().any(bar => show.has_ovation(bar))
  }
}

test "critics who look up together want different shades" {
  for venue in Venue.all {
    critics = venue.salon().critics
    expect Set.of(critics.map(it => (it.bar, it.favorite))).size == critics.size
  }
}

test "no two critics share a name, and nothing stands on anything else or on the entrance" {
  for venue in Venue.all {
    salon = venue.salon()
    expect Set.of(salon.critics.map(it => it.name)).size == salon.critics.size
    obstacles = salon.obstacles()
    for index, one in obstacles {
      expect (one.at - salon.entrance).length() > one.radius + 0.35
      expect obstacles[..index].all(
        other => (one.at - other.at).length() > one.radius + other.radius
      )
    }
  }
}
