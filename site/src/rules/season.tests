import ./forecast { Forecast }
import ./model { Steering }
import ./show { Show }
import ./sketch { Sketch }

// Plays a whole show with only what a player has. It waits for each chalk mark, walks there, and
// taps Twirl to keep the needle in the middle of the bright band.
fn perform(venue: Venue) -> Show {
  var show = Show(venue.salon())
  var aim = 0.0
  while not show.is_over() {
    if show.tick % 45 == 0 {
      band = Forecast.of(show).rungs.filter(rung => rung.pleases_all())
      if not band.is_empty() { aim = band.sum(rung => rung.spin) / F64(band.size) }
    }

    walk = show.model.walk_to(show.chalk_mark() else show.model.pose.at)
    show.step(Steering { walk, is_twirling: show.model.pose.spin < aim })
  }

  show
}

fn stand_still(venue: Venue) -> Show {
  var show = Show(venue.salon())
  while not show.is_over() { show.step(Steering {}) }
  show
}

test "following the chalk marks and the gauge pleases every critic of every show" {
  for venue in Venue.all {
    show = perform(venue)
    expect show.sketches().size == venue.salon().critics.size
    expect show.sketches().filter(it => not it.is_pleased()).map(it => it.critic.name) == []
  }
}

test "a good turn pleases its critics whichever way she happens to be facing" {
  for venue in Venue.all {
    for sketch in perform(venue).sketches() {
      var model = copy sketch.model
      for _ in 0..12 {
        model.pose.heading += 0.11
        expect Sketch.of(venue.salon(), sketch.critic, model).is_pleased()
      }
    }
  }
}

test "standing still earns no ovation, and under a third of the stars" {
  for venue in Venue.all {
    show = stand_still(venue)
    expect show.stars() * 3 < 5 * show.salon.critics.size
    expect not show.salon.cues().any(bar => show.has_ovation(bar))
  }
}

test "in a show, she stops short of every chair, hedge and column that she's sent to" {
  salon = each(Venue.all).salon()
  solids = salon.critics.map(it => (it.seat, 0.3)) + salon.props.map(it => (it.at, it.kind.radius))
  for (goal, _) in solids {
    var show = Show(salon)
    for _ in 0..240 {
      show.step(Steering { walk: show.model.walk_to(goal) })
      expect solids.all(((at, radius)) => (show.model.pose.at - at).length() > radius + 0.34)
    }

    expect (show.model.pose.at - salon.entrance).length() > 0.3
  }
}

test "critics who look up together want different shades" {
  for venue in Venue.all {
    critics = venue.salon().critics
    expect Set.of(critics.map(it => (it.bar, it.favorite))).size == critics.size
  }
}

test "no two critics share a name, and nothing stands on anything else or on the entrance" {
  for venue in Venue.all {
    salon = venue.salon()
    expect Set.of(salon.critics.map(it => it.name)).size == salon.critics.size
    obstacles = salon.obstacles()
    for index, one in obstacles {
      expect (one.at - salon.entrance).length() > one.radius + 0.35
      expect obstacles[..index].all(
        other => (one.at - other.at).length() > one.radius + other.radius
      )
    }
  }
}

test "a chalk mark appears six seconds before its cue, and goes when the critics look" {
  var show = Show(Venue.fitting.salon())
  var changes = List<(Int, space.Spot?)>()
  while show.tick < 1300 {
    before = show.chalk_mark()
    show.step(Steering {})
    if show.chalk_mark() != before { changes.push((show.tick, show.chalk_mark())) }
  }

  expect changes
    == [(270, some(spot(-0.6, 0.0))), (630, none), (900, some(spot(1.2, -1.2))), (1260, none)]
}

test "she has reached a chalk mark within 0.3 m of it, once it's showing" {
  (place, is_near) = each(
    (spot(0.2, -1.8), false),
    (spot(0.4, -0.75), false),
    (spot(0.4, -0.65), true),
    (spot(0.69, -0.4), true),
    (spot(0.18, -0.18), false),
  )
  var show = Show(Salon { ..Venue.garden.salon(), entrance: place })
  for _ in 0..270 {
    expect not show.has_reached_mark()
    show.step(Steering {})
  }

  expect show.has_reached_mark() == is_near
}
