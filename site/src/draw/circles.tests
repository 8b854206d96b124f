import ../helpers/outlines { Disc, circle_of, faults_in, figure_of, overlap }
import ../rules/place { place }
import ../rules/plan { Draft, copy_of, huddled, scattered }
import ../rules/season { Venue }

// What's wrong with a salon's fitted circles. Each is up with its own look's, and as it fades with
// the next look's.
fn faults_once_fitted(salon: Salon) -> List<Text> {
  circles = Circles.fitted_to(salon)
  untied = salon.critics.filter(critic => not circles.is_tied(critic))
  faults_in(salon, circles, (critic, other) => other.bar - critic.bar is 0 | 7)
    + untied.map(critic => "{critic.name}’s has no line")
}

test "four critics who huddle together each have a whole circle, nearer to them than to the rest" {
  salon = huddled().salon()
  expect faults_once_fitted(salon) == []
  circles = Circles.fitted_to(salon)
  for critic in salon.critics {
    at = circles.place_of(critic)
    expect (at - head_of(critic)).length() < 190.0
    expect salon.critics.min_by(other => (at - head_of(other)).length()) == critic
  }
}

test "in a copy of any show, every circle is close to its critic and covers nobody" {
  salon = copy_of(each(Venue.all)).salon()
  circles = Circles.fitted_to(salon)
  figures = salon.critics.flat_map(critic => figure_of(critic))
  for critic in salon.critics {
    expect (critic.name, (circles.place_of(critic) - head_of(critic)).length() < 210.0)
      == (critic.name, true)
    expect not overlap(circle_of(critic, circles), figures)
  }
}

test "however critics are seated, each circle is whole, and covers no circle or critic who's next" {
  set_time_limit(120s)
  for seed in 0..300 {
    salon = scattered(seed, 12 - seed % 5 * (seed % 2), spread: [88, 40, 10][seed % 3]).salon()
    marks = List.filled_by(4, look => spot(F64((seed + look) % 9) - 4.0, F64(seed % 5) - 2.0))
    expect (seed, faults_once_fitted(Salon { ..salon, marks })) == (seed, [])
  }
}

// Twelve critics, 1 m apart, in rows of this many from this place.
fn packed(corner: (Int, Int), per_row: Int, has_dais: Bool) -> Draft {
  var draft = Draft { ..scattered(1, 12), pieces: [] }
  for index in 0..12 {
    draft.guests[index].seat =
      place(corner.0 + index % per_row * 10, corner.1 + index / per_row * 10)
    draft.guests[index].has_dais = has_dais
    draft.guests[index].look = index / 4 + 1
  }

  draft
}

test "that holds for twelve who are packed into a corner, a row or the middle" {
  (corner, per_row) = each(
    ((-44, -27), 4),
    ((14, -27), 4),
    ((-44, 7), 4),
    ((14, 7), 4),
    ((-15, -10), 4),
    ((-44, -27), 2),
    ((34, -23), 2),
    ((-40, -27), 9),
    ((-40, 17), 9),
  )
  expect faults_once_fitted(packed(corner, per_row, each(true, false)).salon()) == []
}

test "where there's room, a circle keeps off her chalk mark" {
  salon = Salon {
    ..huddled().salon(),
    critics: [Critic { name: "A", favorite: :ruby, seat: spot(2.5, -1.4), bar: 7 }],
  }

  (critic, mark) = (salon.critics[0], spot(2.9, 1.6))
  cross: List<Disc> = [(balcony.project(above(mark, 0.0)), 25.0)]
  expect overlap(circle_of(critic, Circles.fitted_to(salon)), cross)
  expect not overlap(circle_of(critic, Circles.fitted_to(Salon { ..salon, marks: [mark] })), cross)
}
