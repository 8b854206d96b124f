import ./model { Steering }
import ./show { small_salon }

// The tick of every note in this voice, over a whole show, and the stars that the show earned.
fn heard(voice: Voice) -> (List<Int>, Int) {
  var show = Show(small_salon())
  var ticks = List<Int>()
  while not show.is_over() {
    show.step(Steering { is_twirling: show.tick >= 60 })
    for note in notes(show) {
      if note.voice == voice { ticks.push(show.tick) }
    }
  }

  (ticks, show.stars())
}

expect heard(:bass).0 == [90, 180, 270, 360, 450]

// The looks are at ticks 180 and 270, so the second has time for only one tap.
expect heard(:baton).0 == [60, 120, 210]

test "a chime rings for each star, at the moment that it's given" {
  (ticks, stars) = heard(:chime)
  expect stars >= 8 and ticks.size == stars and ticks.all(tick => tick is 180 | 270)
}
