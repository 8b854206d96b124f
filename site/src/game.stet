// What's going on now, and the clock that moves it along.
import ./rules/model { Model, Steering, ticks_per_second }
import ./rules/season { Venue }

const tick_ms = 1000.0 / F64(ticks_per_second)

// A hidden or busy tab gets no frames, so a longer gap than this counts as this long.
const longest_frame_ms = 250.0

pub var venue = Venue.fitting
pub live salon = @venue.salon()

// Before a show, the model warms up by herself.
pub var rehearsal = Model.standing(Venue.fitting.salon().entrance)
var rehearsal_ticks = 0

task keep_time {
  var last_frame = await Window.next_frame()
  var owed_ms = 0.0
  loop {
    now = await Window.next_frame()
    owed_ms += min(now - last_frame, longest_frame_ms)
    last_frame = now
    while owed_ms >= tick_ms {
      owed_ms -= tick_ms
      rehearse()
    }
  }
}

fn rehearse() {
  @rehearsal_ticks += 1
  is_twirling = @rehearsal_ticks % (8 * ticks_per_second) < 4 * ticks_per_second
  @rehearsal.step(Steering { is_twirling }, [])
}
