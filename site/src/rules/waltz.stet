// The music. It keeps time with the show's ticks, so it stops with a pause and never drifts.
import ./model { ticks_per_second }
import ./salon { ticks_per_beat }
import ./show { Show }

pub table Voice | volume: F64 | seconds: F64 {
  bass          | 0.2         | 0.9
  chord         | 0.045       | 0.4
  melody        | 0.11        | 1.1
  baton         | 0.12        | 0.07
  chime         | 0.1         | 1.4
}

// The pitch is a MIDI number, where 60 is middle C. The delay is in seconds.
pub data Note { voice: Voice, pitch: Int, delay: F64 = 0.0 }

// Each bar has a bass note, two notes of harmony, and a note of melody for each beat. 0 is a rest.
const bars = [
  [45, 60, 64, 76, 0, 72],
  [40, 60, 64, 69, 72, 76],
  [50, 62, 65, 77, 0, 74],
  [45, 62, 65, 69, 0, 0],
  [43, 59, 65, 74, 0, 71],
  [50, 59, 65, 67, 71, 77],
  [48, 60, 64, 76, 0, 0],
  [43, 60, 64, 0, 76, 79],
  [41, 60, 65, 81, 0, 77],
  [48, 60, 65, 72, 77, 81],
  [50, 59, 65, 83, 81, 77],
  [47, 59, 65, 74, 0, 0],
  [40, 60, 64, 76, 72, 69],
  [40, 59, 62, 68, 71, 76],
  [45, 60, 64, 69, 0, 0],
  [40, 59, 62, 0, 71, 74],
]

// Every one of these sounds well over the waltz, which is in A minor.
const chime_pitches = [81, 84, 88, 93, 96]

// The notes that begin on the show's current tick.
pub fn notes(show: Show) -> List<Note> {
  if show.tick % ticks_per_beat != 0 { return [] }
  band(show.tick / ticks_per_beat) + baton(show) + chimes(show)
}

fn band(beat: Int) -> List<Note> {
  bar = bars[beat / 3 % bars.size]
  all: List<Note> = if beat % 3 == 0 {
    [Note { voice: :bass, pitch: bar[0] }]
  } else {
    [Note { voice: :chord, pitch: bar[1] }, Note { voice: :chord, pitch: bar[2] }]
  }

  (all + [Note { voice: :melody, pitch: bar[3 + beat % 3] }]).filter(note => note.pitch > 0)
}

// A tap for each of the three seconds before a look.
fn baton(show: Show) -> List<Note> {
  [critic, ..] = show.next_critics() else return []
  ticks_left = critic.moment() - show.tick
  if ticks_left > 3 * ticks_per_second or ticks_left % ticks_per_second != 0 { return [] }
  [Note { voice: :baton, pitch: 100 }]
}

// Each critic who looks up rings a rising chime for every star that they give.
fn chimes(show: Show) -> List<Note> {
  var rung = List<Note>()
  for sketch in show.sketches().filter(it => it.critic.moment() == show.tick) {
    for pitch in chime_pitches[..sketch.stars()] {
      rung.push(Note { voice: :chime, pitch, delay: 0.06 * F64(rung.size) })
    }
  }

  rung
}
