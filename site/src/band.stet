// Plays notes, unless the player has asked for quiet.
import browser
import storage
import ./rules/waltz { Note }

live quiet = storage.slot("dress-for-every-seat.quiet", false)
pub live is_on = not @quiet.value

var audio: AudioContext? = none

pub fn toggle() { @quiet.set(@is_on) }

// A browser allows sound only from a click or a key press, so one of those has to call this.
pub fn tune_up() {
  if @audio is none and window.supports("AudioContext") { @audio = AudioContext() }
}

pub fn play(note: Note) {
  // A note is sounded just when the music is on.
  claim sound.calls.size == if old @is_on { 1 } else { 0 }

  if @is_on { sound(note) }
}

fn sound(note: Note) {
  context = @audio else return
  start = context.current_time + note.delay
  end = start + note.voice.seconds
  tone = OscillatorNode(
    context,
    frequency: 440.0 * (F64(note.pitch - 69) / 12.0).exp2(),
    type: if note.voice == :chime { :sine } else { :triangle },
  )
  volume = GainNode(context, gain: 0.0)
  volume.gain.set_value_at_time(0.0, start)
  volume.gain.linear_ramp_to_value_at_time(note.voice.volume, start + 0.008)
  volume.gain.exponential_ramp_to_value_at_time(0.001, end)
  tone.connect(volume)
  volume.connect(context.destination)
  tone.start(start)
  tone.stop(end)
}
