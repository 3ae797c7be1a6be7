// The town band, which is silent until the player asks for it.
import browser

// A pitch is a MIDI number, so 60 is middle C, and each step is a semitone.
type Chord = List<Int>

pub type Tune = march | fanfare | groan

table chords(tune: Tune) -> List<Chord> {
  :march   => [[48, 67], [60, 64], [43, 72], [60, 64], [50, 71], [59, 69], [43, 67], [59, 65], [48, 64]]
  :fanfare => [[67], [72], [72, 76, 79]]
  :groan   => [[55], [54], [53]]
}

const beat_seconds = 0.22

pub var is_playing = false

// A browser allows sound only after a click or a key press, so this is made for the first tune.
var audio: AudioContext? = none

pub fn toggle() {
  @is_playing = not @is_playing
  play(:fanfare)
}

pub fn play(tune: Tune) {
  if not @is_playing { return }
  if @audio is none and window.supports("AudioContext") { @audio = AudioContext() }
  context = @audio else return
  for beat, chord in chords(tune) {
    for pitch in chord {
      toot(context, pitch, context.current_time + F64(beat) * beat_seconds)
    }
  }
}

fn toot(context: AudioContext, pitch: Int, start: F64) {
  frequency = 440.0 * (F64(pitch - 69) / 12.0).exp2()
  horn = OscillatorNode(context, frequency: frequency, type: :sawtooth)
  mute = BiquadFilterNode(context, frequency: frequency * 3.0)
  volume = GainNode(context)
  volume.gain.set_value_at_time(0.001, start)
  volume.gain.exponential_ramp_to_value_at_time(0.12, start + 0.03)
  volume.gain.exponential_ramp_to_value_at_time(0.001, start + 0.4)
  horn.connect(mute)
  mute.connect(volume)
  volume.connect(context.destination)
  horn.start(start)
  horn.stop(start + 0.4)
}
