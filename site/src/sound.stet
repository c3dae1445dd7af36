// A music box that plays a note for each orbit, and a clatter for each knock.
import browser

import ./hoop { Kind }

// C, A minor, F and G, in semitones above middle C. The widest hoop has the lowest note.
const chords: List<List<Int>> = [
  [0, 4, 7, 12, 16],
  [-3, 4, 9, 12, 16],
  [-7, 5, 9, 12, 17],
  [-5, 2, 7, 11, 14],
]

pub var is_on = false

// A browser allows sound only after a click, so this is made when sound is first turned on.
var audio: AudioContext? = none

pub fn toggle() {
  if @audio is none and window.supports("AudioContext") { @audio = AudioContext() }
  @is_on = not @is_on and @audio is not none
}

// The chord changes every four beats.
pub fn chime(kind: Kind, beat: Int) {
  semitones = chords[beat / 4 % chords.size][Int(kind)]
  frequency = 261.63 * (F64(semitones) / 12.0).exp2()
  play(frequency, 0.07, 1.1)
  play(frequency * 4.0, 0.008, 0.3)
}

// A hoop's knock has partials that aren't in tune, and no two knocks are alike.
pub fn clatter(speed: F64) {
  frequency = 380.0 + F64(Random.below(300))
  for partial in [1.0, 2.7, 5.2] {
    play(frequency * partial, min(0.1 * speed, 0.2) / partial, 0.07)
  }
}

fn play(frequency: F64, loudness: F64, seconds: F64) {
  if not @is_on { return }
  context = @audio else return
  now = context.current_time
  tone = OscillatorNode(context, frequency: frequency, type: :sine)
  volume = GainNode(context, gain: 0)
  volume.gain.set_value_at_time(0, now)
  volume.gain.linear_ramp_to_value_at_time(loudness, now + 0.003)
  volume.gain.exponential_ramp_to_value_at_time(0.0001, now + seconds)
  tone.connect(volume)
  volume.connect(context.destination)
  tone.start(now)
  tone.stop(now + seconds)
}
