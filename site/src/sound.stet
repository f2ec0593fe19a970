// The noises of the table, which are synthesized as they're needed.
import browser
import storage
import ./picture/motion { planted_at, wound_at }
import ./rules/meal { Outcome, pulls_per_twirl }

live saved = storage.slot("sound", true)
pub live is_on = @saved.value

// A browser allows sound only after a click or a key press, so this is made for the first note.
var audio: AudioContext? = none

pub fn toggle() { @saved.set(not @is_on) }

// The fork clinks on the plate, and each pull slurps a little higher than the last.
pub fn play_twirl() {
  play(2100.0, start: planted_at, seconds: 0.08)
  beat = (wound_at - planted_at) / F64(pulls_per_twirl + 1)
  for pull in 1..=pulls_per_twirl {
    play(
      150.0 + 45.0 * F64(pull),
      start: planted_at + beat * (F64(pull) - 0.4),
      seconds: beat,
      bend: 2.4,
    )
  }
}

pub fn play_outcome(outcome: Outcome) {
  match outcome {
    :mouthful(_) => for index, pitch in [523.25, 659.25, 783.99, 1046.5] {
      play(pitch, start: 0.15 + 0.12 * F64(index), seconds: 0.7)
    }
    :spoiled(_) => play(220.0, start: 0.0, seconds: 0.6, bend: 0.5)
    :scattered => return
  }
}

// The note slides to `bend` times its pitch as it fades.
fn play(pitch: F64, start: F64, seconds: F64, bend: F64 = 1.0) {
  if not @is_on { return }
  if @audio is none and window.supports("AudioContext") { @audio = AudioContext() }
  context = @audio else return
  begin = context.current_time + start
  end = begin + seconds

  tone = OscillatorNode(context, type: :triangle)
  tone.frequency.set_value_at_time(pitch, begin)
  tone.frequency.exponential_ramp_to_value_at_time(pitch * bend, end)
  volume = GainNode(context)
  volume.gain.set_value_at_time(0.001, begin)
  volume.gain.exponential_ramp_to_value_at_time(0.12, begin + 0.02)
  volume.gain.exponential_ramp_to_value_at_time(0.001, end)
  tone.connect(volume)
  volume.connect(context.destination)
  tone.start(begin)
  tone.stop(end)
}
