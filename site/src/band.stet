// The circus band, which plays a few notes on the browser's own synthesizer.
import browser
import storage

live setting = storage.slot("sound", true)
pub live is_on = @setting.value

// A browser allows sound only after a click or a key press, so this is made for the first note.
var audio: AudioContext? = none

pub fn toggle() { @setting.set(not @is_on) }

// A note that slides from one pitch to another. Its times are in seconds from now.
fn play(voice: OscillatorType, from: F64, to: F64, delay: F64, length: F64, loudness: F64) {
  if not @is_on { return }
  if @audio is none and window.supports("AudioContext") { @audio = AudioContext() }
  context = @audio else return
  (start, end) = (context.current_time + delay, context.current_time + delay + length)
  tone = OscillatorNode(context, type: voice)
  tone.frequency.set_value_at_time(from, start)
  tone.frequency.exponential_ramp_to_value_at_time(to, end)
  volume = GainNode(context)
  volume.gain.set_value_at_time(loudness, start)
  volume.gain.exponential_ramp_to_value_at_time(0.001, end)
  tone.connect(volume)
  volume.connect(context.destination)
  tone.start(start)
  tone.stop(end)
}

// A higher jump has a higher boing.
pub fn boing(millimeters: Int, delay: F64) {
  play(:sine, 150.0, 200.0 + 4.0 * F64(millimeters), delay, 0.3, 0.1)
}

pub fn pop(delay: F64) { play(:triangle, 900.0, 300.0, delay, 0.09, 0.14) }

pub fn drum_roll(seconds: F64) {
  for beat in 0..24 {
    share = F64(beat) / 24.0
    play(:square, 150.0, 70.0, share * seconds, 0.05, 0.012 + 0.04 * share)
  }
}

pub fn fanfare() {
  for pitch in [392.0, 523.25, 659.25] {
    play(:sawtooth, pitch, pitch, 0.0, 0.14, 0.03)
    play(:sawtooth, pitch, pitch, 0.16, 1.1, 0.04)
  }
}

pub fn sad_trombone() {
  for i, pitch in [233.0, 220.0, 208.0, 196.0] {
    play(:sawtooth, pitch, pitch * 0.96, F64(i) * 0.3, if i == 3 { 0.9 } else { 0.35 }, 0.05)
  }
}
