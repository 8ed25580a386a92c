// The sound effects, each of which is a few sliding tones.
import browser
import storage

live muting = storage.slot("muted", false, shows_notice: false)
pub live is_muted = @muting.value
pub live has_save_failed = @muting.has_failed

// A browser allows sound only after a click or a key press, so this is made for the first tone.
var audio: AudioContext? = none

pub fn toggle() { @muting.set(not @is_muted) }

// A tone slides between two pitches, in hertz. Its times are in seconds.
data Tone { from: F64, to: F64, length: F64, delay: F64 = 0.0, is_rough: Bool = false }

fn play(tone: Tone) {
  if @is_muted { return }
  if @audio is none and window.supports("AudioContext") { @audio = AudioContext() }
  context = @audio else return
  start = context.current_time + tone.delay
  end = start + tone.length

  voice = OscillatorNode(context, type: if tone.is_rough { :sawtooth } else { :triangle })
  voice.frequency.set_value_at_time(tone.from, start)
  voice.frequency.exponential_ramp_to_value_at_time(tone.to, end)
  volume = GainNode(context)
  volume.gain.set_value_at_time(if tone.is_rough { 0.06 } else { 0.16 }, start)
  volume.gain.exponential_ramp_to_value_at_time(0.003, end)

  voice.connect(volume)
  volume.connect(context.destination)
  voice.start(start)
  voice.stop(end)
}

pub fn clank() { play(Tone { from: 900.0, to: 500.0, length: 0.07 }) }

pub fn rev() {
  // Two tones that are a little out of tune throb like a diesel.
  for pitch in [48.0, 55.0] {
    play(Tone { from: pitch, to: 2.2 * pitch, length: 1.1, is_rough: true })
  }
}

// Each machine that comes free pops higher than the last.
pub fn pop(turn: Int) {
  pitch = 200.0 + 40.0 * F64(turn)
  play(Tone { from: pitch, to: 2.0 * pitch, length: 0.16 })
}

pub fn glop() {
  for n in [0.0, 1.0, 2.0] {
    play(Tone { from: 220.0 - 45.0 * n, to: 55.0, length: 0.2, delay: 0.16 * n })
  }
}

pub fn fanfare() {
  for n, pitch in [392.0, 523.3, 659.3, 784.0] {
    play(Tone { from: pitch, to: pitch, length: 0.45, delay: 0.1 * F64(n) })
  }
}
