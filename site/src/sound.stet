// The sounds of the work, all made from short decaying tones.
import browser
import storage
import ./rules/day { Event }

// Each setter has a note of one chord, so a busy crew plays a tune.
const notes = [523.25, 659.25, 783.99, 880.0]

live setting = storage.slot("sound", true)
pub live is_on = @setting.value

// A browser allows sound only after a click or a key press, so this is made for the first break.
var audio: AudioContext? = none

pub fn toggle() { @setting.set(not @is_on) }

pub fn play(event: Event) {
  if not @is_on or not window.supports("AudioContext") { return }
  if @audio is none and event is :cracked(_) { @audio = AudioContext() }
  match event {
    :cracked(shard) =>
      clatter(1100.0 + 36_000.0 / shard.reach, (shard.reach / 9.0).to_int_clamped(low: 2), 0.014)
    :tossed(_) => tone(260.0, 0.16, volume: 0.04, bend: 2.2)
    :set(setter, _) => {
      tone(150.0, 0.08, volume: 0.16, bend: 0.5)
      tone(notes[setter], 0.6)
    }
    :handed_back(_, _, _) => tone(233.0, 0.3, volume: 0.12, bend: 0.7)
    :hardened(setter) => for overtone in [0.25, 0.5, 0.75] {
      tone(notes[setter] * overtone, 1.6, volume: 0.05)
    }
    :cart_came => clatter(900.0, 8, 0.11)
    :sprinkled => {}
  }
}

// Crockery rings at pitches that have nothing to do with each other.
fn clatter(pitch: F64, knocks: Int, seconds_apart: F64) {
  for knock in 0..knocks {
    frequency = pitch * (1.0 + F64(Random.below(100)) / 80.0)
    tone(frequency, 0.09, volume: 0.04, delay: seconds_apart * F64(knock))
  }
}

fn tone(frequency: F64, seconds: F64, volume: F64 = 0.08, bend: F64 = 1.0, delay: F64 = 0.0) {
  context = @audio else return
  start = context.current_time + delay
  wave = OscillatorNode(context, type: :triangle)
  wave.frequency.set_value_at_time(frequency, start)
  wave.frequency.exponential_ramp_to_value_at_time(frequency * bend, start + seconds)
  loudness = GainNode(context)
  loudness.gain.set_value_at_time(volume, start)
  loudness.gain.exponential_ramp_to_value_at_time(0.001, start + seconds)
  wave.connect(loudness)
  loudness.connect(context.destination)
  wave.start(start)
  wave.stop(start + seconds)
}
