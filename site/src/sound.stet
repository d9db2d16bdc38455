// All the sounds are made of short, sliding tones.
import browser
import storage
import ./play/cues { Cue }

live muted = storage.slot("muted", false, shows_notice: false)
pub live is_on = not @muted.value
pub live has_failed_to_save = @muted.has_failed

// A browser allows sound only after a click or a key, so this is made for the first note.
var audio: AudioContext? = none

pub fn toggle() { @muted.set(@is_on) }

pub fn play(cue: Cue) {
  if not @is_on { return }
  match cue {
    :rustle => tune([620.0, 740.0, 880.0], 0.03, volume: 0.06)
    :refused => tone(:triangle, 200, 150, 0.15)
    :twang(pull) => tone(:triangle, 90, 200.0 + 5.0 * F64(pull), 0.4, volume: 0.3)
    :bump(member) => tone(:sine, 130.0 + 320.0 / F64(member.age), 70, 0.14, volume: 0.3)
    :clatter(_) => clatter()
    :promoted(member) => tune([523.0, 659.0, 784.0, 1047.0][..member.seat.shelf + 1], 0.07)
    :star(_) => tune([1319.0, 1976.0], 0.08)
    :outranked => tune([392.0, 277.0], 0.16)
    :footstep(nearness) => footstep(0.3 + 0.7 * nearness)
    :door => tone(:sawtooth, 70, 240, 1.2, volume: 0.07)
    :binned => tune([233.0, 220.0, 208.0, 147.0], 0.15)
    :crowned => tune([523.0, 523.0, 523.0, 784.0, 659.0, 1047.0], 0.11)
    :delivered => tone(:sine, 220, 880, 0.3)
  }
}

// A thud, and then the jars clinking.
fn footstep(loudness: F64) {
  tone(:triangle, 130, 40, 0.25, volume: 0.6 * loudness)
  tune([2350.0, 3100.0, 2640.0, 2900.0], 0.05, volume: 0.03 * loudness)
}

// Glass taps on the rack as a jar rocks, quicker and fainter each time.
fn clatter() {
  for i, delay in [0.0, 0.14, 0.26, 0.36, 0.44, 0.5] {
    (pitch, volume) = (if i % 2 == 0 { 1480.0 } else { 1170.0 }, 0.12 / F64(i + 1))
    tone(:square, pitch, 0.9 * pitch, 0.09, volume: volume, delay: delay)
    tone(:sine, 2.7 * pitch, 2.7 * pitch, 0.2, volume: volume, delay: delay)
  }
}

fn tune(pitches: [F64], beat: F64, volume: F64 = 0.14) {
  for i, pitch in pitches {
    tone(:triangle, pitch, pitch, 3.0 * beat, volume: volume, delay: F64(i) * beat)
  }
}

fn tone(
  wave: OscillatorType,
  from: F64,
  to: F64,
  seconds: F64,
  volume: F64 = 0.18,
  delay: F64 = 0.0,
) {
  if @audio is none and window.supports("AudioContext") { @audio = AudioContext() }
  context = @audio else return
  start = context.current_time + delay
  (oscillator, fader) = (OscillatorNode(context, type: wave), GainNode(context))
  oscillator.frequency.set_value_at_time(from, start)
  oscillator.frequency.exponential_ramp_to_value_at_time(to, start + seconds)
  fader.gain.set_value_at_time(volume, start)
  fader.gain.exponential_ramp_to_value_at_time(0.001, start + seconds)
  oscillator.connect(fader)
  fader.connect(context.destination)
  oscillator.start(start)
  oscillator.stop(start + seconds)
}
