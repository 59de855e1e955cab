// A few small noises, made on the spot.
import browser
import storage
import ./trouble { Trouble }

live muted = storage.slot("muted", false)
pub live is_muted = @muted.value

pub fn toggle() { @muted.set(not @is_muted) }

// A browser allows sound only after a click or a key press, so this is made for the first note.
var audio: AudioContext? = none

// Each seat sounds a step higher than the last.
pub fn knock(seat: Int) {
  pitch = 330.0 + 45.0 * F64(seat)
  note([pitch, pitch * 0.7], 0.09)
}

pub fn refusal() { note([150.0, 110.0], 0.18) }

pub fn oars() {
  for stroke in 0..2 { note([140.0, 420.0], 0.16, delay: 0.1 + 0.55 * F64(stroke)) }
}

pub fn fanfare() {
  for i, pitch in [392.0, 523.3, 659.3, 784.0, 1046.5] { note([pitch], 0.5, delay: 0.11 * F64(i)) }
}

pub fn outcry(trouble: Trouble) { note(cry(trouble), 1.4, is_harsh: is_harsh(trouble)) }

// The pitches that a trouble's voice slides through.
table cry(trouble: Trouble) -> List<F64> {
  :wolf                    => [260.0, 520.0, 540.0, 510.0, 380.0]
  :ghost                   => [330.0, 440.0, 310.0, 415.0, 260.0]
  :goat                    => [380.0, 330.0, 380.0, 330.0, 380.0, 330.0, 380.0, 330.0, 380.0, 300.0]
  :bees or :eel            => [190.0, 230.0, 180.0, 240.0, 200.0, 250.0]
  :bear or :storm or :fire => [70.0, 105.0, 60.0, 90.0, 45.0]
  :crow                    => [620.0, 380.0, 620.0, 380.0, 620.0, 360.0]
  :rat or :ice             => [1500.0, 2100.0, 1400.0, 2200.0, 1600.0, 2300.0]
  :fog                     => [110.0, 110.0, 110.0, 82.0, 82.0]
}

fn is_harsh(trouble: Trouble) -> Bool { trouble is not (:wolf | :ghost | :rat | :ice) }

fn note(pitches: [F64], seconds: F64, delay: F64 = 0.0, is_harsh: Bool = false) {
  if @is_muted { return }
  if @audio is none and window.supports("AudioContext") { @audio = AudioContext() }
  context = @audio else return
  start = context.current_time + delay

  tone = OscillatorNode(context, type: if is_harsh { :sawtooth } else { :triangle })
  tone.frequency.set_value_at_time(pitches[0], start)
  for i in 1..pitches.size {
    tone.frequency.linear_ramp_to_value_at_time(
      pitches[i],
      start + seconds * F64(i) / F64(pitches.size),
    )
  }

  volume = GainNode(context, gain: 0.0)
  volume.gain.set_value_at_time(0.0, start)
  volume.gain.linear_ramp_to_value_at_time(if is_harsh { 0.05 } else { 0.12 }, start + 0.01)
  volume.gain.linear_ramp_to_value_at_time(0.0, start + seconds)

  tone.connect(volume)
  volume.connect(context.destination)
  tone.start(start)
  tone.stop(start + seconds)
}
