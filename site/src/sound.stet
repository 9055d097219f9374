// The station's few sounds, each a short run of notes.
import browser
import ./rules/station { Event }
import ./saved

const seconds_per_note = 0.09

// A browser allows sound only after a click or a key press, so this is made for the first note.
var audio: AudioContext? = none

// The notes are frequencies in hertz.
fn tune_for(event: Event) -> List<F64> {
  match event {
    :bump(_, _, _, [_, ..]) => [523.0, 659.0, 784.0, 1047.0]
    :bump(_, _, :splits, _) => [523.0, 784.0]
    :bump(_, _, :joins, _) => [233.0, 220.0, 165.0]
    :bump(_, _, :unsure, _) => [262.0]
    :muffled_bump => [131.0]
    :arrival(_) => [659.0, 523.0, 392.0]
    :whistle(_) => [1568.0, 1661.0, 1568.0, 1661.0]
  }
}

pub fn announce(event: Event) { play(tune_for(event)) }

pub fn peek() { play([880.0]) }

fn play(tune: [F64]) {
  if saved.is_muted { return }
  if @audio is none and window.supports("AudioContext") { @audio = AudioContext() }
  context = @audio else return
  for i, frequency in tune {
    start = context.current_time + F64(i) * seconds_per_note
    tone = OscillatorNode(context, frequency: frequency, type: :triangle)
    volume = GainNode(context)
    volume.gain.set_value_at_time(0.08, start)
    volume.gain.exponential_ramp_to_value_at_time(0.001, start + 0.4)
    tone.connect(volume)
    volume.connect(context.destination)
    tone.start(start)
    tone.stop(start + 0.4)
  }
}
