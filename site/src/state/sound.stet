// A few notes for the moments of a race.
import browser
import storage
import ../rules/story { Happening }

live setting = storage.slot("sound", true)
pub live is_on = @setting.value

// A browser allows sound only after a click or a key press, so this is made at the first launch.
var audio: AudioContext? = none

pub fn toggle() { @setting.set(not @is_on) }

pub fn warm_up() {
  if @audio is none and window.supports("AudioContext") { @audio = AudioContext() }
}

table tune(what: Happening) -> List<F64> {
  :launched or :freed           => [392, 523]
  :stopped(:docked)             => [523, 659, 784, 1047]
  :stopped(:stalled(_)) or :stopped(:blocked) or :stopped(:out_of_soap) => [262, 196]
  :met(_) or :stopped(:no_soap) => []
}

pub fn announce(what: Happening) {
  if not @is_on { return }
  context = @audio else return
  for i, frequency in tune(what) {
    play_note(context, frequency, context.current_time + F64(i) * 0.09)
  }
}

fn play_note(context: AudioContext, frequency: F64, start: F64) {
  (tone, volume) =
    (OscillatorNode(context, frequency: frequency, type: :triangle), GainNode(context))
  end = start + 0.4
  volume.gain.set_value_at_time(0.12, start)
  volume.gain.exponential_ramp_to_value_at_time(0.001, end)
  tone.connect(volume)
  volume.connect(context.destination)
  tone.start(start)
  tone.stop(end)
}
