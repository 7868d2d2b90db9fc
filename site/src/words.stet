// How the page puts things in words.
import ./rules/hull { Bearing, astern }
import ./rules/voyage { Voyage }

pub fn notch_letter(index: Int) -> Str { ["A", "B", "C"][index] }

pub fn notch_position(bearing: Bearing) -> Text {
  if bearing == astern { return "center" }
  degrees = F64((bearing - astern).abs()) / 2.0
  "{degrees}° {if bearing > astern { "left" } else { "right" }}"
}

expect [360, 371, 340].map(it => notch_position(it)) == ["center", "5.5° left", "10° right"]

pub fn forecast(trial: Voyage) -> Text {
  outcome = match trial.ending().0 {
    :docked => "would dock"
    :no_soap => "has no soap to sail on"
    :stalled(_) => "would stall in soapy water"
    :blocked => "would bump to a stop"
    :out_of_soap => "wouldn't dock"
  }

  "Alone in the tray, {trial.boat.crew.title} {outcome}."
}
