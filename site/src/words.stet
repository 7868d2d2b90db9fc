// How the page puts things in words.
import ./rules/boat { steps_per_second }
import ./rules/course { Stirring }
import ./rules/crew { Crew, Source }
import ./rules/hull { Bearing, astern }
import ./rules/layout { Piece }
import ./rules/link { BadLink }
import ./rules/names { BadName }
import ./rules/placing { Extra }
import ./rules/plan { Copying, Plan }
import ./rules/puzzle { Flaw }
import ./rules/shelf
import ./rules/story { Happening }
import ./rules/voyage { Voyage }

pub fn notch_letter(index: Int) -> Str { ["A", "B", "C"][index] }

pub fn notch_position(bearing: Bearing) -> Text {
  if bearing == astern { return "center" }
  degrees = F64((bearing - astern).abs()) / 2.0
  "{degrees}° {if bearing > astern { "left" } else { "right" }}"
}

expect [360, 371, 340].map(it => notch_position(it)) == ["center", "5.5° left", "10° right"]

pub fn forecast(trial: Voyage) -> Text {
  outcome: Text = match trial.ending().0 {
    :docked => "would dock"
    :no_soap => "has no soap to sail on"
    :stalled(source) => "would stall in {used_water(source, trial.boat.crew)}"
    :blocked => "would bump to a stop"
    :out_of_soap => "wouldn't dock"
  }

  "Alone in the tray, {trial.boat.crew.title} {outcome}."
}

pub fn copying(outcome: Copying, original: Crew, twin: Crew) -> Text {
  (from, to) = (original.title, twin.title)
  match outcome {
    :copied => "{to} is now a twin of {from}."
    :already_alike => "{to} is already a twin of {from}."
    :short(dabs) =>
      "Not copied: the dish is {dabs.with_noun("dab", "dabs")} short. Try less soap on {from}."
  }
}

pub fn time_of(step: F64) -> Text { "{(step / F64(steps_per_second)).to_fixed(1)} s" }

pub table headline_of(what: Happening) -> Str {
  :launched              => "Launched"
  :met(_)                => "Used water"
  :freed                 => "Drifted free"
  :stopped(:stalled(_))  => "Stalled"
  :stopped(:docked)      => "Docked!"
  :stopped(:no_soap)     => "Had no soap"
  :stopped(:blocked)     => "Bumped to a stop"
  :stopped(:out_of_soap) => "Out of soap"
}

pub fn account_of(what: Happening, name: Crew) -> Text {
  match what {
    :met(source) => "Met {used_water(source, name)}"
    :stopped(:stalled(source)) => "Stalled in {used_water(source, name)}"
    else => headline_of(what)
  }
}

fn used_water(source: Source, name: Crew) -> Text {
  match source {
    :spill => "the suds"
    :boat(other) if other == name => "its own wake"
    :boat(other) => "{other.title}'s wake"
  }
}

pub table verdict(docked: Int) -> Str {
  0    => "No boats home yet"
  1    => "One boat home"
  2    => "Two boats home"
  else => "The whole fleet is home!"
}

// Suggests what to try next, for a boat that didn't dock.
pub fn advice(sailed: Voyage, stirring: Stirring, docks_alone: Bool) -> Text {
  (vessel, ending) = (sailed.boat, sailed.ending().0)
  name = vessel.crew.title
  (center, radius) = (vessel.harbor.center.vector(), vessel.harbor.radius_mm())
  if stirring == :dishwater {
    return "Water that's soapy all over gives no push. Try fresh water."
  }

  if ending == :no_soap { return "{name} can't sail without a dab of soap." }
  if docks_alone {
    return "{name} docks when it's alone. Try another launch order, or a faster hull."
  }

  if vessel.body.span() > 2.0 * radius {
    return "{name} is too big for its harbor. Cut it smaller."
  }

  if sailed.track.any(pose => pose.position.distance_to(center) < radius) {
    return "So close! All of {name} has to be inside. Aim for the middle, or trim the hull."
  }

  if ending == :out_of_soap {
    return "Give {name} more soap, or move its notch to steer it home."
  }

  if stirring == :cloudy {
    return "Cloudy water gives only a weak push. Try fresh water."
  }

  "Move {name}'s notch to steer it into clear water."
}

pub fn bad_name(fault: BadName) -> Text {
  match fault {
    :wrong_length => "A name needs 1 to {names.longest_name} characters."
    :oversized_character => "A character in a name can have at most {names.most_code_points} parts, such as a letter and its accents."
  }
}

pub const shelf_is_full =
  "You have {shelf.most_trays} trays already. Delete one to make room for another."

pub fn piece_name(piece: Piece) -> Text {
  match piece {
    :berth(boat) => "{boat.title}'s berth"
    :harbor(boat) => "{boat.title}'s harbor"
    :duck(i) => "Duck {i + 1}"
    :spill(i) => "Spill {i + 1}"
  }
}

pub fn refusal(flaw: Flaw) -> Text {
  match flaw {
    :bad_allowance =>
      "The allowance has to be {puzzle.least_allowance} to {puzzle.most_allowance} dabs."
    :too_many_ducks => "A tray takes up to {puzzle.most_ducks} ducks."
    :too_many_spills => "A tray takes up to {puzzle.most_spills} spills."
    :bad_radius(piece) =>
      "{piece_name(piece)} needs a radius of {puzzle.least_radius} to {puzzle.most_radius} mm."
    :over_the_side(piece) => "{piece_name(piece)} has to be all inside the tray."
    :duck_in_harbor(i, boat) => "{piece_name(:duck(i))} can't overlap {boat.title}'s harbor."
    :near_the_side(boat) =>
      "{boat.title}'s berth has to be at least {puzzle.berth_to_side} mm from each side."
    :too_close(boat, :berth(other)) =>
      "{boat.title}'s berth has to be at least {puzzle.berth_to_berth} mm from {other.title}'s."
    :too_close(boat, piece) => "{boat.title}'s berth has to be at least {puzzle.berth_to_rim} mm outside {piece_name(piece)}."
  }
}

pub fn no_room_for(kind: Extra) -> Text { "There's no room for another {kind.name}." }

// Says which notches a lower allowance took dabs from, in the order that it took them.
pub fn dabs_taken(before: Plan, after: Plan) -> Text? {
  var losses = List<Text>()
  for boat in reverse before.launch_order {
    for i, notch in reverse before.design(boat).notches {
      lost = notch.dabs - after.design(boat).notches[i].dabs
      if lost > 0 {
        losses.push("{lost.with_noun("dab", "dabs")} from {boat.title}'s notch {notch_letter(i)}")
      }
    }
  }

  last = try losses.pop()
  if losses.is_empty() { "Took {last}." } else { "Took {losses.join(", ")} and {last}." }
}

pub fn who_docks(docked: [Crew]) -> Text {
  match docked {
    [] => "Nobody docks"
    [only] => "Only {only.title} docks"
    [first, second] => "{first.title} and {second.title} dock"
    else => "All three dock!"
  }
}

pub fn bad_link(fault: BadLink) -> Text {
  match fault {
    :unreadable => "That link can't be read. It may have been cut short, so ask for it again."
    :bad_name(why) => "That link's tray breaks a rule. {bad_name(why)}"
    :illegal(flaw) => "That link's tray breaks a rule. {refusal(flaw)}"
  }
}
