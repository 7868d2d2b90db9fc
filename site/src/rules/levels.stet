import ./body { Pose }
import ./course { Course, Disc, Leg }
import ./harbor { Harbor }
import ./vector { Vector }
import ./water { saturation }

// The allowance is how many dabs the whole fleet has to share.
pub table Level | title: Str      | allowance: Int {
  lanes         | "Three Lanes"   | 8
  fan           | "Fan Out"       | 8
  crossroads    | "Crossroads"    | 7
  squeeze       | "Tight Squeeze" | 7
  ducks         | "Duck Pond"     | 9
  suds          | "Spilled Suds"  | 9
  regatta       | "Grand Regatta" | 10
  sink          | "Kitchen Sink"  | 30
}

pub fn Level.next(self) -> Level? { Level.all.get(Int(self) + 1) }

pub table briefing(level: Level) -> Str {
  :lanes      => "Pick each boat, and add dabs of soap until its dotted line reaches its harbor. Then launch!"
  :fan        => "Slide a notch along the stern to steer. Soap on the left turns a boat to the right."
  :crossroads => "A boat can coast over a fresh wake, but it stalls in an old, wide one. Who should go first?"
  :squeeze    => "A boat docks only when all of it is inside. Get the scissors out!"
  :ducks      => "The ducks won't budge, so curve round them."
  :suds       => "Someone has dripped soap in the tray. Find the clean water."
  :regatta    => "Ducks, suds, a tiny harbor and crossing wakes. Good luck, skipper!"
  :sink       => "Heaps of soap! What if you stir some in first?"
}

// How much soap the players have stirred into the Kitchen Sink.
pub table Stirring | title: Str    | soap: i32 {
  fresh            | "Fresh water" | 0
  cloudy           | "Cloudy"      | saturation / 2
  dishwater        | "Dishwater"   | saturation
}

pub fn Level.tray(self, stirring: Stirring) -> Course {
  Course { ..@course(), stirred_soap: stirring.soap }
}

// Distances are in millimeters, and a heading is in degrees clockwise from east.
fn leg(x: F64, y: F64, heading: F64, home: Harbor) -> Leg {
  Leg { berth: Pose { position: Vector(x, y), heading: heading.to_radians() }, harbor: home }
}

pub fn Level.course(self) -> Course {
  match self {
    :lanes => Course {
      legs: [
        leg(55, 60, 0, Harbor(250, 60, 48)),
        leg(55, 180, 0, Harbor(470, 180, 56)),
        leg(55, 300, 0, Harbor(370, 300, 52)),
      ],
    }
    :fan => Course {
      legs: [
        leg(190, 55, 150, Harbor(72, 245, 52)),
        leg(300, 55, 10, Harbor(478, 160, 50)),
        leg(205, 225, 45, Harbor(440, 295, 50)),
      ],
    }
    :crossroads => Course {
      legs: [
        leg(190, 45, 90, Harbor(195, 298, 52)),
        leg(335, 315, -90, Harbor(340, 62, 52)),
        leg(50, 180, 0, Harbor(475, 180, 55)),
      ],
    }
    :squeeze => Course {
      legs: [
        leg(55, 55, 0, Harbor(400, 70, 34)),
        leg(485, 180, 180, Harbor(220, 185, 24)),
        leg(260, 310, 0, Harbor(450, 300, 14)),
      ],
    }
    :ducks => Course {
      legs: [
        leg(50, 115, -35, Harbor(370, 95, 45)),
        leg(490, 240, 145, Harbor(170, 270, 45)),
        leg(495, 130, 160, Harbor(70, 200, 45)),
      ],
      ducks: [Disc(205, 110, 26), Disc(335, 255, 26), Disc(480, 50, 20)],
    }
    :suds => Course {
      legs: [
        leg(50, 110, -25, Harbor(400, 80, 45)),
        leg(50, 215, 0, Harbor(470, 190, 48)),
        leg(490, 305, 180, Harbor(110, 305, 45)),
      ],
      spills: [Disc(220, 120, 40), Disc(330, 250, 35)],
    }
    :regatta => Course {
      legs: [
        leg(365, 45, 110, Harbor(345, 302, 48)),
        leg(495, 185, 180, Harbor(65, 215, 48)),
        leg(50, 85, -30, Harbor(255, 72, 23)),
      ],
      ducks: [Disc(155, 92, 22), Disc(470, 305, 26)],
      spills: [Disc(190, 315, 40)],
    }
    :sink => Course {
      legs: [
        leg(55, 60, 0, Harbor(470, 60, 52)),
        leg(55, 180, 0, Harbor(470, 180, 52)),
        leg(55, 300, 0, Harbor(470, 300, 52)),
      ],
    }
  }
}
