import ./layout { Berth, Circle, Layout }

// The allowance is how many dabs the whole fleet has to share.
pub table Level | title: Str      | allowance: Int {
  lanes         | "Three Lanes"   | 8
  fan           | "Fan Out"       | 8
  crossroads    | "Crossroads"    | 7
  squeeze       | "Tight Squeeze" | 7
  ducks         | "Duck Pond"     | 9
  suds          | "Spilled Suds"  | 9
  regatta       | "Grand Regatta" | 10
  sink          | "Kitchen Sink"  | 30
}

pub fn Level.next(self) -> Level? { Level.all.get(Int(self) + 1) }

pub table briefing(level: Level) -> Str {
  :lanes      => "Pick each boat, and add dabs of soap until its dotted line reaches its harbor. Then launch!"
  :fan        => "Slide a notch along the stern to steer. Soap on the left turns a boat to the right."
  :crossroads => "A boat can coast over a fresh wake, but it stalls in an old, wide one. Who should go first?"
  :squeeze    => "A boat docks only when all of it is inside. Get the scissors out!"
  :ducks      => "The ducks won't budge, so curve round them."
  :suds       => "Someone has dripped soap in the tray. Find the clean water."
  :regatta    => "Ducks, suds, a tiny harbor and crossing wakes. Good luck, skipper!"
  :sink       => "Heaps of soap! What if you stir some in first?"
}

pub fn Level.layout(self) -> Layout {
  match self {
    :lanes => Layout {
      berths: [Berth(55, 60, 0), Berth(55, 180, 0), Berth(55, 300, 0)],
      harbors: [Circle(250, 60, 48), Circle(470, 180, 56), Circle(370, 300, 52)],
    }
    :fan => Layout {
      berths: [Berth(190, 55, 150), Berth(300, 55, 10), Berth(205, 225, 45)],
      harbors: [Circle(72, 245, 52), Circle(478, 160, 50), Circle(440, 295, 50)],
    }
    :crossroads => Layout {
      berths: [Berth(190, 45, 90), Berth(335, 315, 270), Berth(50, 180, 0)],
      harbors: [Circle(195, 298, 52), Circle(340, 62, 52), Circle(475, 180, 55)],
    }
    :squeeze => Layout {
      berths: [Berth(55, 55, 0), Berth(485, 180, 180), Berth(260, 310, 0)],
      harbors: [Circle(400, 70, 34), Circle(220, 185, 24), Circle(450, 300, 14)],
    }
    :ducks => Layout {
      berths: [Berth(50, 115, 325), Berth(490, 240, 145), Berth(495, 130, 160)],
      harbors: [Circle(370, 95, 45), Circle(170, 270, 45), Circle(70, 200, 45)],
      ducks: [Circle(205, 110, 26), Circle(335, 255, 26), Circle(480, 50, 20)],
    }
    :suds => Layout {
      berths: [Berth(50, 110, 335), Berth(50, 215, 0), Berth(490, 305, 180)],
      harbors: [Circle(400, 80, 45), Circle(470, 190, 48), Circle(110, 305, 45)],
      spills: [Circle(220, 120, 40), Circle(330, 250, 35)],
    }
    :regatta => Layout {
      berths: [Berth(365, 45, 110), Berth(495, 185, 180), Berth(50, 85, 330)],
      harbors: [Circle(345, 302, 48), Circle(65, 215, 48), Circle(255, 72, 23)],
      ducks: [Circle(155, 92, 22), Circle(470, 305, 26)],
      spills: [Circle(190, 315, 40)],
    }
    :sink => Layout {
      berths: [Berth(55, 60, 0), Berth(55, 180, 0), Berth(55, 300, 0)],
      harbors: [Circle(470, 60, 52), Circle(470, 180, 52), Circle(470, 300, 52)],
    }
  }
}
