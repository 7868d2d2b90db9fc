// Ready-made hulls to start from.
import ./hull { Hull }
import ./vector { Vector }

pub table Pattern | title: Str | habit: Str {
  skiff           | "Skiff"    | "A good all-rounder"
  dart            | "Dart"     | "Fast, and hard to turn"
  barge           | "Barge"    | "Heavy, so it coasts a long way"
  pip             | "Pip"      | "Fits small harbors, but stalls easily"
  fish            | "Fish"     | "Its wide tail steers sharply"
}

// The cut along the starboard side, from the bow to the stern.
fn Pattern.cut_line(self) -> List<(F64, F64)> {
  match self {
    :skiff => [(25.0, 0.0), (18.0, 7.0), (8.0, 12.0), (-4.0, 13.5), (-18.0, 13.0), (-18.0, 0.0)]
    :dart => [(32.0, 0.0), (8.0, 7.5), (-23.0, 10.2), (-23.0, 0.0)]
    :barge => [(32.0, 0.0), (24.0, 9.0), (11.0, 16.0), (-5.0, 18.5), (-25.0, 18.1), (-25.0, 0.0)]
    :pip => [(15.0, 0.0), (11.0, 6.0), (3.0, 10.0), (-12.0, 8.7), (-12.0, 0.0)]
    :fish => [
      (24.0, 0.0), (18.0, 9.0), (7.0, 14.0), (-3.0, 12.5), (-8.0, 9.0), (-17.0, 15.3), (-17.0, 0.0),
    ]
  }
}

pub fn Pattern.hull(self) -> Hull {
  points = @cut_line().map(((x, y)) => Vector(x, y))
  var paper = Hull.uncut()
  for i in 1..points.size { paper.cut(points[i - 1], points[i], is_folded: true) }
  paper
}
