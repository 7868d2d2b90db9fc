// Ready-made hulls to start from.
import ./hull { Hull }
import ./vector { Vector }

pub table Pattern | title: Str | habit: Str {
  skiff           | "Skiff"    | "A good all-rounder"
  dart            | "Dart"     | "Fast, but hard to turn"
  barge           | "Barge"    | "Slow to start, and slow to stop"
  pip             | "Pip"      | "Fits small harbors, but stalls easily"
  fish            | "Fish"     | "Its forked tail steers sharply"
}

// The cut along the starboard side, from the bow to the stern.
table cut_line(pattern: Pattern) -> List<(F64, F64)> {
  :skiff => [(26, 0), (19, 7), (9, 12.5), (-4, 15), (-16.5, 14.9), (-16.5, 0)]
  :dart  => [(32, 0), (12, 7), (-6, 11.5), (-17, 12.4), (-17, 0)]
  :barge => [(32, 0), (26, 9), (14, 17), (-3, 21), (-23, 20.8), (-23, 0)]
  :pip   => [(15, 0), (11, 6), (3, 10.5), (-4, 11.5), (-12, 10.9), (-12, 0)]
  :fish  => [(26, 0), (21, 8), (11, 13), (0, 12), (-8, 8.9), (-22, 19.9), (-18, 8), (-17, 0)]
}

pub fn Pattern.hull(self) -> Hull {
  points = cut_line(self).map(((x, y)) => Vector(x, y))
  var paper = Hull.uncut()
  for i in 1..points.size { paper.cut(points[i - 1], points[i], is_folded: true) }
  paper
}
