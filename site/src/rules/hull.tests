import ./patterns { Pattern }

test "a straight stroke leaves a straight edge, and the rest as it was" {
  var paper = Hull.uncut()
  paper.cut(Vector(20.0, 10.0), Vector(-20.0, 10.0), is_folded: false)

  // The stroke runs from 26.6 degrees to 153.4, which covers spokes 5 to 25.
  for spoke, corner in paper.outline() {
    if 5 <= spoke <= 25 {
      expect corner.y.is_near(10.0, 0.05)
    } else {
      expect paper.reaches[spoke] == 320
    }
  }
}

test "folded paper stays the same on both sides" (strokes: List<(i8, i8, i8, i8)>) {
  var paper = Hull.uncut()
  for (a, b, c, d) in strokes {
    paper.cut(Vector(F64(a), F64(b)), Vector(F64(c), F64(d)), is_folded: true)
  }

  for spoke in 1..30 { expect paper.reaches[spoke] == paper.reaches[60 - spoke] }
}

test "a cut stays on the sheet, and leaves some paper in the middle" {
  var paper = Pattern.skiff.hull()
  paper.cut(Vector(90.0, -5.0), Vector(90.0, 5.0), is_folded: false)
  paper.cut(Vector(-1.0, -5.0), Vector(-1.0, 5.0), is_folded: false)
  expect (paper.reaches[0], paper.reaches[30]) == (320, 70)
}

test "scissors that don't move cut nothing" {
  var paper = Hull.uncut()
  paper.cut(Vector(10.0, 0.0), Vector(10.0, 0.0), is_folded: true)
  expect paper == Hull.uncut()
}

test "the edge is found between the corners too" {
  edge = Pattern.skiff.hull().edge_at(astern - 30)
  expect edge.distance_to(Vector(-16.5, 4.42)) < 0.1
  expect Pattern.skiff.hull().outward_at(astern - 30).distance_to(Vector(-1.0, 0.0)) < 0.02
  expect bearing_of(edge) == astern - 30
}

test "every pattern is cut all the way round" {
  expect each(Pattern.all).hull().reaches[1..].all(reach => reach < 320)
}

expect turn_between(710, 10) == 20 and turn_between(10, 710) == -20
expect Hull.uncut().scaled(-6).reaches.all(reach => reach == 162)
expect Hull.uncut().scaled(4) == Hull.uncut()

test "every reach at every size is the nearest to a factor of 1.12 a step that the sheet allows" {
  for reach in 70..=320 {
    for size in -14..=14 {
      exact = (F64(reach) * 1.12.pow(F64(size))).clamp(70.0, 320.0)
      expect F64(scaled_reach(reach, size)).is_near(exact, 0.500001)
    }
  }
}
