import math { pi }

test "an uncut sheet weighs what a disc does" {
  disc = Body(Hull.uncut())
  (area, rim) = (pi * 32.0 * 32.0, pi * 64.0)
  expect disc.balance_point.length() < 1e-9
  expect (disc.area / area).is_near(1.0, 0.01)
  expect (disc.mass / (area + rim)).is_near(1.0, 0.01)
  expect (disc.inertia / ((area / 2.0 + rim) * 32.0 * 32.0)).is_near(1.0, 0.01)
}

test "cutting off the stern moves the balance forward" {
  var paper = Hull.uncut()
  paper.cut(Vector(-8.0, 40.0), Vector(-8.0, 0.0), is_folded: true)

  // The part of a disc beyond a chord balances at 2 (r² - d²)^1.5 / (3 × area), which is 9.4 here.
  expect Body(paper).balance_point.distance_to(Vector(9.4, 0.0)) < 0.2
}

test "drag never speeds a boat up" (paper: Hull, x: i8, y: i8, spin: i8) {
  velocity = Motion { linear: Vector(F64(x), F64(y)), angular: F64(spin) / 20.0 }
  drag = Body(paper).drag(velocity)
  expect drag.linear.dot(velocity.linear) + drag.angular * velocity.angular <= 0.0
}
