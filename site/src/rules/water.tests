fn at(x: F64, y: F64) -> Spot { Spot.nearest(Vector(x, y)) }

expect tension_of(0) == 72_000
expect tension_of(5_000) == 40_500
expect tension_of(each(10_000, 999_999)) == 30_000

test "soap spreads alike in every direction, and weakens the water that it reaches" {
  var water = Water.even(0)
  water.pour(:boat(:iris), Vector(270.0, 180.0), 10.0, 100_000.0)
  expect water.tension_at(at(300.0, 180.0)) == clean_tension

  for _ in 0..30 { water.spread() }
  east = water.tension_at(at(300.0, 180.0))
  expect water.tension_at(at(270.0, 180.0)) < east < clean_tension
  expect water.tension_at(at(240.0, 180.0)) == east
  expect (water.tension_at(at(270.0, each(150.0, 210.0))) - east).abs() < 50
  expect water.tension_at(at(20.0, 20.0)) == clean_tension
}

test "everyone's soap adds up, and can still be told apart" {
  var water = Water.even(2_000)
  water.pour(:boat(:sunny), Vector(102.5, 52.5), 10.0, 3_000.0)
  expect water.tension_at(at(102.5, 52.5)) == 40_500
  expect sources.map(source => water.soap_from(source, at(102.5, 52.5))) == [0, 3_000, 0, 2_000]
}

test "the tension between two cells is a blend of theirs" {
  var water = Water.even(0)
  water.pour(:spill, Vector(102.5, 52.5), 1.0, 10_000.0)
  expect water.tension_at(at(103.75, 52.5)) == 40_500
  expect water.tension_at(at(102.5, 55.0)) == 51_000
}

test "soap can be poured and felt at the tray's corners, and beyond them" {
  var water = Water.even(0)
  (x, y) = (each(-1.0, 541.0), each(-1.0, 361.0))
  water.pour(:spill, Vector(x, y), 20.0, 90_000.0)
  expect water.tension_at(at(x, y)) == soapy_tension
}

test "a notch makes dishwater's soap uneven, but not its tension" {
  var water = Water.even(saturation)
  water.pour(:boat(:coral), Vector(102.5, 52.5), 11.0, 15_000.0)
  water.spread()
  expect water.soap_in(10 * columns + 20) > water.soap_in(0)
  for cell in 0..cell_count { expect water.tension_in(cell) == soapy_tension }
}
