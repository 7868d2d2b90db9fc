import ./hull { Hull }
import ./patterns { Pattern }
import ./vector { Vector }

const origin = Spot { x: 0, y: 0 }

// A box that's 4 long and 2 wide. Its last two edges are the starboard and port halves of its
// stern.
const box: List<Spot> = [(-2, -1), (2, -1), (2, 1), (-2, 1), (-2, 0)].map(((x, y)) => Spot { x, y })

expect total(box, origin, [70, 70, 70, 30, 30]) == Pull { x: 80 }
expect total(box, origin, [30, 70, 70, 70, 70]) == Pull { y: 160 }

// A push of 40, half a unit to port, is a clockwise torque of 20.
expect total(box, origin, [70, 70, 70, 70, 30]) == Pull { x: 40, twist: 40 }
expect total(box, origin, [70, 70, 70, 30, 70]) == Pull { x: 40, twist: -40 }

fn thrust_from_one_dab(background: i32) -> Int {
  center = Vector(200.0, 100.0)
  var surface = Water.even(background)
  surface.pour(:boat(:coral), center - Vector(20.0, 0.0), 10.0, 20_000.0)
  corners = Pattern.skiff.hull().outline().map(corner => Spot.nearest(center + corner))
  on_hull(surface, corners, Spot.nearest(center)).x
}

test "soap at the stern draws a boat forward, and less so the soapier the water is" {
  expect thrust_from_one_dab(0) > 3 * thrust_from_one_dab(5_000)
  expect thrust_from_one_dab(5_000) > 0
  expect thrust_from_one_dab(10_000) == 0
}

// The plain way to read the tension: each cell counts for more the nearer its center is.
fn plain_tension(surface: Water, x: F64, y: F64) -> F64 {
  var tension = 0.0
  for row in 10..30 {
    for column in 30..50 {
      across = max(1.0 - (x - 2.5 - 5.0 * F64(column)).abs() / 5.0, 0.0)
      down = max(1.0 - (y - 2.5 - 5.0 * F64(row)).abs() / 5.0, 0.0)
      room = max(1.0 - F64(surface.soap_in(row * 108 + column)) / 10_000.0, 0.0)
      tension += across * down * (30_000.0 + 42_000.0 * room * room)
    }
  }

  tension
}

test "on patchy water, each edge feels the tension that's 2.5 mm outside its middle" (
  paper: Hull,
  heading: u8,
  drops: List<(i8, i8)>,
) {
  center = Vector(200, 100)
  var surface = Water.even(0)
  for (x, y) in drops {
    surface.pour(:spill, center + Vector(F64(x), F64(y)) / 3.0, 25.0, 4_000.0)
  }

  corners = paper.outline().map(corner => Spot.nearest(center + corner.turned(F64(heading))))
  for edge, tension in tensions_round(surface, corners) {
    (from, to) = (corners[edge].vector(), corners[(edge + 1) % 60].vector())
    middle = (from + to) / 2.0
    across = Vector.toward((to - from).angle() + 90.0.to_radians()) * 2.5
    outside = if across.dot(middle - center) > 0.0 { middle + across } else { middle - across }

    // The rules round the place by up to 0.005 mm each way, and a millimeter is worth up to 8,400.
    expect F64(tension).is_near(plain_tension(surface, outside.x, outside.y), 90.0)
  }
}

test "a boat in the middle of a wide wake gets no push, though there's clean water beyond" {
  center = Vector(200, 100)
  var surface = Water.even(0)
  surface.pour(:boat(:iris), center + Vector(9, 4), 90.0, 40_000.0)
  corners = Pattern.fish.hull().outline().map(corner => Spot.nearest(center + corner))
  expect on_hull(surface, corners, Spot.nearest(center)) == Pull {}
}
