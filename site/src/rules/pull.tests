import ./patterns { Pattern }
import ./vector { Vector }

const origin = Spot { x: 0, y: 0 }

// A box that's 4 long and 2 wide. Its last two edges are the starboard and port halves of its
// stern.
const box: List<Spot> = [(-2, -1), (2, -1), (2, 1), (-2, 1), (-2, 0)].map(((x, y)) => Spot { x, y })

expect total(box, origin, [70, 70, 70, 30, 30]) == Pull { x: 80 }
expect total(box, origin, [30, 70, 70, 70, 70]) == Pull { y: 160 }

// A push of 40, half a unit to port, is a clockwise torque of 20.
expect total(box, origin, [70, 70, 70, 70, 30]) == Pull { x: 40, twist: 40 }
expect total(box, origin, [70, 70, 70, 30, 70]) == Pull { x: 40, twist: -40 }

fn thrust_from_one_dab(background: i32) -> Int {
  center = Vector(200.0, 100.0)
  var surface = Water.even(background)
  surface.pour(:boat(:coral), center - Vector(20.0, 0.0), 10.0, 20_000.0)
  corners = Pattern.skiff.hull().outline().map(corner => Spot.nearest(center + corner))
  on_hull(surface, corners, Spot.nearest(center)).x
}

test "soap at the stern draws a boat forward, and less so the soapier the water is" {
  expect thrust_from_one_dab(0) > 3 * thrust_from_one_dab(5_000)
  expect thrust_from_one_dab(5_000) > 0
  expect thrust_from_one_dab(10_000) == 0
}
