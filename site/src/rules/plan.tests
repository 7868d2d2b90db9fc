import ./helpers { lanes_allowing }

fn dabs_of(plan: Plan) -> List<List<Int>> {
  plan.designs.map(built => built.notches.map(notch => Int(notch.dabs)))
}

test "the fleet shares one dish, and gets no more when it's empty" {
  var plan = Plan(:level(:lanes))
  for _ in 0..9 { plan.add_dab(:sunny, 0) }
  expect dabs_of(plan) == [[1], [5], [1]] and plan.dabs_remaining == 1

  plan.add_notch(:iris, 300)
  plan.add_notch(:iris, 400)
  plan.add_notch(:iris, 500)
  expect not plan.add_dab(:coral, 0)
  expect dabs_of(plan) == [[1], [5], [1, 1, 0]] and plan.dabs_remaining == 0
}

test "soap goes back to the dish when it's wiped off, or its notch is removed" {
  var plan = Plan(:level(:lanes))
  plan.add_dab(:sunny, 0)
  plan.remove_notch(:sunny, 0)
  plan.remove_dab(:coral, 0)
  plan.remove_dab(:coral, 0)
  expect dabs_of(plan) == [[0], [], [1]] and plan.dabs_remaining == 7
}

test "moving a boat in the launch order keeps the others in theirs" {
  var plan = Plan(:level(:lanes))
  plan.launch_at(:iris, 0)
  expect plan.launch_order == [:iris, :coral, :sunny]
  plan.launch_at(:iris, 1)
  expect plan.launch_order == [:coral, :iris, :sunny]
}

test "a twin's old dabs count toward its new ones, down to the last in the dish" {
  var plan = Plan(:level(:crossroads))
  for boat in [Crew.coral, :coral, :iris] { plan.add_dab(boat, 0) }
  expect plan.copy_boat(:coral, :iris) == :copied
  expect dabs_of(plan) == [[3], [1], [3]] and plan.dabs_remaining == 0
  expect plan.copy_boat(:iris, :coral) == :already_alike
  expect plan.copy_boat(:sunny, :coral) == :copied
  expect dabs_of(plan) == [[1], [1], [3]] and plan.dabs_remaining == 2
}

test "a copy that the dish can't pay for changes nothing, not even the hull" {
  var plan = Plan(:level(:lanes))
  plan.set_hull(:coral, Pattern.dart.hull())
  plan.add_notch(:coral, 300)
  for _ in 0..2 { plan.add_dab(:coral, 1) }
  before = copy plan
  expect plan.copy_boat(:coral, :iris) == :short(1) and plan == before
}

test "a boat that only looks the same still gets the original's own shape and size" {
  var plan = Plan(:level(:lanes))
  plan.resize(:coral, :bigger)
  plan.set_hull(:iris, copy plan.design(:coral).hull)
  expect plan.copy_boat(:coral, :iris) == :copied
  plan.resize(:iris, :smaller)
  expect plan.design(:iris) == plan.design(:sunny) and plan.design(:coral).size() == 1
}

test "a saved plan comes back as it was, unless it has been tampered with" {
  var plan = Plan(:level(:sink))
  for boat in Crew.all {
    for _ in 0..3 { plan.add_dab(boat, 0) }
  }

  expect Plan.restore(:level(:sink), plan.designs, plan.launch_order) == plan
  expect Plan.restore(:level(:lanes), plan.designs, plan.launch_order) is none
  expect Plan.restore(:level(:sink), plan.designs[..2], plan.launch_order) is none
  expect Plan.restore(:level(:sink), plan.designs, [:iris, :iris, :coral]) is none
}

test "a lower allowance takes from the dish, and then from the last notch of the last boat" {
  var plan = Plan(:own(1, lanes_allowing(9)))
  plan.add_notch(:coral, 300)
  for boat in [Crew.coral, :sunny, :sunny, :iris] { plan.add_dab(boat, 0) }
  plan.launch_at(:iris, 0)
  plan.launch_at(:coral, 2)
  plan.set_puzzle(lanes_allowing(8))
  expect dabs_of(plan) == [[2, 1], [3], [2]] and plan.dabs_remaining == 0
  plan.set_puzzle(lanes_allowing(6))
  expect dabs_of(plan) == [[1, 0], [3], [2]]
  plan.set_puzzle(lanes_allowing(4))
  expect dabs_of(plan) == [[0, 0], [2], [2]]
  plan.set_puzzle(lanes_allowing(30))
  expect dabs_of(plan) == [[0, 0], [2], [2]] and plan.dabs_remaining == 26
}

test "a level's allowance can't be changed" {
  var plan = Plan(:level(:lanes))
  plan.set_puzzle(lanes_allowing(30))
  expect plan == Plan(:level(:lanes))
}
