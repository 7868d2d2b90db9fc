import ./helpers { drawn_layout }
import ./levels { Level }

test "any tray has room for six ducks and four spills, and for no more" {
  set_time_limit(120s)
  var pieces = drawn_layout(each(0..24))
  while add(edit pieces, :duck) is not none {}
  while add(edit pieces, :spill) is not none {}
  expect (pieces.ducks.size, pieces.spills.size) == (6, 4) and flaw_in(pieces) is none
}

test "a new piece lands in the middle, or else beside what's there" {
  var pieces = Level.sink.layout()
  expect [add(edit pieces, :spill), add(edit pieces, :duck)] == [:spill(0), :duck(0)]
  expect pieces.spills == [Circle(270, 180, 35)]
  expect pieces.ducks[0].center().distance_to(pieces.spills[0].center()) == 70.0
}
