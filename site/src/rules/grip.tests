import ./helpers { drawn_layout }
import ./layout { Circle }
import ./levels { Level }

test "a small piece can be picked out of a large one, and a finger may miss a little" {
  pieces = Layout {
    ..Level.lanes.layout(),
    ducks: [Circle(250, 180, 14)],
    spills: [Circle(250, 180, 60), Circle(370, 300, 52)],
  }

  expect [260.0, 270.0, 320.0, 340.0].map(x => piece_at(pieces, :spill(0), Vector(x, 180), 20.0))
    == [:duck(0), :spill(0), :spill(0), none]

  // Of two that coincide, the picked one is on top.
  picked = each(Piece.spill(1), Piece.harbor(:iris))
  expect piece_at(pieces, picked, Vector(370, 300), 20.0) == picked
}

test "every knob is in the tray, and taking hold of it changes nothing" {
  pieces = drawn_layout(each(0..20))
  for piece in pieces.all() {
    knob = knob_of(pieces, piece)
    expect 0.0 < knob.x < 540.0 and 0.0 < knob.y < 360.0
    expect Grip.at(pieces, piece, knob, 5.0) == Grip { piece, is_knob: true }
    expect Grip { piece, is_knob: true }.dragged(copy pieces, Vector {}) == pieces
    expect Grip.at(pieces, piece, pieces.outline(piece).center(), 30.0)?.is_knob == false
  }
}
