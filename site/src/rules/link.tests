import ./helpers { drawn_layout, take_turns }
import ./layout { Circle }
import ./levels

test "any tray comes through a link as it was, and no part of its link will do" {
  set_time_limit(120s)
  seed = each(0..28)
  name = Name(["Zoë & <Max> #1 🦆", `"100%" \ /?+=`, "x", "🇳🇴".repeat(24)][seed % 4])
  set = Puzzle(drawn_layout(seed), 3 + seed)
  fragment = write(name, set)
  expect read(fragment) == (name, set)
  for size in 0..fragment.size { expect read(fragment[..size]) fails BadLink.unreadable }
}

test "a link that's illegal says why" {
  sent = Sent { name: "Take Turns", layout: take_turns().layout, allowance: 6 }
  crowded = Layout { ..sent.layout, ducks: [Circle(50, 130, 20)] }
  expect read(fragment_of(Sent { ..sent, layout: crowded })) fails BadLink.illegal(
    :duck_in_harbor(0, :coral)
  )
  expect read(fragment_of(Sent { ..sent, allowance: 31 })) fails BadLink.illegal(:bad_allowance)
  expect read(fragment_of(Sent { ..sent, name: each(" ", "x".repeat(25)) })) fails BadLink.bad_name(
    :wrong_length
  )
}

test "no numbers in a link can break the page" (piece: u8, measure: u8, number: Int) {
  var pieces = levels.Level.regatta.layout()
  picked = pieces.all()[piece % pieces.all().size]
  pieces.set(picked, picked.measures()[measure % 3], number)
  (_, set) = read(fragment_of(Sent { name: "x", layout: pieces, allowance: 6 })) catch e {
    expect e is :illegal(_)
    return
  }

  expect set.layout == pieces
}
