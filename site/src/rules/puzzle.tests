import ./levels { Level }

// What's wrong with Three Lanes after this change, if anything is.
fn flaw_after(change: fn(edit Layout)) -> Flaw? {
  var pieces = Level.lanes.layout()
  change(edit pieces)
  flaw_in(pieces)
}

test "every level is a legal puzzle" {
  level = each(Level.all)
  expect Puzzle(level.layout(), level.allowance).layout == level.layout()
}

test "touching is legal, and a millimeter more isn't" {
  expect [484, 485].map(x => flaw_after(it => it.harbors[1].x = x))
    == [none, :over_the_side(:harbor(:sunny))]
  expect [45, 44].map(x => flaw_after(it => it.berths[1].x = x)) == [none, :near_the_side(:sunny)]
  expect [150, 149].map(y => flaw_after(it => it.berths[1].y = y))
    == [none, :too_close(:coral, :berth(:sunny))]
  expect [153, 152].map(x => flaw_after(it => it.harbors[0].x = x))
    == [none, :too_close(:coral, :harbor(:coral))]
  expect [125, 394, 124, 395].map(x => flaw_after(it => it.ducks.push(Circle(x, 180, 20))))
    == [none, none, :too_close(:sunny, :duck(0)), :duck_in_harbor(0, :sunny)]
  expect [14, 60, 13, 61].map(radius => flaw_after(it => it.spills.push(Circle(250, 180, radius))))
    == [none, none, :bad_radius(:spill(0)), :bad_radius(:spill(0))]
}

test "any other overlap is legal" {
  expect flaw_after(it => it.harbors[0] = it.harbors[1]) is none
  expect flaw_after(it => it.harbors[0] = Circle(55, 180, 48)) is none
  expect flaw_after(it => it.spills = [Circle(55, 60, 50), it.harbors[0]]) is none
  expect flaw_after(it => it.ducks = List.filled(6, Circle(250, 180, 20))) is none
}

test "a tray takes six ducks, four spills and 3 to 30 dabs" {
  middle = Circle(250, 180, 20)
  expect flaw_after(it => it.ducks = List.filled(7, middle)) == :too_many_ducks
  expect [4, 5].map(count => flaw_after(it => it.spills = List.filled(count, middle)))
    == [none, :too_many_spills]
  expect Puzzle(Level.lanes.layout(), each(2, 31)) fails Flaw.bad_allowance
  expect Puzzle(Level.lanes.layout(), each(3, 30)).allowance is 3 | 30
}

test "a puzzle that's illegal can't be read" {
  saved = json.encode(Puzzle(Level.lanes.layout(), 8))
  expect json.try_decode<Puzzle>(saved) is not none
  expect json.try_decode<Puzzle>(
    saved.replace(`"x":470`, each(`"x":485`, `"x":9000000000000000000`))
  ) is none
  expect json.try_decode<Puzzle>(saved.replace(`"allowance":8`, `"allowance":31`)) is none
}
