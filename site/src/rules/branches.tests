import ./helpers { Sketch, moves, sketched, trunk_of }

fn openings() -> Branch {
  trunk_of([
    ("d4 d5", 0, 1, 0),
    ("e4", 0, 0, 1),
    ("e4 e5 Nf3", 2, 1, 0),
    ("e4 c5", 0, 0, 2),
    ("c4 e5", 1, 0, 0),
  ])
}

test "a branch counts the games that end on it, and those that go on" {
  branch = openings().follow(moves("e4"))
  expect branch.tally == Tally { wins: 2, draws: 1, losses: 3 }
  expect branch.ended() == Tally { losses: 1 }
}

test "the same move after another beginning is another branch" {
  expect openings().follow(moves("c4 e5")).tally == Tally { wins: 1 }
}

test "children come most played first, and then by name" {
  expect openings().children().map(child => child.last_move()) == ["e4", "c4", "d4"]
  tied = trunk_of([("a3", 1, 0, 0), ("a10", 1, 0, 0), ("Nf3", 1, 0, 0)])
  expect tied.children().map(child => child.last_move()) == ["Nf3", "a10", "a3"]
}

test "following stops at the first move that nobody played" {
  expect openings().follow(moves("e4 e6 e5")).sequence == ["e4"]
  expect openings().follow(moves("e4 e5 Nf3 Nc6")).sequence == ["e4", "e5", "Nf3"]
  expect openings().follow(moves("e4")).follow(moves("c5 e5")).sequence == ["e4", "c5"]
  expect trunk_of([]).follow(moves("e4")).sequence.is_empty()
}

test "habit stops at a tie, and at a move that was only played once" {
  expect openings().habit().sequence == ["e4", "e5", "Nf3"]
  expect trunk_of([("a b", 2, 0, 0), ("a c", 0, 0, 2)]).habit().sequence == ["a"]
  expect trunk_of([("a b", 1, 0, 0), ("a", 0, 0, 1)]).habit().sequence == ["a"]
}

test "each first move has one child" (sketches: List<Sketch>) {
  played =
    ["a", "b", "c"].filter(name => sketches.any(sketch => sketch.moves.first()?.name == name))
  expect sketched(sketches).children().map(child => child.last_move()).sorted().join(" ")
    == played.join(" ")
}
