fn game(first: Str, second: Str, winner: Seat?, is_order_known: Bool = true) -> Game {
  Game(1, first, second, Frozen.of(["e4"]), winner, is_order_known)
}

fn club() -> List<Game> {
  [
    game("Ben", "Ada", :first),
    game("Ada", "Ben", :first),
    game("Cy", "Ada", :second),
    game("Ada", "Cy", none),
    game("Ada", "Di", :second, is_order_known: false),
  ]
}

fn outcomes(side: Side) -> List<Outcome> { plays_for(club(), side).map(play => play.outcome) }

test "a player's results follow them from seat to seat" {
  expect outcomes(:player("Ada", none)) == [:loss, :win, :win, :draw, :loss]
  expect outcomes(:player("Ben", none)) == [:win, :loss]
  expect outcomes(:player("Nobody", none)).is_empty()
}

test "a seat leaves out the games in which nobody said who moved first" {
  expect outcomes(:player("Ada", :first)) == [:win, :draw]
  expect outcomes(:player("Ada", :second)) == [:loss, :win]
  expect outcomes(:anyone(:second)) == [:loss, :loss, :win, :draw]
}

test "a play names the other player" {
  expect plays_for(club(), :player("Ada", :second)).map(play => play.opponent else "")
    == ["Ben", "Cy"]
}

test "players are listed busiest first" {
  expect players(club()) == [("Ada", 5), ("Ben", 2), ("Cy", 2), ("Di", 1)]
}
