import ../notation/reading { read_games }
import ./games { plays_for }

const record = """
  2026-03-01 e4 win
  2025-12-31 e4 e5 loss
  2026-02-28 e4 draw
  9999-12-31 e4 win
  e4 loss
  2026-03-01 d4 loss
  """

fn after_e4(day: Date) -> Periods {
  trunk = branches.trunk(plays_for(read_games(record).games, :player("You", none)))
  periods_of(trunk.follow(["e4"]), day)
}

test "the day itself counts as since, and undated games are apart" {
  expect after_e4(Date { year: 2026, month: 3, day: 1 }) == Periods {
    before: Tally { draws: 1, losses: 1 },
    since: Tally { wins: 2 },
    undated: Tally { losses: 1 },
  }
}

expect after_e4(Date { year: 2025, month: 12, day: 31 }).before == Tally {}
