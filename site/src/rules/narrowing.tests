import ../notation/reading { read_games }

const club = read_games("""
  2026-02-28 Ada vs Ben: e4 1-0
  2026-03-01 ben vs Ada: e4 1-0
  2026-03-31 Ada vs Cy: e4 1-0
  2026-04-01 Cy vs Ben: e4 1-0
  [White "Ada"] [Date "2027.01.01"] [TimeControl "3D"] [Variant "Atomic"] 1. e4 1-0
  [White "Ada"] [Black "Ben"] [TimeControl "?"] 1. e4 1-0
  [White "Ada"] [Black "Cy"] [TimeControl " "] [Variant "?"] 1. e4 1-0
  [White "Ada"] [Black "Cy"] [TimeControl "-"] 1. e4 1-0
  """).games

fn lines(narrowing: Narrowing, side: Side = :player("Ada", none)) -> List<Int> {
  narrowing.matches(club, side).map(game => game.line)
}

fn day(text: Str) -> Date? { Date.parse(text) }

expect lines(Narrowing {}) == [1, 2, 3, 5, 6, 7, 8]

test "From and To include their days, and either leaves out undated games" {
  expect lines(Narrowing { from: day("2026-03-01") }) == [2, 3, 5]
  expect lines(Narrowing { to: day("2026-03-01") }) == [1, 2]
  expect lines(Narrowing { from: day("2026-03-31"), to: day("2026-03-31") }) == [3]
  expect lines(Narrowing { from: day("2026-03-31"), to: day("2026-03-01") }) == []
  expect lines(Narrowing { from: day("0001-01-01"), to: day("9999-12-31") }) == [1, 2, 3, 5]
}

test "the opponent is whoever sat across from the side, in any case" {
  against_ben = Narrowing { opponent: :named("BEN") }
  expect lines(against_ben) == [1, 2, 6]
  expect lines(against_ben, side: :anyone(:first)) == [1, 4, 6]
  expect lines(against_ben, side: :player("Ben", none)) == []
  expect lines(Narrowing { opponent: :not_given }) == [5]
}

test "only PGN has a variant, which is Standard unless it's given" {
  expect lines(Narrowing { variant: :named("atomic") }) == [5]
  expect lines(Narrowing { variant: :named("Standard") }) == [6, 7, 8]
  expect lines(Narrowing { variant: :not_given }) == [1, 2, 3]
}

test "a time control is as it's written, and a blank or a question mark is none" {
  expect lines(Narrowing { time_control: :named("3D") }) == [5]
  expect lines(Narrowing { time_control: :named("3d") }) == []
  expect lines(Narrowing { time_control: :named("-") }) == [8]
  expect lines(Narrowing { time_control: :not_given }) == [1, 2, 3, 6, 7]
}

expect lines(Narrowing {
  opponent: :named("Cy"),
  variant: :named("Standard"),
  time_control: :not_given,
}) == [7]
