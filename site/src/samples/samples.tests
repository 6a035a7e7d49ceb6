import ../notation/reading { read_games }
import ../rules/games { players }

test "every game in the samples can be read" {
  (text, regular, count) = each((chess(), "Ada", 287), (village(), "Noor", 113))
  reading = read_games(text)
  expect reading.problems.is_empty()
  expect reading.games.all(game => game.date?.year is some(2025 | 2026))
  expect players(reading.games)[0] == (Text(regular), count)
}
