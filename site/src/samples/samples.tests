import ../notation/reading { read_games }
import ../rules/games { players }

test "every game in the samples can be read" {
  (text, regular, count) = each((chess(), "Ada", 287), (village(), "Noor", 113))
  reading = read_games(text)
  expect reading.problems.is_empty()
  expect players(reading.games)[0] == (Text(regular), count)
}
