// Games to look at before you've pasted your own. They're written out in the page's own notation,
// and read just as yours are.
import time { Date }
import ../rules/games { Seat }

const chess_book: Str = embed "chess.txt"
const village_book: Str = embed "village.txt"
const rivals: List<Text> = ["Ben", "Chidi", "Dara", "Emil", "Farah"]
const first_day = Date { year: 2025, month: 1, day: 1 }

pub fn chess() -> Text { games_of("Ada", chess_book) }
pub fn village() -> Text { games_of("Noor", village_book) }

fn games_of(regular: Str, book: Str) -> Text {
  var lines = List<Text>()
  for row in book.lines() {
    if row.starts_with("#") { continue }
    (seat, results, moves) = read_row(row) else panic("a sample has a bad row")
    for result in results {
      rival = rivals[lines.size % rivals.size]
      names = if seat == :first { "{regular} vs {rival}" } else { "{rival} vs {regular}" }
      lines.push("{made_up_date(lines.size)} {names}: {moves} {result}")
    }
  }

  lines.join("\n")
}

// A long stride scatters each opening's wins and losses over two years.
fn made_up_date(games_before: Int) -> Date {
  first_day.plus_days(games_before * 277 % 730) else panic("a sample has a bad date")
}

fn read_row(row: Str) -> (Seat, List<Text>, Text)? {
  words = row.words().list().map(word => Text(word))
  [seat_name, wins, draws, losses, ..] = words else return none
  seat = try Seat.from_name(seat_name)
  (win, loss) = if seat == :first { ("1-0", "0-1") } else { ("0-1", "1-0") }
  results = List.filled(try wins.to_int(), Text(win))
    + List.filled(try draws.to_int(), Text("draw"))
    + List.filled(try losses.to_int(), Text(loss))
  (seat, results, words[4..].join(" "))
}
