// Tags with no moves of their own may run into the PGN game below them. There's no telling where
// that game began, so any of them may be its own.
import ../line/dated { cut_date }
import ../notes { is_skipped }
import ./header { Header }
import ./movetext { has_main_line }
import ./record { Record }
import ./tags { begins_with_tag }

const player_tags: List<Text> = ["White", "Black"]

// All that one PGN record passes on to the next.
pub data Strays {
  line: Int,            // Where the game that they ran into goes on.
  players: List<Text>,  // Which of White and Black they have.
  has_bad_tag: Bool,
}

// The record has stopped before `at`.
pub fn strays_of(record: Record, lines: [Str], at: Int) -> Strays? {
  (header, has_overflow) = (record.header, not record.overflow.is_empty())
  if not has_overflow and not record.is_among_tags() { return none }
  next =
    at + (try lines[at..].find_where(text => not is_skipped(text, :in_pgn) and has_main_line(text)))
  runs_on = if begins_with_tag(lines[next]) {
    not header.ends_in_blank_line and not lines[at..next].has("")
  } else {
    // All the game's tags were among the strays, so only its moves are left.
    has_overflow and cut_date(lines[next]) is none
  }

  players = player_tags.filter(tag => header.has(tag) or record.overflow.has(tag))
  if not runs_on or (players.is_empty() and not header.has_bad_tag()) { return none }
  Strays { line: next + 1, players, has_bad_tag: header.has_bad_tag() }
}

// The header that the game below begins with. A bad tag among the strays counts as its own.
pub fn Strays.header_below(self) -> Header {
  var header = Header()
  if @has_bad_tag { header.add_bad_tags([]) }
  header
}

pub fn Strays.may_have_robbed(self, header: Header) -> Bool {
  @players.any(tag => not header.has(tag))
}
