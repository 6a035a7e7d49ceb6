// The games behind the heart's figures, so that any count can be checked.
import fields
import time { Date }
import extra/data_table
import ../journey
import ../rules/games { Outcome, Play }
import ./figures { moves_text }
import ./paging { paging }

const moves_previewed = 3

data GameRow { line: Int, date: Date?, opponent: Text, outcome: Outcome, sequel: Text }

GameRow is fields.Fields

table outcome_text(outcome: Outcome) -> Str {
  :win  => "Won"
  :draw => "Drew"
  :loss => "Lost"
}

fn row_for(play: Play, depth: Size) -> GameRow {
  ahead = play.moves[depth..]
  preview = if ahead.is_empty() {
    "Ended here"
  } else {
    moves_text(ahead.first_items(moves_previewed))
  }

  GameRow {
    line: play.line,
    date: play.date,
    opponent: play.opponent else "–",
    outcome: play.outcome,
    sequel: if ahead.size > moves_previewed { "{preview} …" } else { preview },
  }
}

pub view GameList() {
  live rows = journey.branch.plays.map(play => row_for(play, journey.branch.sequence.size))
  live columns = [
    data_table.column("line", "Line"),
    data_table.column("date", "Date"),
    data_table.column("opponent", "Against"),
    data_table.column("sequel", "Then"),
    data_table.column("outcome", "Result"),
  ]

  live pages = paging()
  live table = data_table.table(
    @rows,
    row => "{row.line}",
    @columns,
    @pages.query,
    on.query: @pages.show(value),
  )

  <data_table.Table
    table={@table}
    class="games-here"
    label="Games here"
    cards={false}
    empty="There are no games."
  >
    view cell(row, field) {
      match field {
        "line" => <span class="muted">{row.line.with_commas()}</span>
        "date" => <span class="date">
          if row.date is some(date) { "{date}" } else { "–" }
        </span>
        "opponent" => <span class="wraps">{row.opponent}</span>
        "sequel" => <span class="wraps">{row.sequel}</span>
        else => <b class="outcome-{row.outcome.name}">{outcome_text(row.outcome)}</b>
      }
    }
  </data_table.Table>
  if @table.page_count > 1 { <data_table.Footer table={@table}/> }
}
