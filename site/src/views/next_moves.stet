// Every move that was played from the heart, including any that's too thin to draw.
import fields
import time { Date }
import extra/data_table
import ../journey
import ../library
import ../rules/branches { Branch }
import ../rules/periods { Periods, periods_of }
import ../rules/tally { Tally }
import ../spotlight
import ./figures { ResultsBar, Score }
import ./paging { paging }
import ./period_list { PeriodList }

data NextMove {
  move: Text,
  games: Int,
  score: F64,
  wins: Size,
  draws: Size,
  losses: Size,
  periods: Periods?,
}

NextMove is fields.Fields

fn NextMove.tally(self) -> Tally { Tally { wins: @wins, draws: @draws, losses: @losses } }

fn next_move(branch: Branch, compared_at: Date?) -> NextMove {
  tally = branch.tally
  NextMove {
    move: branch.last_move(),
    games: tally.games(),
    score: tally.share(),
    wins: tally.wins,
    draws: tally.draws,
    losses: tally.losses,
    periods: compared_at.map(day => periods_of(branch, day)),
  }
}

pub view NextMoves() {
  live rows = journey.branch.children().map(child => next_move(child, library.compared_at))
  live is_comparing = library.compared_at is not none
  live columns = [
    data_table.column("move", "Move"),
    data_table.column("games", "Games", numeric: true),
    data_table.column("results", "Results", sortable: false, has_data: false),
    data_table.column("score", "Score", numeric: true),
    data_table.column("parts", "Before and since", sortable: false, has_data: false),
  ].filter(column => column.field != "parts" or @is_comparing)
  live pages = paging()
  live table = data_table.table(
    @rows,
    row => row.move,
    @columns,
    @pages.query,
    default_sort: "-games",
    on.query: @pages.show(value),
  )

  <data_table.Table
    table={@table}
    class={if @is_comparing { "comparing" } else { "" }}
    label="Next moves"
    cards={false}
    empty={
      if journey.branch.plays.is_empty() {
        "There are no games."
      } else {
        "Every game here ends with this move."
      }
    }
  >
    view row(index, row) {
      <data_table.TableRow
        table={@table}
        index={index}
        row={row}
        cell={MoveCell}
        on.pointerenter={spotlight.shine_on(:lines([journey.branch.sequence + [row.record.move]]))}
        on.pointerleave={spotlight.clear()}
      />
    }
  </data_table.Table>
  if @table.page_count > 1 { <data_table.Footer table={@table}/> }
}

view MoveCell(row: NextMove, field: Text) {
  match field {
    "move" => <button
      class="plain row-link"
      on.click={journey.go_to(journey.branch.sequence + [row.move])}
    >
      <b>{row.move}</b>
    </button>
    "games" => "{row.games.with_commas()}"
    "results" => <ResultsBar tally={row.tally()}/>
    "parts" => if row.periods is some(periods) { <PeriodList periods={periods}/> }
    else => <Score tally={row.tally()}/>
  }
}
