// A table's sorting and page. It goes back to the first page when it's about other games.
import extra/data_table { Query }
import ../journey
import ../library

// The query is kept here because the table's own `show` would scroll away from the shell.
pub helper paging() {
  pub var query = Query {}

  pub fn show(next: Query) { @query = next }

  task return_to_first_page {
    restart on journey.branch.sequence,
      library.side,
      library.narrowed,
      library.collection,
      library.reading.games

    @query.page = 1
  }
}
