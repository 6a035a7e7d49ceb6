// Whose results the page shows.
import ../editor
import ../library
import ../rules/games { Seat }
import ../rules/sides { side_of }

const seats: List<Seat?> = [none, some(:first), some(:second)]

table seat_label(seat: Seat?) -> Str {
  none          => "Either way"
  some(:first)  => "Moving first"
  some(:second) => "Moving second"
}

fn choose_player(name: Str) {
  library.take_side(side_of(if name.is_empty() { none } else { name }, library.side.seat()))
}

pub view SidePicker() {
  <section class="side-picker">
    <label>
      "Results for"
      <select value={library.side.player_name() else ""} on.change={choose_player(value)}>
        for (name, count) in library.roster key name {
          <option value={name}>"{name} ({count.with_noun("game", "games")})"</option>
        }
        if library.reading.games.any(game => game.is_order_known) {
          <option value="">"Anyone"</option>
        }
      </select>
    </label>
    <div class="segmented" role="group" aria-label="Order of play">
      for at, seat in seats key at {
        side = side_of(library.side.player_name(), seat)
        <button
          aria-pressed={library.side.seat() == seat}
          disabled={side.seat() != seat or not side.has_games(library.reading.games)}
          on.click={library.take_side(side)}
        >
          {seat_label(seat)}
        </button>
      }
    </div>
    if not library.reading.problems.is_empty() {
      <p class="left-out">
        "{library.reading.problems.size.with_noun("record", "records")} couldn't be read. "
        <button class="link" on.click={editor.open()}>"See why"</button>
      </p>
    }
  </section>
}
