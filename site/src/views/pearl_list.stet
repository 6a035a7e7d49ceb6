// The pearls as a list, and the two settings that decide what earns one.
import ../journey
import ../library
import ../pearl_finder
import ../rules/pearls { Choice, Pearl }
import ../spotlight
import ./figures { Score, games_text, moves_text }

const page_size = 20

pub view PearlList() {
  var listed = page_size

  <div class="pearl-list">
    <Settings/>
    if pearl_finder.pearls.is_empty() {
      <p class="muted">"No pearls from here on. Add more games, or ask less of a pearl."</p>
    } else if library.mixes_seats {
      <p class="muted">
        "These mix games of moving first and second. Choose one to compare like with like."
      </p>
    }
    <ul>
      for pearl in pearl_finder.pearls.first_items(@listed) key pearl.id() {
        <li>
          <button
            class="plain"
            on.click={journey.go_to(pearl.fork())}
            on.pointerenter={spotlight.shine_on(:lines([
              pearl.better.sequence,
              pearl.worse.sequence,
            ]))}
            on.pointerleave={spotlight.clear()}
          >
            <Comparison pearl={pearl}/>
          </button>
        </li>
      }
    </ul>
    if pearl_finder.pearls.size > @listed {
      <button on.click={@listed += page_size}>"Show more pearls"</button>
    }
  </div>
}

view Settings() {
  standard = pearl_finder.standard

  <div class="settings">
    <label>
      <span>"At least "<b>"{standard.enough} games"</b>" each"</span>
      <input
        type="range"
        aria-label="Games for each move"
        min="2"
        max="50"
        value={standard.enough}
        on.input={pearl_finder.ask_for_games(value)}
      />
    </label>
    <label>
      <span>"At least "<b>"{standard.gap} points"</b>" apart"</span>
      <input
        type="range"
        aria-label="Percentage points apart"
        min="5"
        max="60"
        step="5"
        value={standard.gap}
        on.input={pearl_finder.ask_for_gap(value)}
      />
    </label>
  </div>
}

pub view Comparison(pearl: Pearl) {
  <span class="comparison">
    <small>
      if pearl.fork().is_empty() { "On the first move" } else { "After {moves_text(pearl.fork())}" }
    </small>
    <ChoiceRow choice={pearl.better} is_better={true}/>
    <ChoiceRow choice={pearl.worse} is_better={false}/>
  </span>
}

view ChoiceRow(choice: Choice, is_better: Bool) {
  <span class="choice">
    <span class="bead" class.black={not is_better}></span>
    <b>{choice.move()}</b>
    <span class="muted">" {games_text(choice.tally)} "</span>
    <Score tally={choice.tally}/>
  </span>
}
