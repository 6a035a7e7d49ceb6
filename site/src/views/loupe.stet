// The card that follows the pointer over the drawing.
import ../rules/shell { Chamber }
import ./figures { Score, games_text, moves_text }
import ./summary { Results }

pub view Loupe(chamber: Chamber, x: F64, y: F64) {
  <div class="loupe" style.--x="{x}px" style.--y="{y}px" aria-hidden="true">
    <b>{moves_text(chamber.sequence)}</b>
    <p>{games_text(chamber.tally)}" "<Score tally={chamber.tally}/></p>
    <Results chamber={chamber}/>
  </div>
}
