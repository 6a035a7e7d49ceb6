// The card that follows the pointer over the drawing.
import ../spotlight { Subject }
import ./figures { Score, games_text, moves_text }
import ./pearl_list { Comparison }
import ./summary { Results }

pub view Loupe(subject: Subject, x: F64, y: F64) {
  <div class="loupe" style.--x="{x}px" style.--y="{y}px" aria-hidden="true">
    match subject {
      :lines(_) => {}
      :pearl(pearl) => <Comparison pearl={pearl}/>
      :chamber(chamber) => {
        <b>{moves_text(chamber.sequence)}</b>
        <p>"{games_text(chamber.tally)} "<Score tally={chamber.tally}/></p>
        <Results chamber={chamber}/>
      }
    }
  </div>
}
