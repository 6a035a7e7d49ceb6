// The small pieces that show a tally, wherever one appears.
import ../drawing/tint { tint_of }
import ../rules/tally { Tally }

pub fn games_text(tally: Tally) -> Text { tally.games().with_noun("game", "games") }

pub fn score_text(tally: Tally) -> Text {
  if tally.score() is some(percent) { "{percent}%" } else { "–" }
}

pub fn results_text(tally: Tally) -> Text {
  (wins, draws, losses) =
    (tally.wins.with_commas(), tally.draws.with_commas(), tally.losses.with_commas())
  "{wins} won, {draws} drawn, {losses} lost"
}

pub fn moves_text(sequence: [Text]) -> Text {
  if sequence.is_empty() { "Start" } else { sequence.join(" › ") }
}

// A score, in the color that its chamber has.
pub view Score(tally: Tally) {
  tint = tint_of(tally)

  <b class="score" style.background-color="oklab({tint.lightness} {tint.a} {tint.b})">
    {score_text(tally)}
  </b>
}

pub view ResultsBar(tally: Tally) {
  <span class="results-bar" role="img" aria-label={results_text(tally)}>
    if tally.wins > 0 { <span class="won" style.flex-grow={tally.wins}></span> }
    if tally.draws > 0 { <span class="drawn" style.flex-grow={tally.draws}></span> }
    if tally.losses > 0 { <span class="lost" style.flex-grow={tally.losses}></span> }
  </span>
}
