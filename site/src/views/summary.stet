// How the games at the heart turned out, and where habit leads from there.
import ../journey
import ../library
import ../rules/periods { periods_of }
import ../rules/shell { Chamber }
import ../spotlight
import ./figures { ResultsBar, Score, games_text, moves_text, results_text, score_text }
import ./period_list { PeriodList }

pub view Summary() {
  heart = journey.shell.heart

  <section class="summary" aria-label="This shell">
    <h2>
      if heart.sequence.is_empty() { "From the first move" } else { "After {heart.move()}" }
    </h2>
    <p class="headline" aria-live="polite">
      <strong>{score_text(heart.tally)}</strong>" of the points in "<b>{games_text(heart.tally)}</b>
    </p>
    <Results chamber={heart}/>
    if library.compared_at is some(day) { <PeriodList periods={periods_of(journey.branch, day)}/> }
    <Habit/>
  </section>
}

pub view Results(chamber: Chamber) {
  <ResultsBar tally={chamber.tally}/>
  <p class="results">
    {results_text(chamber.tally)}
    if chamber.ended > 0 {
      <span class="ended">" · {chamber.ended.with_commas()} ended here"</span>
    }
  </p>
}

view Habit() {
  live habit = journey.branch.habit()

  ahead = @habit.sequence[journey.branch.sequence.size..]

  if ahead.is_empty() { return }
  <button
    class="plain habit"
    on.click={journey.go_to(copy @habit.sequence)}
    on.pointerenter={spotlight.shine_on(:lines([@habit.sequence]))}
    on.pointerleave={spotlight.clear()}
  >
    <small>"Habit leads to"</small>
    <span class="moves">{moves_text(ahead)}</span>
    <span class="figures">"{games_text(@habit.tally)} "<Score tally={@habit.tally}/></span>
  </button>
}
