// The figures before the day that's compared at, and since.
import ../rules/periods { Periods }
import ../rules/tally { Tally }
import ./figures { Score, games_text }

pub view PeriodList(periods: Periods) {
  <dl class="periods">
    <Part label="Before" tally={periods.before}/>
    <Part label="Since" tally={periods.since}/>
    if periods.undated.games() > 0 { <Part label="Undated" tally={periods.undated}/> }
  </dl>
}

view Part(label: Str, tally: Tally) {
  <div>
    <dt>{label}</dt>
    <dd>
      <span class="count">"{games_text(tally)} "</span>
      if tally.games() > 0 { <Score tally={tally}/> } else { <span>"–"</span> }
    </dd>
  </div>
}
