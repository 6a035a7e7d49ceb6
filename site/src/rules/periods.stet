// How a sequence's games went before some day, and since.
import time { Date }
import ./branches { Branch, begins_with }
import ./games { Outcome, Play }
import ./narrowing { is_earlier }
import ./tally { Tally, tally_of }

pub data Periods { before: Tally, since: Tally, undated: Tally }

type Period = before | since | undated

fn period_of(play: Play, day: Date) -> Period {
  date = play.date else return :undated
  if date < day { :before } else { :since }
}

spec fn falls_in(play: Play, period: Period, day: Date) -> Bool {
  match play.date {
    none => period == :undated
    some(date) => period == if is_earlier(date, day) { Period.before } else { Period.since }
  }
}

spec fn is_tally_in(tally: Tally, period: Period, branch: Branch, day: Date) -> Bool {
  tally.wins == results_in(:win, period, branch, day)
    and tally.draws == results_in(:draw, period, branch, day)
    and tally.losses == results_in(:loss, period, branch, day)
}

spec fn results_in(outcome: Outcome, period: Period, branch: Branch, day: Date) -> Int {
  branch.all.count(play => {
    begins_with(play, branch.sequence) and falls_in(play, period, day) and play.outcome == outcome
  })
}

pub fn periods_of(branch: Branch, day: Date) -> Periods {
  claim is_tally_in(result.before, :before, branch, day)
  claim is_tally_in(result.since, :since, branch, day)
  claim is_tally_in(result.undated, :undated, branch, day)

  // No game is lost between the parts, and none is in two.
  claim result.before.wins + result.since.wins + result.undated.wins == branch.tally.wins
  claim result.before.draws + result.since.draws + result.undated.draws == branch.tally.draws
  claim result.before.losses + result.since.losses + result.undated.losses == branch.tally.losses

  Periods {
    before: tally_of(branch.plays.filter(play => period_of(play, day) == :before)),
    since: tally_of(branch.plays.filter(play => period_of(play, day) == :since)),
    undated: tally_of(branch.plays.filter(play => period_of(play, day) == :undated)),
  }
}
