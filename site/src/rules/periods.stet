// How a sequence's games went before some day, and since.
import time { Date }
import ./branches { Branch, begins_with }
import ./games { Outcome, Play }
import ./narrowing { is_earlier }
import ./tally { Tally, tally_of }

pub data Periods { before: Tally, since: Tally, undated: Tally }

type Period = before | since | undated

fn period_of(play: Play, day: Date) -> Period {
  date = play.date else return :undated
  if date < day { :before } else { :since }
}

spec fn falls_in(play: Play, period: Period, day: Date) -> Bool {
  match play.date {
    none => period == :undated
    some(date) => period == if is_earlier(date, day) { Period.before } else { Period.since }
  }
}

spec fn is_tally_in(tally: Tally, period: Period, branch: Branch, day: Date) -> Bool {
  tally.wins == results_in(branch.all.value, branch.sequence, :win, period, day)
    and tally.draws == results_in(branch.all.value, branch.sequence, :draw, period, day)
    and tally.losses == results_in(branch.all.value, branch.sequence, :loss, period, day)
}

spec fn results_in(
  all: [Play],
  sequence: [Text],
  outcome: Outcome,
  period: Period,
  day: Date,
) -> Int {
  all.count(play => {
    begins_with(play, sequence) and falls_in(play, period, day) and play.outcome == outcome
  })
}

pub fn periods_of(branch: Branch, day: Date) -> Periods {
  claim is_tally_in(result.before, :before, branch, day)
  claim is_tally_in(result.since, :since, branch, day)
  claim is_tally_in(result.undated, :undated, branch, day)

  // No game is lost between the parts, and none is in two.
  claim result.before.wins + result.since.wins + result.undated.wins == branch.tally.wins
  claim result.before.draws + result.since.draws + result.undated.draws == branch.tally.draws
  claim result.before.losses + result.since.losses + result.undated.losses == branch.tally.losses

  proof periods_add_up(branch.all.value, branch.sequence, :win, day)
  proof periods_add_up(branch.all.value, branch.sequence, :draw, day)
  proof periods_add_up(branch.all.value, branch.sequence, :loss, day)
  Periods {
    before: tally_in(:before, branch, day),
    since: tally_in(:since, branch, day),
    undated: tally_in(:undated, branch, day),
  }
}

fn tally_in(period: Period, branch: Branch, day: Date) -> Tally {
  claim is_tally_in(result, period, branch, day)

  proof filters_find_the_results(branch.all.value, branch.sequence, :win, period, day)
  proof filters_find_the_results(branch.all.value, branch.sequence, :draw, period, day)
  proof filters_find_the_results(branch.all.value, branch.sequence, :loss, period, day)
  tally_of(branch.plays.filter(play => period_of(play, day) == period))
}

proof fn filters_find_the_results(
  all: [Play],
  sequence: [Text],
  outcome: Outcome,
  period: Period,
  day: Date,
) {
  spec here = all.filter(play => begins_with(play, sequence))
  claim here.filter(play => period_of(play, day) == period).count(play => play.outcome == outcome)
    == results_in(all, sequence, outcome, period, day)

  if all.size > 0 {
    filters_find_the_results(all[..all.size - 1], sequence, outcome, period, day)
  }
}

proof fn periods_add_up(all: [Play], sequence: [Text], outcome: Outcome, day: Date) {
  claim all.count(play => begins_with(play, sequence) and play.outcome == outcome)
    == results_in(all, sequence, outcome, :before, day)
      + results_in(all, sequence, outcome, :since, day)
      + results_in(all, sequence, outcome, :undated, day)

  if all.size > 0 { periods_add_up(all[..all.size - 1], sequence, outcome, day) }
}
