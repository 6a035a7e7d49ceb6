// Wins, draws and losses, and the score that they add up to.
import ./games { Play }

pub data Tally { wins: Size = 0, draws: Size = 0, losses: Size = 0 }

pub fn tally_of(plays: [Play]) -> Tally {
  claim result.games() == plays.size

  Tally {
    wins: plays.count(play => play.outcome == :win),
    draws: plays.count(play => play.outcome == :draw),
    losses: plays.count(play => play.outcome == :loss),
  }
}

pub fn Tally.games(self) -> Int { Int(@wins) + @draws + @losses }

// A win is worth two of these and a draw one, which keeps every comparison in whole numbers.
pub fn Tally.half_points(self) -> Int { 2 * Int(@wins) + @draws }

// The share of the points that were taken, from 0 to 1. With no games, it's an even half.
pub fn Tally.share(self) -> F64 {
  if @games() == 0 { 0.5 } else { F64(@half_points()) / F64(2 * @games()) }
}

// The same to the nearest percent. It's none with no games.
pub fn Tally.score(self) -> Int? {
  claim (result is none) == (@games() == 0)

  // Rounding never passes a record off as perfect, or as hopeless.
  claim if result is some(percent) {
    0 <= percent <= 100
      and (percent == 100) == (@wins == @games())
      and (percent == 0) == (@losses == @games())
  }

  // Otherwise it's within half a point of the true share, and a half rounds up.
  claim if result is some(percent) {
    games = @wins + @draws + @losses
    exact = 200 * @wins + 100 * @draws  // The true percentage, times 2 * games.
    (percent == 1 or (2 * percent - 1) * games <= exact)
      and (percent == 99 or exact < (2 * percent + 1) * games)
  }

  if @games() == 0 { return none }
  if @wins == @games() { return 100 }
  if @losses == @games() { return 0 }
  ((100 * @half_points() + @games()) / (2 * @games())).clamp(1, 99)
}

expect Tally {}.score() is none
expect Tally { wins: 1, draws: 2, losses: 5 }.score() == 25
expect Tally { wins: 1, losses: 7 }.score() == 13
expect Tally { wins: 2, losses: 1 }.score() == 67
expect Tally { wins: 1, losses: 2 }.score() == 33
expect Tally { wins: 999, draws: 1 }.score() == 99
expect Tally { draws: 1, losses: 999 }.score() == 1
