// How well a sequence has done, as a fraction that the claims about pearls can compare exactly.
import ./branches { begins_with, games_after }
import ./games { Play }
import ./tally { Tally }

// The score is `halves / (2 * games)`.
pub spec data Standing { halves: Int, games: Int }

pub spec fn standing_after(all: [Play], sequence: [Text]) -> Standing {
  wins = all.count(play => begins_with(play, sequence) and play.outcome == :win)
  draws = all.count(play => begins_with(play, sequence) and play.outcome == :draw)
  Standing { halves: 2 * wins + draws, games: games_after(all, sequence) }
}

pub spec fn standing_of(tally: Tally) -> Standing {
  Standing { halves: 2 * tally.wins + tally.draws, games: tally.wins + tally.draws + tally.losses }
}

// One score less the other, multiplied out. It's positive just if `one` scored more.
pub spec fn margin(one: Standing, other: Standing) -> Int {
  one.halves * other.games - other.halves * one.games
}

pub spec fn is_ahead_by(one: Standing, other: Standing, percentage_points: Int) -> Bool {
  100 * margin(one, other) >= percentage_points * 2 * one.games * other.games
}

// One score less the other, in whole billionths of a percentage point.
pub spec fn gap_between(one: Standing, other: Standing) -> Int {
  1_000_000_000 * 50 * margin(one, other) / max(one.games * other.games, 1)
}

pub proof fn scores_are_ordered(high: Standing, middle: Standing, low: Standing) {
  claim if high.games > 0
      and middle.games > 0
      and low.games > 0
      and margin(high, middle) >= 0
      and margin(middle, low) >= 0 {
    margin(high, low) > 0
      or (margin(high, low) == 0 and margin(high, middle) == 0 and margin(middle, low) == 0)
  }

  prove margin(high, low) * middle.games
    == margin(high, middle) * low.games + margin(middle, low) * high.games
}

// If any two scores are far enough apart, so are the highest and the lowest.
pub proof fn extremes_are_furthest(
  best: Standing,
  one: Standing,
  other: Standing,
  worst: Standing,
  gap: Int,
) {
  require best.games > 0 and one.games > 0 and other.games > 0 and worst.games > 0
  require margin(best, one) >= 0 and is_ahead_by(one, other, gap) and margin(other, worst) >= 0
  claim is_ahead_by(best, worst, gap)

  prove margin(best, other) * one.games
    == margin(best, one) * other.games + margin(one, other) * best.games
  prove is_ahead_by(best, other, gap)
  prove margin(best, worst) * other.games
    == margin(best, other) * worst.games + margin(other, worst) * best.games
}
