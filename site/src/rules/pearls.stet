// Pearls mark the forks where two well-tested moves have sharply different results.
import json { Json }
import ./branches { Branch, games_after, games_with, is_tally_for }
import ./games { Play }
import ./standing {
  Standing, extremes_are_furthest, is_ahead_by, margin, scores_are_ordered, standing_after,
  standing_of,
}
import ./tally { Tally }

pub type Enough = Int where 2 <= it <= 50
pub type Gap = Int where 5 <= it <= 60

// What earns a pearl: enough games for each move, and scores this many percentage points apart.
pub data Standard { enough: Enough = 8, gap: Gap = 25 }

Standard is Json

pub data Choice { sequence: List<Text>, tally: Tally }
pub data Pearl { better: Choice, worse: Choice }

pub fn Choice.move(self) -> Text { @sequence.last() else "" }

pub fn Pearl.id(self) -> Text { @better.sequence.join("\n") }

// The moves that were played before the choice.
pub fn Pearl.fork(self) -> List<Text> {
  claim result == fork_of(self)

  @better.sequence.first_items(max(@better.sequence.size - 1, 0))
}

// The scores are fractions, so they're compared by multiplying out, with no rounding.
pub fn lead(better: Tally, worse: Tally) -> Int {
  claim result == margin(standing_of(better), standing_of(worse))

  better.half_points() * worse.games() - worse.half_points() * better.games()
}

fn leads_by(better: Tally, worse: Tally, gap: Gap) -> Bool {
  claim result == is_ahead_by(standing_of(better), standing_of(worse), gap)

  50 * lead(better, worse) >= gap * better.games() * worse.games()
}

pub spec fn earns_pearl(better: Standing, worse: Standing, standard: Standard) -> Bool {
  better.games >= standard.enough
    and worse.games >= standard.enough
    and is_ahead_by(better, worse, standard.gap)
}

pub spec fn standing_with(all: [Play], fork: [Text], move: Text) -> Standing {
  standing_after(all, fork + [move])
}

// Whether some two moves from this fork are well tested and far enough apart.
pub spec fn deserves_pearl(fork: [Text], all: [Play], standard: Standard) -> Bool {
  any one: Text {
    any other: Text {
      earns_pearl(standing_with(all, fork, one), standing_with(all, fork, other), standard)
    }
  }
}

pub spec fn fork_of(pearl: Pearl) -> [Text] {
  pearl.better.sequence[..max(pearl.better.sequence.size - 1, 0)]
}

// All that a pearl promises, in terms of the recorded games.
pub spec fn is_genuine(pearl: Pearl, all: [Play], standard: Standard) -> Bool {
  (better, worse) = (pearl.better, pearl.worse)
  games_after(all, better.sequence) >= standard.enough
    and games_after(all, worse.sequence) >= standard.enough
    and is_tally_for(better.tally, all, better.sequence)
    and is_tally_for(worse.tally, all, worse.sequence)
    and better.sequence == fork_of(pearl) + [better.move()]
    and worse.sequence == fork_of(pearl) + [worse.move()]
    and is_ahead_by(standing_of(better.tally), standing_of(worse.tally), standard.gap)
}

// A pearl never recommends a move that did no better than the other.
pub proof fn the_better_move_scored_more(pearl: Pearl, all: [Play], standard: Standard) {
  require is_genuine(pearl, all, standard)
  claim margin(
    standing_after(all, pearl.better.sequence),
    standing_after(all, pearl.worse.sequence),
  ) > 0
}

// Its moves have the highest and the lowest scores of those at its fork that are well tested.
pub spec fn is_widest(pearl: Pearl, all: [Play], standard: Standard) -> Bool {
  every move: Text {
    rival = standing_with(all, fork_of(pearl), move)
    if rival.games >= standard.enough {
      is_picked_over(pearl.better, move, rival, margin(standing_of(pearl.better.tally), rival))
        and is_picked_over(pearl.worse, move, rival, margin(rival, standing_of(pearl.worse.tally)))
    }
  }
}

// Between equal scores, the more played move is picked, and then the one whose name sorts first.
pub spec fn is_picked_over(choice: Choice, move: Text, rival: Standing, further_out: Int) -> Bool {
  games = standing_of(choice.tally).games
  further_out > 0
    or (further_out == 0
      and (games > rival.games or (games == rival.games and choice.move() <= move)))
}

// A fork has one pearl at most, for the two moves that are furthest apart.
pub fn pearl_at(fork: Branch, standard: Standard) -> Pearl? {
  spec all = fork.all.value
  claim if result is none { not deserves_pearl(fork.sequence, all, standard) }
  claim if result is some(pearl) {
    fork_of(pearl) == fork.sequence
      and is_genuine(pearl, all, standard)
      and is_widest(pearl, all, standard)
  }

  children = fork.children()
  tallies = children.map(child => child.tally)
  prove every move: Text {
    if standing_with(all, fork.sequence, move).games > 0 {
      any at in 0..children.size {
        children[at].last_move() == move
          and standing_of(tallies[at]) == standing_with(all, fork.sequence, move)
      }
    }
  } by {
    prove games_with(all, fork.sequence, move) > 0
  }

  (better, worse) = try widest_pair(tallies, standard)
  Pearl { better: choice_of(children[better]), worse: choice_of(children[worse]) }
}

fn choice_of(branch: Branch) -> Choice { Choice { sequence: branch.sequence, tally: branch.tally } }

// Gives the positions of the best and the worst of the well-tested tallies, or of the first of
// them where they tie.
fn widest_pair(tallies: [Tally], standard: Standard) -> (Size, Size)? {
  spec scores = tallies.map(tally => standing_of(tally))
  claim if result is none {
    every one in scores {
      every other in scores { not earns_pearl(one, other, standard) }
    }
  }

  claim if result is some((best, worst)) {
    best < tallies.size
      and worst < tallies.size
      and earns_pearl(scores[best], scores[worst], standard)
      and every at in 0..tallies.size { is_between(at, best, worst, scores, standard) }
  }

  first = try tallies.find_where(tally => tally.games() >= standard.enough)
  var best = first, worst = first
  for at, tally in tallies {
    invariant best <= max(at, first)
      and best < scores.size
      and scores[best].games >= standard.enough
    invariant worst <= max(at, first)
      and worst < scores.size
      and scores[worst].games >= standard.enough

    // No well-tested move so far is above the best or below the worst.
    invariant every done in 0..at { is_between(done, best, worst, scores, standard) }

    if tally.games() < standard.enough { continue }
    spec (high, low) = (scores[best], scores[worst])
    if lead(tally, tallies[best]) > 0 { best = at }
    if lead(tallies[worst], tally) > 0 { worst = at }
    prove every done in 0..at { is_between(done, best, worst, scores, standard) } by {
      scores_are_ordered(scores[at], high, scores[done])
      scores_are_ordered(scores[done], low, scores[at])
    }
  }

  if leads_by(tallies[best], tallies[worst], standard.gap) { return (best, worst) }
  prove every one in scores {
    every other in scores { not earns_pearl(one, other, standard) }
  } by {
    if earns_pearl(one, other, standard) {
      extremes_are_furthest(scores[best], one, other, scores[worst], standard.gap)
    }
  }

  none
}

spec fn is_between(at: Int, best: Int, worst: Int, scores: [Standing], standard: Standard) -> Bool {
  (below, above) = (margin(scores[best], scores[at]), margin(scores[at], scores[worst]))
  scores[at].games < standard.enough
    or ((below > 0 or (below == 0 and best <= at)) and (above > 0 or (above == 0 and worst <= at)))
}
