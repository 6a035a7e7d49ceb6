// Pearls mark the forks where two well-tested moves have sharply different results.
import json { Json }
import ./branches { Branch, games_after, games_with, is_child_of, is_tally_for, longer_is_rarer }
import ./games { Play }
import ./standing {
  Standing, extremes_are_furthest, gap_between, is_ahead_by, margin, scores_are_ordered,
  standing_after, standing_of,
}
import ./tally { Tally }

pub type Enough = Int where 2 <= it <= 50
pub type Gap = Int where 5 <= it <= 60

// What earns a pearl: enough games for each move, and scores this many percentage points apart.
pub data Standard { enough: Enough = 8, gap: Gap = 25 }

Standard is Json

pub data Choice { sequence: List<Text>, tally: Tally }
pub data Pearl { better: Choice, worse: Choice }

pub fn Choice.move(self) -> Text { @sequence.last() else "" }

pub fn Pearl.id(self) -> Text { @better.sequence.join("\n") }

// The moves that were played before the choice.
pub fn Pearl.fork(self) -> List<Text> {
  claim result == fork_of(self)

  @better.sequence.first_items(max(@better.sequence.size - 1, 0))
}

// The scores are fractions, so they're compared by multiplying out, with no rounding.
fn lead(better: Tally, worse: Tally) -> Int {
  claim result == margin(standing_of(better), standing_of(worse))

  better.half_points() * worse.games() - worse.half_points() * better.games()
}

fn leads_by(better: Tally, worse: Tally, gap: Gap) -> Bool {
  claim result == is_ahead_by(standing_of(better), standing_of(worse), gap)

  50 * lead(better, worse) >= gap * better.games() * worse.games()
}

pub spec fn earns_pearl(better: Standing, worse: Standing, standard: Standard) -> Bool {
  better.games >= standard.enough
    and worse.games >= standard.enough
    and is_ahead_by(better, worse, standard.gap)
}

// A pearl never recommends a move that did no better than the other.
pub proof fn the_better_move_scored_more(better: Standing, worse: Standing, standard: Standard) {
  require earns_pearl(better, worse, standard)
  claim margin(better, worse) > 0
}

pub spec fn standing_with(all: [Play], fork: [Text], move: Text) -> Standing {
  standing_after(all, fork + [move])
}

// Whether some two moves from this fork are well tested and far enough apart.
pub spec fn deserves_pearl(fork: [Text], all: [Play], standard: Standard) -> Bool {
  any one: Text {
    any other: Text {
      earns_pearl(standing_with(all, fork, one), standing_with(all, fork, other), standard)
    }
  }
}

pub spec fn fork_of(pearl: Pearl) -> [Text] {
  pearl.better.sequence[..max(pearl.better.sequence.size - 1, 0)]
}

// All that a pearl promises, in terms of the recorded games.
pub spec fn is_genuine(pearl: Pearl, all: [Play], standard: Standard) -> Bool {
  (better, worse) = (pearl.better, pearl.worse)
  games_after(all, better.sequence) >= standard.enough
    and games_after(all, worse.sequence) >= standard.enough
    and is_tally_for(better.tally, all, better.sequence)
    and is_tally_for(worse.tally, all, worse.sequence)
    and better.sequence == fork_of(pearl) + [better.move()]
    and worse.sequence == fork_of(pearl) + [worse.move()]
    and is_ahead_by(standing_of(better.tally), standing_of(worse.tally), standard.gap)
}

// Its moves have the highest and the lowest scores of those at its fork that are well tested.
pub spec fn is_widest(pearl: Pearl, all: [Play], standard: Standard) -> Bool {
  every move: Text {
    rival = standing_with(all, fork_of(pearl), move)
    if rival.games >= standard.enough {
      is_picked_over(pearl.better, move, rival, margin(standing_of(pearl.better.tally), rival))
        and is_picked_over(pearl.worse, move, rival, margin(rival, standing_of(pearl.worse.tally)))
    }
  }
}

// Between equal scores, the more played move is picked, and then the one whose name sorts first.
pub spec fn is_picked_over(choice: Choice, move: Text, rival: Standing, further_out: Int) -> Bool {
  games = standing_of(choice.tally).games
  further_out > 0
    or (further_out == 0
      and (games > rival.games or (games == rival.games and choice.move() <= move)))
}

// A fork has one pearl at most, for the two moves that are furthest apart.
pub fn pearl_at(fork: Branch, standard: Standard) -> Pearl? {
  spec all = fork.all.value
  claim if result is none { not deserves_pearl(fork.sequence, all, standard) }
  claim if result is some(pearl) {
    fork_of(pearl) == fork.sequence
      and is_genuine(pearl, all, standard)
      and is_widest(pearl, all, standard)
  }

  children = fork.children()
  tallies = children.map(child => child.tally)
  prove every move: Text {
    if standing_with(all, fork.sequence, move).games > 0 {
      any at in 0..children.size {
        children[at].last_move() == move
          and standing_of(tallies[at]) == standing_with(all, fork.sequence, move)
      }
    }
  } by {
    prove games_with(all, fork.sequence, move) > 0
  }

  (better, worse) = try widest_pair(tallies, standard)
  Pearl { better: choice_of(children[better]), worse: choice_of(children[worse]) }
}

fn choice_of(branch: Branch) -> Choice { Choice { sequence: branch.sequence, tally: branch.tally } }

// Gives the positions of the best and the worst of the well-tested tallies, or of the first of
// them where they tie.
fn widest_pair(tallies: [Tally], standard: Standard) -> (Size, Size)? {
  claim if result is none {
    every one in tallies {
      every other in tallies {
        not earns_pearl(standing_of(one), standing_of(other), standard)
      }
    }
  }

  claim if result is some((best, worst)) {
    best < tallies.size
      and worst < tallies.size
      and earns_pearl(standing_of(tallies[best]), standing_of(tallies[worst]), standard)
      and every at in 0..tallies.size { is_between(at, best, worst, tallies, standard) }
  }

  first = try tallies.find_where(tally => tally.games() >= standard.enough)
  var best = first, worst = first
  for at, tally in tallies {
    invariant best < tallies.size
      and standing_of(tallies[best]).games >= standard.enough
      and best <= max(at, first)
    invariant worst < tallies.size
      and standing_of(tallies[worst]).games >= standard.enough
      and worst <= max(at, first)
    invariant every done in 0..at { is_between(done, best, worst, tallies, standard) }

    if tally.games() < standard.enough { continue }
    prove every done in 0..at {
      is_between(
        done,
        if margin(standing_of(tally), standing_of(tallies[best])) > 0 { at } else { best },
        if margin(standing_of(tallies[worst]), standing_of(tally)) > 0 { at } else { worst },
        tallies,
        standard,
      )
    } by {
      scores_are_ordered(standing_of(tally), standing_of(tallies[best]), standing_of(tallies[done]))
      scores_are_ordered(
        standing_of(tallies[done]),
        standing_of(tallies[worst]),
        standing_of(tally),
      )
    }

    if lead(tally, tallies[best]) > 0 { best = at }
    if lead(tallies[worst], tally) > 0 { worst = at }
  }

  if leads_by(tallies[best], tallies[worst], standard.gap) { return (best, worst) }
  prove every one in tallies {
    every other in tallies {
      not earns_pearl(standing_of(one), standing_of(other), standard)
    }
  } by {
    if earns_pearl(standing_of(one), standing_of(other), standard) {
      extremes_are_furthest(
        standing_of(tallies[best]),
        standing_of(one),
        standing_of(other),
        standing_of(tallies[worst]),
        standard.gap,
      )
    }
  }

  none
}

spec fn is_between(at: Int, best: Int, worst: Int, tallies: [Tally], standard: Standard) -> Bool {
  rival = standing_of(tallies[at])
  (below, above) =
    (margin(standing_of(tallies[best]), rival), margin(rival, standing_of(tallies[worst])))
  rival.games < standard.enough
    or ((below > 0 or (below == 0 and best <= at)) and (above > 0 or (above == 0 and worst <= at)))
}

// The wider gap comes first, then the pearl with more games, and then the one whose better move's
// sequence sorts first.
pub spec fn is_listed_before(one: Pearl, other: Pearl) -> Bool {
  (a, b) = (standing_of(one.better.tally), standing_of(one.worse.tally))
  (c, d) = (standing_of(other.better.tally), standing_of(other.worse.tally))
  if gap_between(a, b) != gap_between(c, d) { return gap_between(a, b) > gap_between(c, d) }
  if a.games + b.games != c.games + d.games { return a.games + b.games > c.games + d.games }
  one.better.sequence <= other.better.sequence
}

// Each fork from `start` onward that deserves a pearl has just one, and there are no others.
pub spec fn are_all_the_pearls(
  pearls: [Pearl],
  start: [Text],
  all: [Play],
  standard: Standard,
) -> Bool {
  (every pearl in pearls {
    fork_of(pearl).starts_with(start)
      and is_genuine(pearl, all, standard)
      and is_widest(pearl, all, standard)
  })
    and have_different_forks(pearls)
    and every fork: List<Text> {
      if fork.starts_with(start) and deserves_pearl(fork, all, standard) { has_pearl(pearls, fork) }
    }
}

pub spec fn have_different_forks(pearls: [Pearl]) -> Bool {
  every i, one in pearls {
    every j, other in pearls { i == j or fork_of(one) != fork_of(other) }
  }
}

pub spec fn has_pearl(pearls: [Pearl], fork: [Text]) -> Bool {
  any pearl in pearls { fork_of(pearl) == fork }
}

// Every pearl from this branch onward, however deep it lies. The widest gaps come first.
pub fn pearls_in(branch: Branch, standard: Standard) -> List<Pearl> {
  claim are_all_the_pearls(result, branch.sequence, branch.all.value, standard)
  claim every later in 0..result.size {
    every earlier in 0..later { is_listed_before(result[earlier], result[later]) }
  }

  in_order(search(branch, standard))
}

fn search(branch: Branch, standard: Standard) -> List<Pearl> {
  spec all = branch.all.value
  claim are_all_the_pearls(result, branch.sequence, all, standard)

  var pearls = List<Pearl>(), waiting: List<Branch> = [branch]
  while waiting.pop() is some(fork) {
    invariant every other in waiting {
      identical(other.all, branch.all) and other.sequence.starts_with(branch.sequence)
    }

    invariant every pearl in pearls {
      fork_of(pearl).starts_with(branch.sequence)
        and is_genuine(pearl, all, standard)
        and is_widest(pearl, all, standard)
    }

    // No fork is reached twice.
    invariant have_different_forks(pearls) and are_apart(waiting)
    invariant every pearl in pearls { not leads_to(waiting, fork_of(pearl)) }

    // None is missed.
    invariant every sequence: List<Text> {
      if sequence.starts_with(branch.sequence) and deserves_pearl(sequence, all, standard) {
        has_pearl(pearls, sequence) or leads_to(waiting, sequence)
      }
    }

    if pearl_at(fork, standard) is some(pearl) { pearls.push(pearl) }
    waiting.append(worth_searching(fork, standard))
  }

  pearls
}

spec fn leads_to(branches: [Branch], sequence: [Text]) -> Bool {
  any branch in branches { sequence.starts_with(branch.sequence) }
}

spec fn are_apart(branches: [Branch]) -> Bool {
  every i, one in branches {
    every j, other in branches { i == j or not one.sequence.starts_with(other.sequence) }
  }
}

// The next moves that have games enough for a pearl further on.
fn worth_searching(fork: Branch, standard: Standard) -> List<Branch> {
  spec all = fork.all.value
  spec depth = fork.sequence.size
  claim every child in result { is_child_of(child, fork) }
  claim are_apart(result)
  claim every sequence: List<Text> {
    if sequence.starts_with(fork.sequence)
        and sequence.size > depth
        and deserves_pearl(sequence, all, standard) {
      leads_to(result, sequence)
    }
  }

  children = fork.children()
  prove are_apart(children)
  prove every sequence: List<Text> {
    if sequence.starts_with(fork.sequence)
        and sequence.size > depth
        and deserves_pearl(sequence, all, standard) {
      any child in children {
        sequence.starts_with(child.sequence) and child.tally.games() >= 2 * standard.enough
      }
    }
  } by {
    a_pearl_takes_twice_enough(sequence, all, standard)
    longer_is_rarer(all, fork.sequence + [sequence[depth]], sequence)
    prove games_with(all, fork.sequence, sequence[depth]) >= 2 * standard.enough
  }

  children.filter(child => child.tally.games() >= 2 * standard.enough)
}

proof fn a_pearl_takes_twice_enough(fork: [Text], all: [Play], standard: Standard) {
  require deserves_pearl(fork, all, standard)
  claim games_after(all, fork) >= 2 * standard.enough

  prove every one: Text {
    every other: Text {
      if earns_pearl(standing_with(all, fork, one), standing_with(all, fork, other), standard) {
        games_after(all, fork) >= 2 * standard.enough
      }
    }
  } by {
    two_moves_share_no_game(all, fork, one, other)
  }
}

proof fn two_moves_share_no_game(all: [Play], fork: [Text], one: Text, other: Text) {
  claim one == other
    or games_with(all, fork, one) + games_with(all, fork, other) <= games_after(all, fork)
}

fn in_order(pearls: [Pearl]) -> List<Pearl> {
  claim is_permutation(result, pearls)
  claim every later in 0..result.size {
    every earlier in 0..later { is_listed_before(result[earlier], result[later]) }
  }

  var ranked = pearls.map(pearl => (rank(pearl), pearl))
  ranked.sort_by(entry => entry.0)
  prove every later in 0..ranked.size {
    every earlier in 0..later { ranked[earlier].0 <= ranked[later].0 }
  }

  prove every later in 0..ranked.size {
    every earlier in 0..later { is_listed_before(ranked[earlier].1, ranked[later].1) }
  }

  ranked.map(entry => entry.1)
}

// The gap is in billionths of a point. In floats, two gaps that are equal could come out different.
fn rank(pearl: Pearl) -> (i128, Int, List<Text>) {
  claim result.0 == -gap_between(standing_of(pearl.better.tally), standing_of(pearl.worse.tally))
  claim result.1 == -standing_of(pearl.better.tally).games - standing_of(pearl.worse.tally).games
  claim result.2 == pearl.better.sequence

  (better, worse) = (pearl.better.tally, pearl.worse.tally)
  gap = 50_000_000_000 * i128(lead(better, worse)) / max(better.games() * worse.games(), 1)
  (-gap, -(better.games() + worse.games()), pearl.better.sequence)
}
