// Finds every pearl from a branch onward, and puts them in order.
import ./branches { Branch, games_after, games_with, is_child_of, longer_is_rarer }
import ./games { Play }
import ./pearls {
  Pearl, Standard, deserves_pearl, earns_pearl, fork_of, is_genuine, is_widest, lead, pearl_at,
  standing_with,
}
import ./standing { gap_between, standing_of }

// The wider gap comes first, then the pearl with more games, and then the one whose better move's
// sequence sorts first.
pub spec fn is_listed_before(one: Pearl, other: Pearl) -> Bool {
  (a, b) = (standing_of(one.better.tally), standing_of(one.worse.tally))
  (c, d) = (standing_of(other.better.tally), standing_of(other.worse.tally))
  if gap_between(a, b) != gap_between(c, d) { return gap_between(a, b) > gap_between(c, d) }
  if a.games + b.games != c.games + d.games { return a.games + b.games > c.games + d.games }
  one.better.sequence <= other.better.sequence
}

// Each fork from `start` onward that deserves a pearl has just one, and there are no others.
pub spec fn are_all_the_pearls(
  pearls: [Pearl],
  start: [Text],
  all: [Play],
  standard: Standard,
) -> Bool {
  (every pearl in pearls {
    fork_of(pearl).starts_with(start)
      and is_genuine(pearl, all, standard)
      and is_widest(pearl, all, standard)
  })
    and have_different_forks(pearls)
    and every fork: List<Text> {
      if fork.starts_with(start) and deserves_pearl(fork, all, standard) { has_pearl(pearls, fork) }
    }
}

pub spec fn have_different_forks(pearls: [Pearl]) -> Bool {
  every i, one in pearls {
    every j, other in pearls { i == j or fork_of(one) != fork_of(other) }
  }
}

pub spec fn has_pearl(pearls: [Pearl], fork: [Text]) -> Bool {
  any pearl in pearls { fork_of(pearl) == fork }
}

// Every pearl from this branch onward, however deep it lies. The widest gaps come first.
pub fn pearls_in(branch: Branch, standard: Standard) -> List<Pearl> {
  claim are_all_the_pearls(result, branch.sequence, branch.all.value, standard)
  claim every later in 0..result.size {
    every earlier in 0..later { is_listed_before(result[earlier], result[later]) }
  }

  in_order(search(branch, standard))
}

fn search(branch: Branch, standard: Standard) -> List<Pearl> {
  spec all = branch.all.value
  claim are_all_the_pearls(result, branch.sequence, all, standard)

  var pearls = List<Pearl>(), waiting: List<Branch> = [branch]
  while waiting.pop() is some(fork) {
    invariant every other in waiting {
      identical(other.all, branch.all) and other.sequence.starts_with(branch.sequence)
    }

    invariant every pearl in pearls {
      fork_of(pearl).starts_with(branch.sequence)
        and is_genuine(pearl, all, standard)
        and is_widest(pearl, all, standard)
    }

    // No fork is reached twice.
    invariant have_different_forks(pearls) and are_apart(waiting)
    invariant every pearl in pearls { not leads_to(waiting, fork_of(pearl)) }

    // None is missed.
    invariant every sequence: List<Text> {
      if sequence.starts_with(branch.sequence) and deserves_pearl(sequence, all, standard) {
        has_pearl(pearls, sequence) or leads_to(waiting, sequence)
      }
    }

    if pearl_at(fork, standard) is some(pearl) { pearls.push(pearl) }
    waiting.append(worth_searching(fork, standard))
  }

  pearls
}

spec fn leads_to(branches: [Branch], sequence: [Text]) -> Bool {
  any branch in branches { sequence.starts_with(branch.sequence) }
}

spec fn are_apart(branches: [Branch]) -> Bool {
  every i, one in branches {
    every j, other in branches { i == j or not one.sequence.starts_with(other.sequence) }
  }
}

// The next moves that have games enough for a pearl further on.
fn worth_searching(fork: Branch, standard: Standard) -> List<Branch> {
  spec all = fork.all.value
  spec depth = fork.sequence.size
  claim every child in result { is_child_of(child, fork) }
  claim are_apart(result)
  claim every sequence: List<Text> {
    if sequence.starts_with(fork.sequence)
        and sequence.size > depth
        and deserves_pearl(sequence, all, standard) {
      leads_to(result, sequence)
    }
  }

  children = fork.children()
  prove are_apart(children)
  prove every sequence: List<Text> {
    if sequence.starts_with(fork.sequence)
        and sequence.size > depth
        and deserves_pearl(sequence, all, standard) {
      any child in children {
        sequence.starts_with(child.sequence) and child.tally.games() >= 2 * standard.enough
      }
    }
  } by {
    a_pearl_takes_twice_enough(sequence, all, standard)
    longer_is_rarer(all, fork.sequence + [sequence[depth]], sequence)
    prove games_with(all, fork.sequence, sequence[depth]) >= 2 * standard.enough
  }

  children.filter(child => child.tally.games() >= 2 * standard.enough)
}

proof fn a_pearl_takes_twice_enough(fork: [Text], all: [Play], standard: Standard) {
  require deserves_pearl(fork, all, standard)
  claim games_after(all, fork) >= 2 * standard.enough

  prove every one: Text {
    every other: Text {
      if earns_pearl(standing_with(all, fork, one), standing_with(all, fork, other), standard) {
        games_after(all, fork) >= 2 * standard.enough
      }
    }
  } by {
    two_moves_share_no_game(all, fork, one, other)
  }
}

proof fn two_moves_share_no_game(all: [Play], fork: [Text], one: Text, other: Text) {
  claim one == other
    or games_with(all, fork, one) + games_with(all, fork, other) <= games_after(all, fork)
}

fn in_order(pearls: [Pearl]) -> List<Pearl> {
  claim is_permutation(result, pearls)
  claim every later in 0..result.size {
    every earlier in 0..later { is_listed_before(result[earlier], result[later]) }
  }

  var ranked = pearls.map(pearl => (rank(pearl), pearl))
  ranked.sort_by(entry => entry.0)
  prove every entry in ranked { is_rank_of(entry.0, entry.1) }
  prove every later in 0..ranked.size {
    every earlier in 0..later { is_listed_before(ranked[earlier].1, ranked[later].1) }
  } by {
    ranks_keep_order(ranked[earlier], ranked[later])
  }

  ranked.map(entry => entry.1)
}

type Rank = (i128, Int, List<Text>)

// The gap is in billionths of a point. In floats, two gaps that are equal could come out different.
fn rank(pearl: Pearl) -> Rank {
  claim is_rank_of(result, pearl)

  (better, worse) = (pearl.better.tally, pearl.worse.tally)
  gap = 50_000_000_000 * i128(lead(better, worse)) / max(better.games() * worse.games(), 1)
  (-gap, -(better.games() + worse.games()), pearl.better.sequence)
}

spec fn is_rank_of(key: Rank, pearl: Pearl) -> Bool {
  (better, worse) = (standing_of(pearl.better.tally), standing_of(pearl.worse.tally))
  key.0 == -gap_between(better, worse)
    and key.1 == -(better.games + worse.games)
    and key.2 == pearl.better.sequence
}

proof fn ranks_keep_order(one: (Rank, Pearl), other: (Rank, Pearl)) {
  require is_rank_of(one.0, one.1) and is_rank_of(other.0, other.1) and one.0 <= other.0
  claim is_listed_before(one.1, other.1)
}
