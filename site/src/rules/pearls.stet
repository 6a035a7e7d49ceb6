// Pearls mark the forks where two well-tested moves have sharply different results.
import json { Json }
import ./branches { Branch, begins_with, is_tally_for }
import ./games { Play }
import ./tally { Tally }

pub type Enough = Int where 2 <= it <= 50
pub type Gap = Int where 5 <= it <= 60

// What earns a pearl: enough games for each move, and scores this many percentage points apart.
pub data Standard { enough: Enough = 8, gap: Gap = 25 }

Standard is Json

pub data Choice { sequence: List<Text>, tally: Tally }
pub data Pearl { better: Choice, worse: Choice }

pub fn Choice.move(self) -> Text { @sequence.last() else "" }

pub fn Pearl.id(self) -> Text { @better.sequence.join("\n") }

// The moves that were played before the choice.
pub fn Pearl.fork(self) -> List<Text> {
  @better.sequence.first_items(max(@better.sequence.size - 1, 0))
}

// How far apart the scores are, in percentage points. This only puts pearls in order.
fn spread(better: Tally, worse: Tally) -> F64 { 100.0 * (better.share() - worse.share()) }

// The scores are fractions, so they're compared by multiplying out, with no rounding.
fn leads_by(better: Tally, worse: Tally, gap: Gap) -> Bool {
  lead = better.half_points() * worse.games() - worse.half_points() * better.games()
  50 * lead >= gap * better.games() * worse.games()
}

fn earns_pearl(better: Tally, worse: Tally, standard: Standard) -> Bool {
  better.games() >= standard.enough
    and worse.games() >= standard.enough
    and leads_by(better, worse, standard.gap)
}

// All that a pearl promises, in terms of the recorded games.
pub spec fn is_genuine(pearl: Pearl, all: [Play], standard: Standard) -> Bool {
  (better, worse) = (pearl.better, pearl.worse)
  all.count(play => begins_with(play, better.sequence)) >= standard.enough
    and all.count(play => begins_with(play, worse.sequence)) >= standard.enough
    and is_tally_for(better.tally, all, better.sequence)
    and is_tally_for(worse.tally, all, worse.sequence)
    and are_alternatives(better.sequence, worse.sequence)
    and leads_by(better.tally, worse.tally, standard.gap)
}

spec fn are_alternatives(one: [Text], other: [Text]) -> Bool {
  one.size > 0 and one.size == other.size and one[..one.size - 1] == other[..other.size - 1]
}

// A pearl never recommends a move that did no better than the other.
pub proof fn the_better_move_scored_more(better: Tally, worse: Tally, standard: Standard) {
  require earns_pearl(better, worse, standard)
  claim better.half_points() * worse.games() > worse.half_points() * better.games()
}

// A fork has one pearl at most, for the two moves that are furthest apart.
pub fn pearl_at(fork: Branch, standard: Standard) -> Pearl? {
  claim if result is some(pearl) { is_genuine(pearl, fork.all.value, standard) }

  children = fork.children()
  (better, worse) = try widest_pair(children.map(child => child.tally), standard)
  Pearl { better: choice_of(children[better]), worse: choice_of(children[worse]) }
}

fn choice_of(branch: Branch) -> Choice { Choice { sequence: branch.sequence, tally: branch.tally } }

// Gives the positions of the better and the worse tally.
fn widest_pair(tallies: [Tally], standard: Standard) -> (Size, Size)? {
  claim (result is none) == (every one in tallies {
    every other in tallies { not earns_pearl(one, other, standard) }
  })

  claim if result is some((better, worse)) {
    better < tallies.size
      and worse < tallies.size
      and earns_pearl(tallies[better], tallies[worse], standard)
  }

  var widest: (Size, Size)? = none
  for at, better in tallies {
    if better.games() < standard.enough { continue }
    for other_at, worse in tallies {
      if not earns_pearl(better, worse, standard) { continue }
      if widest is some((a, b)) and spread(tallies[a], tallies[b]) >= spread(better, worse) {
        continue
      }

      widest = (at, other_at)
    }
  }

  widest
}

// Every pearl from this branch onward, however deep it lies. The widest gaps come first.
pub fn pearls_in(branch: Branch, standard: Standard) -> List<Pearl> {
  claim every pearl in result { is_genuine(pearl, branch.all.value, standard) }

  var pearls = List<Pearl>(), waiting: List<Branch> = [branch]
  while waiting.pop() is some(fork) {
    invariant every other in waiting { identical(other.all, branch.all) }
    invariant every pearl in pearls { is_genuine(pearl, branch.all.value, standard) }

    if pearl_at(fork, standard) is some(pearl) { pearls.push(pearl) }
    for child in fork.children() {
      if child.tally.games() >= 2 * standard.enough { waiting.push(child) }
    }
  }

  pearls.sorted_by(pearl => -spread(pearl.better.tally, pearl.worse.tally))
}
