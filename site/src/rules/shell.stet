// Grows the chambers that are shown around one sequence of moves.
import ./branches { Branch, is_tally_for }
import ./games { Play }
import ./tally { Tally }

// A chamber that has less than one in this many of the shell's games would be thinner than its
// walls.
const thinnest = 400

pub data Chamber {
  sequence: List<Text>,
  tally: Tally,
  ended: Int,  // How many of its games went no further.
  // Think of all the games in a row, with those that begin alike side by side. This chamber's are
  // next to each other there, and this many come before them.
  start: Int,
}

pub data Shell {
  trail: List<Chamber>,  // The chambers that lead to the heart, from before the first move.
  heart: Chamber,
  chambers: List<Chamber>,  // What flares out from the heart, a ring for each move.
}

pub fn Chamber.move(self) -> Text { @sequence.last() else "Start" }

// No move has a line break in it, so this tells any two chambers apart.
pub fn Chamber.id(self) -> Text { @sequence.join("\n") }

pub fn Shell.root(self) -> Chamber { @trail.first() else @heart }

pub fn Shell.rings(self) -> Int {
  @chambers.map(chamber => chamber.sequence.size - @heart.sequence.size).max() else 1
}

pub spec fn is_exact(chamber: Chamber, all: [Play]) -> Bool {
  is_tally_for(chamber.tally, all, chamber.sequence)
    and chamber.ended == all.count(play => play.moves.value == chamber.sequence)
}

data Placed { branch: Branch, start: Int }

fn Placed.chamber(self) -> Chamber {
  claim is_exact(result, @branch.all.value) and result.sequence == @branch.sequence

  Chamber {
    sequence: @branch.sequence,
    tally: @branch.tally,
    ended: @branch.ended().games(),
    start: @start,
  }
}

fn Placed.children(self) -> List<Placed> {
  claim every child in result { identical(child.branch.all, @branch.all) }

  var placed = List<Placed>(), start = @start
  for branch in @branch.children() {
    placed.push(Placed { branch, start })
    start += branch.tally.games()
  }

  placed
}

// The heart is as much of `moves` as some game played.
pub fn grow(trunk: Branch, moves: [Text], rings: Int) -> Shell {
  claim is_exact(result.heart, trunk.all.value)
  claim every chamber in result.trail { is_exact(chamber, trunk.all.value) }
  claim every chamber in result.chambers { is_exact(chamber, trunk.all.value) }

  var heart = Placed { branch: trunk, start: 0 }, trail = List<Chamber>()
  for move in moves {
    invariant identical(heart.branch.all, trunk.all)

    children = heart.children()
    next = children.first_where(child => child.branch.last_move() == move) else break
    trail.push(heart.chamber())
    heart = next
  }

  Shell { trail, heart: heart.chamber(), chambers: flare(heart, rings, heart.branch.tally.games()) }
}

fn flare(parent: Placed, rings: Int, whole: Int) -> List<Chamber> {
  claim every chamber in result { is_exact(chamber, parent.branch.all.value) }

  var chambers = List<Chamber>()
  if rings <= 0 { return chambers }
  for child in parent.children() {
    if child.branch.tally.games() * thinnest < whole { break }
    chambers.push(child.chamber())
    chambers.append(flare(child, rings - 1, whole))
  }

  chambers
}
