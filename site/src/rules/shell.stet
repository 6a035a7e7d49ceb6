// Grows the chambers that are shown around one sequence of moves.
import ./branches {
  Branch, games_after, games_with, is_child_of, is_longest_played, is_tally_for, longer_is_rarer,
  stops_at_an_unplayed_move,
}
import ./games { Play }
import ./tally { Tally }

// A chamber that has less than one in this many of the shell's games would be thinner than its
// walls.
const thinnest = 400

pub data Chamber {
  sequence: List<Text>,
  tally: Tally,
  ended: Int,  // How many of its games went no further.
  // Think of all the games in a row, with those that begin alike side by side. This chamber's are
  // next to each other there, and this many come before them.
  start: Int,
}

pub data Shell {
  trail: List<Chamber>,  // The chambers that lead to the heart, from before the first move.
  heart: Chamber,
  chambers: List<Chamber>,  // What flares out from the heart, a ring for each move.
}

pub fn Chamber.move(self) -> Text { @sequence.last() else "Start" }

// No move has a line break in it, so this tells any two chambers apart.
pub fn Chamber.id(self) -> Text { @sequence.join("\n") }

pub fn Shell.root(self) -> Chamber { @trail.first() else @heart }

pub fn Shell.rings(self) -> Int {
  @chambers.map(chamber => chamber.sequence.size - @heart.sequence.size).max() else 1
}

pub spec fn is_exact(chamber: Chamber, all: [Play]) -> Bool {
  is_tally_for(chamber.tally, all, chamber.sequence)
    and chamber.ended == all.count(play => play.moves.value == chamber.sequence)
}

// Whether a sequence is shown outside a heart that has `whole` games.
pub spec fn is_in_view(
  sequence: [Text],
  heart: [Text],
  rings: Int,
  whole: Int,
  all: [Play],
) -> Bool {
  sequence.starts_with(heart)
    and heart.size < sequence.size <= heart.size + rings
    and games_after(all, sequence) > 0
    and 400 * games_after(all, sequence) >= whole
}

// Every sequence that's in view has a chamber, and no other has one.
pub spec fn fills_the_view(
  chambers: [Chamber],
  heart: [Text],
  rings: Int,
  whole: Int,
  all: [Play],
) -> Bool {
  (every chamber in chambers { is_in_view(chamber.sequence, heart, rings, whole, all) })
    and every sequence: List<Text> {
      if is_in_view(sequence, heart, rings, whole, all) { has_chamber(chambers, sequence) }
    }
}

pub spec fn has_chamber(chambers: [Chamber], sequence: [Text]) -> Bool {
  any chamber in chambers { chamber.sequence == sequence }
}

// It's inside the chamber that it flares from, and clear of the games that end there.
pub spec fn lies_within(chamber: Chamber, source: Chamber) -> Bool {
  chamber.sequence.size > source.sequence.size
    and source.start <= chamber.start
    and chamber.start + chamber.tally.games() <= source.start + source.tally.games() - source.ended
}

// A chamber either flares from an earlier one, or lies wholly past it.
pub spec fn is_laid_after(later: Chamber, earlier: Chamber) -> Bool {
  if later.sequence.starts_with(earlier.sequence) {
    lies_within(later, earlier)
  } else {
    earlier.start + earlier.tally.games() <= later.start
  }
}

pub spec fn is_laid_out(chambers: [Chamber]) -> Bool {
  every later in 0..chambers.size {
    every earlier in 0..later { is_laid_after(chambers[later], chambers[earlier]) }
  }
}

data Placed { branch: Branch, start: Int }

spec fn Placed.end(self) -> Int { @start + @branch.tally.games() }

// Where the games that go on stop, and those that end here begin.
spec fn Placed.lip(self) -> Int {
  @end() - @branch.all.count(play => play.moves.value == @branch.sequence)
}

fn Placed.chamber(self) -> Chamber {
  claim is_exact(result, @branch.all.value) and result.sequence == @branch.sequence
  claim result.start == @start
    and result.tally == @branch.tally
    and result.ended == @branch.ended().games()

  Chamber {
    sequence: @branch.sequence,
    tally: @branch.tally,
    ended: @branch.ended().games(),
    start: @start,
  }
}

fn Placed.children(self) -> List<Placed> {
  claim every child in result {
    is_child_of(child.branch, @branch) and @start <= child.start and child.end() <= @lip()
  }

  claim every later in 0..result.size {
    every earlier in 0..later {
      result[earlier].branch.tally.games() >= result[later].branch.tally.games()
        and result[earlier].branch.last_move() != result[later].branch.last_move()
        and result[earlier].end() <= result[later].start
    }
  }

  claim every move: Text {
    if games_with(@branch.all.value, @branch.sequence, move) > 0 {
      any child in result { child.branch.last_move() == move }
    }
  }

  var placed = List<Placed>(), start = @start
  branches = @branch.children()
  for at, branch in branches {
    invariant placed.size == at
      and every done in 0..at { identical(placed[done].branch, branches[done]) }
    invariant start == @start + branches[..at].sum(done => done.tally.games()) and @start <= start
    invariant every child in placed { @start <= child.start and child.end() <= start }

    placed.push(Placed { branch, start })
    start += branch.tally.games()
  }

  placed
}

// The heart is as much of `moves` as some game played.
pub fn grow(trunk: Branch, moves: [Text], rings: Int) -> Shell {
  claim is_longest_played(result.heart.sequence, trunk.sequence + moves, trunk.all.value)

  // The trail has each step on the way to the heart.
  claim trunk.sequence.size + result.trail.size == result.heart.sequence.size
  claim every at, chamber in result.trail { chamber.sequence == trunk.sequence + moves[..at] }

  claim fills_the_view(
    result.chambers,
    result.heart.sequence,
    rings,
    result.heart.tally.games(),
    trunk.all.value,
  )

  // No sequence has two chambers, and no chamber covers another's games.
  claim every later in 0..result.chambers.size {
    every earlier in 0..later {
      result.chambers[earlier].sequence != result.chambers[later].sequence
    }
  }

  claim is_laid_out(result.chambers)
  claim every chamber in result.chambers { lies_within(chamber, result.heart) }

  claim is_exact(result.heart, trunk.all.value)
  claim every chamber in result.trail { is_exact(chamber, trunk.all.value) }
  claim every chamber in result.chambers { is_exact(chamber, trunk.all.value) }

  var heart = Placed { branch: trunk, start: 0 }, trail = List<Chamber>()
  for at, move in moves {
    invariant identical(heart.branch.all, trunk.all)
    invariant heart.branch.sequence == trunk.sequence + moves[..at] and trail.size == at

    children = heart.children()
    next = children.first_where(child => child.branch.last_move() == move) else {
      proof stops_at_an_unplayed_move(heart.branch, trunk.sequence + moves)
      break
    }

    trail.push(heart.chamber())
    heart = next
  }

  Shell { trail, heart: heart.chamber(), chambers: flare(heart, rings, heart.branch.tally.games()) }
}

// The drawing comes from `grow` and the lists beside it from `follow`, so they have to agree.
pub proof fn the_heart_is_the_branch(trunk: Branch, moves: List<Text>, rings: Int) {
  claim if grow(trunk, moves, rings) returns shell and trunk.follow(moves) returns branch {
    shell.heart.sequence == branch.sequence
      and shell.heart.tally == branch.tally
      and shell.heart.ended == branch.ended().games()
  }
}

fn flare(parent: Placed, rings: Int, whole: Int) -> List<Chamber> {
  spec all = parent.branch.all.value
  spec heart = parent.branch.sequence
  claim every chamber in result { is_exact(chamber, all) }
  claim fills_the_view(result, heart, rings, whole, all)
  claim every chamber in result {
    parent.start <= chamber.start and chamber.start + chamber.tally.games() <= parent.lip()
  }

  claim is_laid_out(result)

  var chambers = List<Chamber>()
  if rings <= 0 { return chambers }
  children = parent.children()
  prove every sequence: List<Text> {
    if is_in_view(sequence, heart, rings, whole, all) {
      any child in children { leads_to(child, sequence) }
    }
  } by {
    longer_is_rarer(all, heart + [sequence[heart.size]], sequence)
    prove games_with(all, heart, sequence[heart.size]) > 0
  }

  for at, child in children {
    invariant every chamber in chambers { is_exact(chamber, all) }
    invariant every chamber in chambers { is_in_view(chamber.sequence, heart, rings, whole, all) }
    invariant is_laid_out(chambers)
    invariant every chamber in chambers {
      parent.start <= chamber.start and chamber.start + chamber.tally.games() <= parent.lip()
    }

    invariant every chamber in chambers {
      every later in at..children.size {
        chamber.start + chamber.tally.games() <= children[later].start
          and chamber.sequence[heart.size] != children[later].branch.last_move()
      }
    }

    invariant every sequence: List<Text> {
      if is_in_view(sequence, heart, rings, whole, all) {
        has_chamber(chambers, sequence)
          or any later in at..children.size { leads_to(children[later], sequence) }
      }
    }

    if child.branch.tally.games() * thinnest < whole {
      prove every later in at..children.size {
        every sequence: List<Text> {
          if leads_to(children[later], sequence) {
            not is_in_view(sequence, heart, rings, whole, all)
          }
        }
      } by {
        longer_is_rarer(all, children[later].branch.sequence, sequence)
      }

      break
    }

    chambers.push(child.chamber())
    chambers.append(flare(child, rings - 1, whole))
  }

  chambers
}

spec fn leads_to(placed: Placed, sequence: [Text]) -> Bool {
  sequence.starts_with(placed.branch.sequence)
}
