// The games that begin with a sequence of moves, and how they divide after it.
import ./games { Play }
import ./tally { Tally, tally_of }

// A game that ends on the last move of the sequence begins with it too.
pub spec fn begins_with(play: Play, sequence: [Text]) -> Bool {
  play.moves.size >= sequence.size
    and every at in 0..sequence.size { play.moves[at] == sequence[at] }
}

pub spec fn is_tally_for(tally: Tally, all: [Play], sequence: [Text]) -> Bool {
  tally.wins == all.count(play => begins_with(play, sequence) and play.outcome == :win)
    and tally.draws == all.count(play => begins_with(play, sequence) and play.outcome == :draw)
    and tally.losses == all.count(play => begins_with(play, sequence) and play.outcome == :loss)
    and tally.games() == all.count(play => begins_with(play, sequence))
}

pub type Branch {
  pub readonly all: Frozen<List<Play>>,  // The games of the whole shell.
  pub readonly sequence: List<Text>,
  pub readonly plays: List<Play>,
  pub readonly tally: Tally,
}
  claim identical(@plays, @all.filter(play => begins_with(play, @sequence)))
  claim is_tally_for(@tally, @all.value, @sequence)

fn branch_of(all: Frozen<List<Play>>, take sequence: List<Text>, take plays: List<Play>) -> Branch {
  proved require identical(plays, all.filter(play => begins_with(play, sequence)))
  claim identical(result.all, all) and result.sequence == sequence
  claim result.tally.games() == plays.size

  Branch { all, sequence, plays, tally: tally_of(plays) }
}

pub fn trunk(take plays: List<Play>) -> Branch {
  claim result.all.value == plays and result.sequence.is_empty()

  branch_of(Frozen.of(plays), [], plays)
}

fn next_move(play: Play, depth: Size) -> Text? { play.moves.get(depth) }

// Sorting a branch's own games by their next move finds what a search of all the games would.
proof fn one_move_further(all: [Play], sequence: [Text], move: Text) {
  spec here = all.filter(play => begins_with(play, sequence))
  claim identical(
    here.filter(play => next_move(play, sequence.size) == move),
    all.filter(play => begins_with(play, sequence + [move])),
  )

  if all.size > 0 { one_move_further(all[..all.size - 1], sequence, move) }
}

fn Branch.child(self, move: Text, take plays: List<Play>) -> Branch {
  proved require identical(plays, @plays.filter(play => next_move(play, @sequence.size) == move))
  claim identical(result.all, @all) and result.sequence == @sequence + [move]
  claim result.tally.games() == plays.size

  proof one_move_further(@all.value, @sequence, move)
  branch_of(@all, copy @sequence + [move], plays)
}

// The games that went no further.
pub fn Branch.ended(self) -> Tally {
  claim result.games() == @all.count(play => play.moves.value == @sequence)

  tally_of(@plays.filter(play => next_move(play, @sequence.size) is none))
}

// A branch for each move that was played next, the most played first.
pub fn Branch.children(self) -> List<Branch> {
  claim every child in result {
    identical(child.all, @all)
      and child.tally.games() > 0
      and child.sequence.size == @sequence.size + 1
      and child.sequence[..@sequence.size] == @sequence
  }

  claim every at in 1..result.size { result[at - 1].tally.games() >= result[at].tally.games() }

  // No game is lost where the moves divide, and none is counted twice.
  claim @tally.games() == @ended().games() + result.sum(child => child.tally.games())

  groups = @plays.group_by(play => next_move(play, @sequence.size))
  var children = List<Branch>()
  for next, plays in groups {
    invariant children.sum(child => child.tally.games()) == @plays.count(play => {
      key = next_move(play, @sequence.size)
      key is not none and not _rest.has(key)
    })

    if next is some(move) { children.push(@child(move, plays)) }
  }

  prove children.sum(child => child.tally.games())
    == @plays.count(play => next_move(play, @sequence.size) is not none)
  prove @ended().games() == @plays.count(play => next_move(play, @sequence.size) is none)
  prove @tally.games() == @plays.size
  prove @tally.games() == @ended().games() + children.sum(child => child.tally.games())
  children.sort_by(child => (-child.tally.games(), child.last_move()))
  children
}

// The trunk has no last move, and gives "".
pub fn Branch.last_move(self) -> Text { @sequence.last() else "" }

// Follows the moves for as long as some game played them.
pub fn Branch.follow(self, moves: [Text]) -> Branch {
  claim identical(result.all, @all)

  var branch = self
  for move in moves {
    plays = branch.plays.filter(play => next_move(play, branch.sequence.size) == move)
    if plays.is_empty() { break }
    branch = branch.child(move, plays)
  }

  branch
}

// Where habit leads: the most played move at each turn, for as long as it was played more than
// once and more than any other.
pub fn Branch.habit(self) -> Branch {
  claim identical(result.all, @all)

  var branch = self
  loop {
    children = branch.children()
    favorite = children.first() else return branch
    if favorite.tally.games() <= (children.get(1)?.tally.games() else 1) { return branch }
    branch = favorite
  }
}
