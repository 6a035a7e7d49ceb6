// The games that begin with a sequence of moves, and how they divide after it.
import ./games { Play }
import ./tally { Tally, tally_of }

// A game that ends on the last move of the sequence begins with it too.
pub spec fn begins_with(play: Play, sequence: [Text]) -> Bool {
  play.moves.size >= sequence.size
    and every at in 0..sequence.size { play.moves[at] == sequence[at] }
}

pub spec fn games_after(all: [Play], sequence: [Text]) -> Int {
  all.count(play => begins_with(play, sequence))
}

// How many games went on from the sequence with this move.
pub spec fn games_with(all: [Play], sequence: [Text], move: Text) -> Int {
  games_after(all, sequence + [move])
}

// As much of the moves that were asked for as some game began with, and no less.
pub spec fn is_longest_played(sequence: [Text], asked: [Text], all: [Play]) -> Bool {
  sequence.size <= asked.size
    and sequence == asked[..sequence.size]
    and (sequence.size == 0 or games_after(all, sequence) > 0)
    and every size in sequence.size + 1..=asked.size { games_after(all, asked[..size]) == 0 }
}

pub spec fn is_tally_for(tally: Tally, all: [Play], sequence: [Text]) -> Bool {
  tally.wins == all.count(play => begins_with(play, sequence) and play.outcome == :win)
    and tally.draws == all.count(play => begins_with(play, sequence) and play.outcome == :draw)
    and tally.losses == all.count(play => begins_with(play, sequence) and play.outcome == :loss)
    and tally.games() == all.count(play => begins_with(play, sequence))
}

pub type Branch {
  pub readonly all: Frozen<List<Play>>,  // The games of the whole shell.
  pub readonly sequence: List<Text>,
  pub readonly plays: List<Play>,
  pub readonly tally: Tally,
}
  claim identical(@plays, @all.filter(play => begins_with(play, @sequence)))
  claim is_tally_for(@tally, @all.value, @sequence)
  claim @sequence.is_empty() or @tally.games() > 0

fn branch_of(all: Frozen<List<Play>>, take sequence: List<Text>, take plays: List<Play>) -> Branch {
  proved require identical(plays, all.filter(play => begins_with(play, sequence)))
  proved require sequence.is_empty() or not plays.is_empty()
  claim identical(result.all, all) and result.sequence == sequence
  claim result.tally.games() == plays.size

  Branch { all, sequence, plays, tally: tally_of(plays) }
}

pub fn trunk(take plays: List<Play>) -> Branch {
  claim result.all.value == plays and result.sequence.is_empty()

  branch_of(Frozen.of(plays), [], plays)
}

fn next_move(play: Play, depth: Size) -> Text? { play.moves.get(depth) }

// Sorting a branch's own games by their next move finds what a search of all the games would.
proof fn one_move_further(all: [Play], sequence: [Text], move: Text) {
  spec here = all.filter(play => begins_with(play, sequence))
  claim identical(
    here.filter(play => next_move(play, sequence.size) == move),
    all.filter(play => begins_with(play, sequence + [move])),
  )

  if all.size > 0 { one_move_further(all[..all.size - 1], sequence, move) }
}

fn Branch.child(self, move: Text, take plays: List<Play>) -> Branch {
  proved require identical(plays, @plays.filter(play => next_move(play, @sequence.size) == move))
  proved require not plays.is_empty()
  claim identical(result.all, @all) and result.sequence == @sequence + [move]
  claim result.tally.games() == plays.size and result.last_move() == move

  proof one_move_further(@all.value, @sequence, move)
  branch_of(@all, copy @sequence + [move], plays)
}

// The games that went no further.
pub fn Branch.ended(self) -> Tally {
  claim result.games() == @all.count(play => play.moves.value == @sequence)

  tally_of(@plays.filter(play => next_move(play, @sequence.size) is none))
}

pub spec fn is_child_of(child: Branch, parent: Branch) -> Bool {
  identical(child.all, parent.all)
    and child.tally.games() > 0
    and child.sequence == parent.sequence + [child.last_move()]
}

// Each move that was played next has one of these, and there are no others.
pub spec fn are_children_of(children: [Branch], parent: Branch) -> Bool {
  (every child in children { is_child_of(child, parent) })
    and (every i, one in children {
      every j, other in children { i == j or one.last_move() != other.last_move() }
    })
    and every move: Text {
      if games_with(parent.all.value, parent.sequence, move) > 0 {
        any child in children { child.last_move() == move }
      }
    }
}

// The more played move is listed first, and of two that tie, the one whose name sorts first.
pub spec fn is_listed_before(one: Branch, other: Branch) -> Bool {
  one.tally.games() > other.tally.games()
    or (one.tally.games() == other.tally.games() and one.last_move() < other.last_move())
}

// A branch for each move that was played next, the most played first.
pub fn Branch.children(self) -> List<Branch> {
  claim are_children_of(result, self)
  claim every later in 0..result.size {
    every earlier in 0..later { is_listed_before(result[earlier], result[later]) }
  }

  // No game is lost where the moves divide, and none is counted twice.
  claim @tally.games() == @ended().games() + result.sum(child => child.tally.games())

  var children = @divide()
  children.sort_by(child => (-child.tally.games(), child.last_move()))
  children
}

fn Branch.divide(self) -> List<Branch> {
  claim are_children_of(result, self)
  claim result.sum(child => child.tally.games())
    == @plays.count(play => next_move(play, @sequence.size) is not none)

  groups = @plays.group_by(play => next_move(play, @sequence.size))
  var children = List<Branch>()
  for next, plays in groups {
    invariant every child in children { has_its_games(child, @plays, @sequence.size) }
    invariant every child in children {
      is_child_of(child, self) and not _rest.has(some(child.last_move()))
    }

    invariant every i, one in children {
      every j, other in children { i == j or one.last_move() != other.last_move() }
    }

    invariant every key, _ in groups {
      if key is some(move) and not _rest.has(key) {
        any child in children { child.last_move() == move }
      }
    }

    if next is some(move) { children.push(@child(move, plays)) }
  }

  prove every move: Text {
    if games_with(@all.value, @sequence, move) > 0 { groups.has(some(move)) }
  } by {
    one_move_further(@all.value, @sequence, move)
  }

  proof children_add_up(children, @plays, @sequence.size)
  prove every play in @plays {
    goes_on_to(children, play, @sequence.size) == (next_move(play, @sequence.size) is not none)
  }

  children
}

spec fn has_its_games(child: Branch, plays: [Play], depth: Size) -> Bool {
  child.tally.games() == plays.count(play => next_move(play, depth) == child.last_move())
}

spec fn goes_on_to(children: [Branch], play: Play, depth: Size) -> Bool {
  any child in children { next_move(play, depth) == child.last_move() }
}

// A game has one next move, so children with different moves share no game.
proof fn children_add_up(children: [Branch], plays: [Play], depth: Size) {
  require every child in children { has_its_games(child, plays, depth) }
  require every i, one in children {
    every j, other in children { i == j or one.last_move() != other.last_move() }
  }

  claim children.sum(child => child.tally.games())
    == plays.count(play => goes_on_to(children, play, depth))

  if children.last() is some(last) {
    earlier = children[..children.size - 1]
    children_add_up(earlier, plays, depth)
  }
}

// The trunk has no last move, and gives "".
pub fn Branch.last_move(self) -> Text { @sequence.last() else "" }

// A game that begins with a sequence also begins with any beginning of it.
pub proof fn longer_is_rarer(all: [Play], shorter: [Text], longer: [Text]) {
  require longer.starts_with(shorter)
  claim games_after(all, longer) <= games_after(all, shorter)
}

pub proof fn stops_at_an_unplayed_move(branch: Branch, asked: [Text]) {
  spec (all, depth) = (branch.all.value, branch.sequence.size)

  require depth < asked.size and branch.sequence == asked[..depth]
  require games_with(all, branch.sequence, asked[depth]) == 0

  claim is_longest_played(branch.sequence, asked, all)
}

// Follows the moves for as long as some game played them.
pub fn Branch.follow(self, moves: [Text]) -> Branch {
  claim identical(result.all, @all)
  claim is_longest_played(result.sequence, @sequence + moves, @all.value)

  var branch = self
  for at, move in moves {
    invariant identical(branch.all, @all) and branch.sequence == @sequence + moves[..at]

    plays = branch.plays.filter(play => next_move(play, branch.sequence.size) == move)
    if plays.is_empty() {
      proof one_move_further(@all.value, branch.sequence, move)
      proof stops_at_an_unplayed_move(branch, @sequence + moves)
      break
    }

    branch = branch.child(move, plays)
  }

  branch
}

// The move was played here more than once, and more than any other.
pub spec fn is_favorite(move: Text, sequence: [Text], all: [Play]) -> Bool {
  games = games_with(all, sequence, move)
  games > 1 and every other: Text { other == move or games_with(all, sequence, other) < games }
}

// Where habit leads: the favorite move at each turn, for as long as there is one.
pub fn Branch.habit(self) -> Branch {
  claim identical(result.all, @all) and result.sequence.starts_with(@sequence)
  claim every depth in @sequence.size..result.sequence.size {
    is_favorite(result.sequence[depth], result.sequence[..depth], @all.value)
  }

  claim every move: Text { not is_favorite(move, result.sequence, @all.value) }

  var branch = self
  while branch.favorite() is some(next) {
    invariant identical(branch.all, @all) and branch.sequence.starts_with(@sequence)
    invariant every depth in @sequence.size..branch.sequence.size {
      is_favorite(branch.sequence[depth], branch.sequence[..depth], @all.value)
    }

    branch = next
  }

  branch
}

fn Branch.favorite(self) -> Branch? {
  claim match result {
    some(child) =>
      is_child_of(child, self) and is_favorite(child.last_move(), @sequence, @all.value)
    none => every move: Text { not is_favorite(move, @sequence, @all.value) }
  }

  children = @children()
  prove every child in children {
    child.tally.games() == games_with(@all.value, @sequence, child.last_move())
  }

  first = try children.first()

  prove every move: Text {
    games_with(@all.value, @sequence, move) <= first.tally.games()
  }

  prove every move: Text {
    if is_favorite(move, @sequence, @all.value) {
      first.tally.games() > (children.get(1)?.tally.games() else 1)
    }
  } by {
    beats_its_rival(move, first.last_move(), @sequence, @all.value)
    if children.size > 1 {
      beats_its_rival(move, children[1].last_move(), @sequence, @all.value)
    }
  }

  if first.tally.games() > (children.get(1)?.tally.games() else 1) { first } else { none }
}

proof fn beats_its_rival(move: Text, rival: Text, sequence: [Text], all: [Play]) {
  require is_favorite(move, sequence, all)
  claim move == rival or games_with(all, sequence, rival) < games_with(all, sequence, move)
}
