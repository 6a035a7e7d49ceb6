// Where in the shell you are. The address keeps that, so Back and a reload both work.
import router
import ./library
import ./rules/shell { grow }
import ./screen

// The moves go after the #, which the site isn't sent. An older bookmark has them in its query.
live address =
  router.fragment().strip_prefix("moves=").map(moves => Text(moves)) else router.query("moves")

live wanted = (@address else "").lines().map(move => Text(move))
pub live shell = grow(library.trunk, @wanted, screen.rings)
pub live branch = library.trunk.follow(@wanted)

pub fn go_to(sequence: [Text]) {
  if sequence == @shell.heart.sequence and sequence == @wanted { return }
  router.step("/#moves={sequence.join("\n")}")
}

pub fn step_back() {
  if @shell.trail.last() is some(parent) { go_to(copy parent.sequence) }
}
