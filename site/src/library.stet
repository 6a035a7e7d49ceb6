// The games that are open, and whose side they're seen from.
import ./notation/reading { read_games }
import ./rules/branches
import ./rules/games { Side, plays_for }
import ./samples/samples

live reading = read_games(samples.chess())
pub live side = Side.player("Ada", :first)
pub live trunk = branches.trunk(plays_for(@reading.games, @side))
