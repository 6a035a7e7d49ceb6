// Where in the shell you are.
import ./library
import ./rules/shell { grow }

const rings = 6

pub live shell = grow(library.trunk, [], rings)
