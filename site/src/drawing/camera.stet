// Decides which part of the whorl each chamber gets. Moving the camera is what unfurls a chamber.
import ../rules/shell { Chamber, Shell }
import ./spiral { Cell, mix, turn_at }

// A chamber's share of the whorl starts at `shift + scale * chamber.start`.
pub data Camera { shift: F64, scale: F64, depth: F64, rings: F64 }

pub fn camera_on(shell: Shell) -> Camera {
  scale = 1.0 / F64(max(shell.heart.tally.games(), 1))
  Camera {
    shift: -F64(shell.heart.start) * scale,
    scale,
    depth: F64(shell.heart.sequence.size),
    rings: F64(shell.rings()),
  }
}

// Everything is tucked into the mouth, ready to grow.
pub fn Camera.furled(self) -> Camera { Camera { ..self, shift: 0.0, scale: 0.0 } }

pub fn Camera.toward(self, goal: Camera, part: F64) -> Camera {
  Camera {
    shift: mix(@shift, goal.shift, part),
    scale: mix(@scale, goal.scale, part),
    depth: mix(@depth, goal.depth, part),
    rings: mix(@rings, goal.rings, part),
  }
}

pub fn Camera.cell(self, chamber: Chamber) -> Cell {
  ring = F64(chamber.sequence.size) - @depth
  Cell {
    from: @turn(chamber.start),
    to: @turn(chamber.start + chamber.tally.games()),
    inner: ((ring - 1.0) / @rings).clamp(0.0, 1.0),
    outer: (ring / @rings).clamp(0.0, 1.0),
  }
}

// The part of a chamber that belongs to the games that end there. Nothing flares out from it.
pub fn Camera.ending(self, chamber: Chamber) -> Cell {
  Cell { ..@cell(chamber), from: @turn(chamber.start + chamber.tally.games() - chamber.ended) }
}

fn Camera.turn(self, games: Int) -> F64 { turn_at((@shift + @scale * F64(games)).clamp(0.0, 1.0)) }

// The heart's chambers wind inward, from the latest move to the first.
pub const heart_cells = 30

pub fn heart_cell(steps_back: Int) -> Cell {
  edge = 1.17 + 0.11 * F64(steps_back)
  Cell { from: if steps_back == 0 { 1.0 } else { edge - 0.11 }, to: edge, inner: 0.0, outer: 1.0 }
}
