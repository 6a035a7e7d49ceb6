// Pearls on the drawing. Each is a white bead on the better move, strung to a black one on the
// worse.
import ../drawing/spiral { Cell, arc, mix, point_at }
import ../journey
import ../motion
import ../pearl_finder
import ../screen
import ../spotlight

pub view PearlMarks() {
  live cells =
    Map.of(motion.shell.chambers, chamber => (chamber.sequence, motion.camera.cell(chamber)))

  <defs>
    <radialGradient id="white-pearl" cx="0.36" cy="0.3" r="0.75">
      <stop offset="0" stop-color="#ffffff"/>
      <stop offset="0.45" stop-color="#f6eef6"/>
      <stop offset="1" stop-color="#a9a3cb"/>
    </radialGradient>
    <radialGradient id="black-pearl" cx="0.36" cy="0.3" r="0.75">
      <stop offset="0" stop-color="#d5d9f2"/>
      <stop offset="0.3" stop-color="#4d4a78"/>
      <stop offset="1" stop-color="#14142b"/>
    </radialGradient>
  </defs>
  for pearl in pearl_finder.pearls key pearl.id() {
    better = @cells.get(pearl.better.sequence) else continue
    worse = @cells.get(pearl.worse.sequence) else continue
    <g
      class="pearl"
      role="presentation"
      data-compares="{pearl.better.sequence.join(" ")} / {pearl.worse.move()}"
      on.click={journey.go_to(pearl.fork())}
      on.pointerenter={spotlight.shine_on(:pearl(pearl))}
      on.pointerleave={spotlight.clear()}
    >
      (white, black) = (turn_toward(better, worse), turn_toward(worse, better))
      thread = arc(white, black, better.inner)
      <path class="thread-shadow" d={thread}/>
      <path class="thread" d={thread}/>
      <Bead cell={worse} turn={black} is_white={false}/>
      <Bead cell={better} turn={white} is_white={true}/>
    </g>
  }
}

// A bead sits toward the move that it's compared with, which keeps it clear of the name.
fn turn_toward(cell: Cell, other: Cell) -> F64 {
  mix(cell.from, cell.to, if other.from < cell.from { 0.22 } else { 0.78 })
}

view Bead(cell: Cell, turn: F64, is_white: Bool) {
  at = point_at(turn, mix(cell.inner, cell.outer, 0.12))
  radius = (cell.thickness() * 0.27).clamp(0.85 * screen.smallest_name, 1.4 * screen.smallest_name)
    * if is_white { 1.0 } else { 0.72 }

  <circle
    class.white={is_white}
    cx={at.x.round_to(1)}
    cy={at.y.round_to(1)}
    r={radius.round_to(1)}
    fill={if is_white { "url(#white-pearl)" } else { "url(#black-pearl)" }}
  />
}
