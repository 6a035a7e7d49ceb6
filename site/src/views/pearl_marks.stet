// Pearls on the drawing. Each is a white bead on the better move, strung to a black one on the
// worse.
import ../drawing/beads { Bead }
import ../journey
import ../motion
import ../pearl_finder
import ../screen
import ../spotlight

pub view PearlMarks() {
  live cells =
    Map.of(motion.shell.chambers, chamber => (chamber.sequence, motion.camera.cell(chamber)))

  <defs>
    <radialGradient id="white-pearl" cx="0.36" cy="0.3" r="0.75">
      <stop offset="0" stop-color="#ffffff"/>
      <stop offset="0.45" stop-color="#f6eef6"/>
      <stop offset="1" stop-color="#a9a3cb"/>
    </radialGradient>
    <radialGradient id="black-pearl" cx="0.36" cy="0.3" r="0.75">
      <stop offset="0" stop-color="#d5d9f2"/>
      <stop offset="0.3" stop-color="#4d4a78"/>
      <stop offset="1" stop-color="#14142b"/>
    </radialGradient>
  </defs>
  for pearl in pearl_finder.pearls key pearl.id() {
    better = @cells.get(pearl.better.sequence) else continue
    worse = @cells.get(pearl.worse.sequence) else continue
    <g
      class="pearl"
      role="presentation"
      data-compares="{pearl.better.sequence.join(" ")} / {pearl.worse.move()}"
      on.click={journey.go_to(pearl.fork())}
      on.pointerenter={spotlight.shine_on(:pearl(pearl))}
      on.pointerleave={spotlight.clear()}
    >
      strand = beads.strand(better, worse, screen.smallest_name)
      <path class="thread-shadow" d={strand.thread}/>
      <path class="thread" d={strand.thread}/>
      <BeadShape bead={strand.white} is_white={true}/>
      <BeadShape bead={strand.black} is_white={false}/>
    </g>
  }
}

view BeadShape(bead: Bead, is_white: Bool) {
  <circle
    class.white={is_white}
    cx={bead.at.x.round_to(1)}
    cy={bead.at.y.round_to(1)}
    r={bead.radius.round_to(1)}
    fill={if is_white { "url(#white-pearl)" } else { "url(#black-pearl)" }}
  />
}
