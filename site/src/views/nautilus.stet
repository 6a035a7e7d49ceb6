// The shell itself.
import ../drawing/camera { heart_cell, heart_cells }
import ../drawing/labels
import ../drawing/spiral { Cell, arc }
import ../drawing/tint { tint_of }
import ../journey
import ../motion
import ../rules/shell { Chamber }

const whorl = Cell { from: 0.0, to: 1.0, inner: 0.0, outer: 1.0 }
const rim = arc(0.0, 5.0, 1.0)

pub view Nautilus() {
  <svg
    class="nautilus"
    class.moving={motion.is_moving}
    viewBox="-375 -465 960 790"
    role="group"
    tabindex="-1"
    aria-label="The shell"
  >
    <Nacre/>
    <path class="body" d={whorl.outline()} fill="url(#nacre)"/>
    <Heart/>
    <g class="chambers">
      for chamber in motion.leaving + motion.shell.chambers key chamber.id() {
        <ChamberShape chamber={chamber} cell={motion.camera.cell(chamber)}/>
        if chamber.ended > 0 { <Ending cell={motion.camera.ending(chamber)}/> }
      }
    </g>
    <path class="sheen" d={whorl.outline()} fill="url(#sheen)"/>
    <path class="rim-shadow" d={rim}/>
    <path class="rim" d={rim}/>
    if not motion.is_moving {
      <g class="names" aria-hidden="true">
        for chamber in motion.shell.chambers key chamber.id() {
          <Name chamber={chamber} cell={motion.camera.cell(chamber)}/>
        }
      </g>
    }
  </svg>
}

view Nacre() {
  <defs>
    <linearGradient id="nacre" x1="0" y1="1" x2="1" y2="0">
      <stop offset="0" stop-color="#22304d"/>
      <stop offset="0.5" stop-color="#1c3a4c"/>
      <stop offset="1" stop-color="#33315a"/>
    </linearGradient>
    <linearGradient id="lining" x1="0" y1="0" x2="1" y2="1">
      <stop offset="0" stop-color="#5d6fa3"/>
      <stop offset="0.5" stop-color="#3b5f7d"/>
      <stop offset="1" stop-color="#27405e"/>
    </linearGradient>
    <radialGradient id="sheen" cx="0.62" cy="0.2" r="0.85">
      <stop offset="0" stop-color="#ffffff" stop-opacity="0.2"/>
      <stop offset="0.45" stop-color="#ffffff" stop-opacity="0"/>
      <stop offset="1" stop-color="#1b1147" stop-opacity="0.2"/>
    </radialGradient>
  </defs>
}

// The moves that all the shell's games share, winding inward to the start.
view Heart() {
  live shared = (motion.shell.trail + [motion.shell.heart]).reversed()

  <g class="heart">
    for steps_back in 0..heart_cells {
      cell = heart_cell(steps_back)
      if @shared.get(steps_back) is some(chamber) {
        <ChamberShape chamber={chamber} cell={cell}/>
        <Name chamber={chamber} cell={cell}/>
      } else {
        <path class="unlived" d={cell.outline()} fill="url(#lining)"/>
      }
    }
  </g>
}

view ChamberShape(chamber: Chamber, cell: Cell) {
  tint = tint_of(chamber.tally)

  <path
    class="chamber"
    d={cell.outline()}
    fill="oklab({tint.lightness} {tint.a} {tint.b})"
    role="button"
    tabindex={if chamber.sequence.size == motion.shell.heart.sequence.size + 1 { 0 } else { -1 }}
    on.click={journey.go_to(chamber.sequence)}
    on.keydown={
      if event.key is "Enter" | " " {
        event.prevent_default()
        journey.go_to(chamber.sequence)
      }
    }
    aria-label={describe(chamber)}
  />
}

fn describe(chamber: Chamber) -> Text {
  name = if chamber.sequence.is_empty() { "Start" } else { chamber.sequence.join(", ") }
  "{name}: {chamber.tally.games().with_noun("game", "games")}, {chamber.tally.score() else 0}%"
}

// A lip closes off the part of a chamber whose games end there.
view Ending(cell: Cell) {
  if not cell.is_empty() {
    <path class="ending" d={arc(cell.from, cell.to, cell.outer)}/>
  }
}

view Name(chamber: Chamber, cell: Cell) {
  label = labels.fit(chamber.move(), cell, 10.0) else return

  <text
    font-size={label.size.round_to(1)}
    transform="translate({label.at.x.round_to(1)} {label.at.y.round_to(1)}) rotate({label.degrees.round()})"
  >
    {chamber.move()}
  </text>
}
