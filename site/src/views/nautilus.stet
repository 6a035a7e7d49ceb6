// The shell itself.
import ../drawing/camera { heart_cell, heart_cells }
import ../drawing/spiral { Cell, arc }
import ../library
import ../motion
import ../spotlight
import ./chamber { ChamberShape, Lip, Name }
import ./loupe { Loupe }
import ./pearl_marks { PearlMarks }

const whorl = Cell { from: 0.0, to: 1.0, inner: 0.0, outer: 1.0 }
const rim = arc(0.0, 5.0, 1.0)

pub view Nautilus() {
  var pointer = (0.0, 0.0)

  <svg
    class="nautilus"
    class.moving={motion.is_moving}
    viewBox="-375 -465 960 790"
    role="group"
    tabindex="-1"
    aria-label="The shell"
    on.pointermove={@pointer = (event.client_x, event.client_y)}
  >
    <Nacre/>
    <path class="body" d={whorl.outline()} fill="url(#nacre)"/>
    <Heart/>
    <g class="chambers">
      for chamber in motion.leaving + motion.shell.chambers key chamber.id() {
        <ChamberShape chamber={chamber} cell={motion.camera.cell(chamber)}/>
      }
    </g>
    if library.can_clear and library.matches.is_empty() {
      <text class="farewell" x="60" y="-275">"No games match"</text>
    }
    <path class="sheen" d={whorl.outline()} fill="url(#sheen)"/>
    <path class="rim-shadow" d={rim}/>
    <path class="rim" d={rim}/>
    for chamber in motion.shell.chambers if chamber.ended > 0 key chamber.id() {
      cell = motion.camera.ending(chamber)
      if not cell.is_empty() { <Lip cell={cell}/> }
    }
    if not motion.is_moving {
      if motion.shell.heart.ended > 0 { <HeartEnding/> }
      <g class="names" aria-hidden="true">
        for chamber in motion.shell.chambers key chamber.id() {
          <Name chamber={chamber} cell={motion.camera.cell(chamber)}/>
        }
      </g>
      <g class="pearls"><PearlMarks/></g>
    }
  </svg>
  if spotlight.subject is some(subject) and subject is not :lines(_) {
    <Loupe subject={subject} x={@pointer.0} y={@pointer.1}/>
  }
}

// The heart's own lip is the inner wall of the whorl.
view HeartEnding() {
  heart = motion.shell.heart

  <Lip cell={motion.camera.ending(heart)}/>
  if heart.ended == heart.tally.games() {
    <text class="farewell" x="60" y="-275">"The record ends here"</text>
  }
}

view Nacre() {
  <defs>
    <linearGradient id="nacre" x1="0" y1="1" x2="1" y2="0">
      <stop offset="0" stop-color="#22304d"/>
      <stop offset="0.5" stop-color="#1c3a4c"/>
      <stop offset="1" stop-color="#33315a"/>
    </linearGradient>
    <linearGradient id="lining" x1="0" y1="0" x2="1" y2="1">
      <stop offset="0" stop-color="#5d6fa3"/>
      <stop offset="0.5" stop-color="#3b5f7d"/>
      <stop offset="1" stop-color="#27405e"/>
    </linearGradient>
    <radialGradient id="sheen" cx="0.62" cy="0.2" r="0.85">
      <stop offset="0" stop-color="#ffffff" stop-opacity="0.2"/>
      <stop offset="0.45" stop-color="#ffffff" stop-opacity="0"/>
      <stop offset="1" stop-color="#1b1147" stop-opacity="0.2"/>
    </radialGradient>
  </defs>
}

// The moves that all the shell's games share, winding inward to the start.
view Heart() {
  live shared = (motion.shell.trail + [motion.shell.heart]).reversed()

  <g class="heart">
    for steps_back in 0..heart_cells {
      cell = heart_cell(steps_back)
      if @shared.get(steps_back) is some(chamber) {
        <ChamberShape chamber={chamber} cell={cell}/>
        <Name chamber={chamber} cell={cell}/>
      } else {
        <path class="unlived" d={cell.outline()} fill="url(#lining)"/>
      }
    }
  </g>
}
