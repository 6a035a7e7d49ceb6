// What the drawing shows from frame to frame, as it catches up with the journey.
import ./drawing/camera { Camera, camera_on }
import ./journey
import ./rules/shell { Chamber, Shell }

const unfurl_ms = 650.0

pub var shell = journey.shell
pub var camera = camera_on(journey.shell).furled()
pub var leaving = List<Chamber>()  // The last shell's chambers, which fold away.
pub var is_moving = true

task unfurl {
  restart on journey.shell

  goal = camera_on(journey.shell)
  if is_within_reach(@shell, journey.shell) {
    staying = Set.of(journey.shell.chambers.map(chamber => chamber.id()))
    @leaving = @shell.chambers.filter(chamber => not staying.has(chamber.id()))
  } else {
    @leaving = []
    @camera = goal.furled()
  }

  @shell = journey.shell
  @is_moving = true
  if not Window.matches_media("(prefers-reduced-motion: reduce)") { await glide_to(goal) }
  @camera = goal
  @leaving = []
  @is_moving = false
}

// The camera can travel between two parts of one shell. Other games have to grow afresh.
fn is_within_reach(from: Shell, to: Shell) -> Bool {
  from.root() == to.root() and from.heart.sequence != to.heart.sequence
}

fn glide_to(goal: Camera) {
  start = copy @camera
  began = await Window.next_frame()
  loop {
    part = (await Window.next_frame() - began) / unfurl_ms
    if part >= 1.0 { return }
    @camera = start.toward(goal, part * part * (3.0 - 2.0 * part))
  }
}
