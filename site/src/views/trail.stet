// The moves that lead to the heart, each of which is a way back.
import icons { Icon }
import ../journey

pub view Trail() {
  <nav class="trail" aria-label="Moves so far">
    <button
      class="icon ghost"
      aria-label="Back one move"
      disabled={journey.shell.trail.is_empty()}
      on.click={journey.step_back()}
    >
      <Icon name={icons.undo_2}/>
    </button>
    <ol>
      for depth, chamber in journey.shell.trail + [journey.shell.heart] key depth {
        <li>
          <button
            class="plain"
            aria-current={if depth == journey.shell.trail.size { "step" }}
            on.click={journey.go_to(chamber.sequence)}
          >
            {chamber.move()}
          </button>
        </li>
      }
    </ol>
    if journey.shell.trail.is_empty() {
      <span class="muted">"Choose a chamber to unfurl it."</span>
    }
  </nav>
}
