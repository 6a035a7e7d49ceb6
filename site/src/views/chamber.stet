// One chamber of the drawing, with its name and its lip.
import unicode
import ../drawing/labels
import ../drawing/spiral { Cell, arc }
import ../drawing/tint { tint_of }
import ../journey
import ../rules/shell { Chamber }
import ../screen
import ../spotlight
import ./figures { games_text, score_text }

const longest_name = 18

pub view ChamberShape(chamber: Chamber, cell: Cell) {
  live tint = tint_of(chamber.tally)
  live outline = cell.outline()
  live description = describe(chamber)
  live is_next = chamber.sequence.size == journey.shell.heart.sequence.size + 1

  <path
    class="chamber"
    class.dim={spotlight.is_dim(chamber.sequence)}
    d={@outline}
    fill="oklab({@tint.lightness} {@tint.a} {@tint.b})"
    role="button"
    aria-label={@description}
    tabindex={if @is_next { 0 } else { -1 }}
    on.click={journey.go_to(chamber.sequence)}
    on.keydown={
      if event.key is "Enter" | " " {
        event.prevent_default()
        journey.go_to(chamber.sequence)
      }
    }
    on.pointerenter={spotlight.shine_on(:chamber(chamber))}
    on.pointerleave={spotlight.clear()}
  />
}

fn describe(chamber: Chamber) -> Text {
  name = if chamber.sequence.is_empty() { "Start" } else { chamber.sequence.join(", ") }
  "{name}: {games_text(chamber.tally)}, {score_text(chamber.tally)}"
}

// A lip closes off the part of a chamber whose games end there.
pub view Lip(cell: Cell) {
  <path class="ending" d={arc(cell.from, cell.to, cell.outer)}/>
}

pub view Name(chamber: Chamber, cell: Cell) {
  name = unicode.truncate(chamber.move(), longest_name)
  label = labels.fit(name, cell, screen.smallest_name) else return

  <text
    font-size={label.size.round_to(1)}
    transform="translate({label.at.x.round_to(1)} {label.at.y.round_to(1)}) rotate({label.degrees.round()})"
  >
    {name}
  </text>
}
