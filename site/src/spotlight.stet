// What you're pointing at, whether in the drawing or in a list beside it.
import ./journey
import ./rules/pearls { Pearl }
import ./rules/shell { Chamber }

// A line is a row of a list, which shows its own figures.
pub type Subject = chamber(Chamber) | pearl(Pearl) | lines(List<List<Text>>)

pub var subject: Subject? = none

live sequences: List<List<Text>> = match @subject {
  none => []
  some(:chamber(chamber)) => [chamber.sequence]
  some(:pearl(pearl)) => [pearl.better.sequence, pearl.worse.sequence]
  some(:lines(lines)) => lines
}

pub fn shine_on(take subject: Subject) { @subject = subject }
pub fn clear() { @subject = none }

// A chamber stays bright if it leads to one of the sequences, or follows from it.
pub fn is_dim(sequence: [Text]) -> Bool {
  not @sequences.is_empty()
    and not @sequences.any(lit => lit.starts_with(sequence) or sequence.starts_with(lit))
}

// What was under the pointer has gone, and won't report that the pointer left it.
task clear_on_arrival {
  restart on journey.shell

  clear()
}
