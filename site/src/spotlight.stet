// What you're pointing at, whether in the drawing or in a list beside it.
import ./journey

var sequences = List<List<Text>>()

pub fn shine_on(take sequences: List<List<Text>>) { @sequences = sequences }
pub fn clear() { @sequences = [] }

// A chamber stays bright if it leads to one of the sequences, or follows from it.
pub fn is_dim(sequence: [Text]) -> Bool {
  not @sequences.is_empty()
    and not @sequences.any(lit => lit.starts_with(sequence) or sequence.starts_with(lit))
}

// What was under the pointer has gone, and won't report that the pointer left it.
task clear_on_arrival {
  restart on journey.shell

  clear()
}
