// Reads a line such as "Same player: Ada = ada_lovelace", which joins names.
import ../rules/aliases { Joining }
import ./mistakes { Mistake }
import ./words { tidy }

const opening = "Same player:"

pub fn is_joining(line: Str) -> Bool {
  line.first_bytes(opening.size).equals_no_case_ascii(opening)
}

pub fn read_joining(line: Str) -> Joining {
  names = line[opening.size..].split('=').map(name => tidy(name))
  if names.has("") { fail Mistake.empty_name }
  Joining.of(names) else fail Mistake.one_name
}
