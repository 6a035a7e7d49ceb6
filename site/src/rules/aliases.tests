fn aliases_of(lines: [List<Text>]) -> Aliases {
  Aliases(lines.map(names => Joining.of(names) else panic("a line has two names or more")))
}

test "lines that share a name join up, under the first name of the earliest" {
  aliases = aliases_of([["Zoë", "z1"], ["Ben", "benny"], ["z2", "z3"], ["Z3", "ZOË"]])
  expect ["zoë", "Z1", "z2", "z3", "BENNY", "cy"].map(name => aliases.shown_as(name))
    == ["Zoë", "Zoë", "Zoë", "Zoë", "Ben", "cy"]
}

type Letter = a | b | c | d | e | f | g | h
type Written = List<(Letter, Bool)> where 2 <= it.size <= 3

// The slow way: take in every line that shares a name, until no more can.
fn modeled_name(lines: [List<Text>], name: Text) -> Text {
  var own = [name.lower_ascii()].map(key => key), sharing = List<List<Text>>()
  for _ in lines {
    sharing = lines.filter(line => line.any(one => own.has(one.lower_ascii())))
    own = own + sharing.flat_map(line => line.map(one => one.lower_ascii()))
  }

  if sharing.is_empty() { name } else { sharing[0][0] }
}

test "names are joined as a slow model joins them" (written: List<Written>) {
  lines = written.first_items(6).map(line => line.map(((letter, is_capital)) => {
    if is_capital { letter.name.upper_ascii() } else { Text(letter.name) }
  }))

  aliases = aliases_of(lines)
  for letter in Letter.all {
    expect aliases.shown_as(letter.name) == modeled_name(lines, letter.name)
  }
}

test "a long chain joins up, even if its pairs are linked from the far end" {
  count = 20_000
  pairs: List<List<Text>> = List.filled_by(count, at => ["a{at}", "b{at}"])
  links: List<List<Text>> = List.filled_by(count - 1, at => ["a{at + 1}", "b{at}"])
  aliases = aliases_of(pairs + links.reversed())
  for names in pairs { expect aliases.shown_as(names[1]) == "a0" }
}
