import ../notation/reading { read_games }

table Tagged  | text: Str                 | variant: Str {
  untagged    | ""                        | "Standard"
  blank       | `[Variant " "]`           | "Standard"
  standard    | `[Variant "STANDARD"]`    | "Standard"
  atomic      | `[Variant "atomic"]`      | "atomic"
  crazyhouse  | `[Variant "Crazyhouse"]`  | "Crazyhouse"
  three_check | `[Variant "Three-check"]` | "Three-check"
}

test "any mix of variants is named in order, with just the PGN games that are counted" (
  tags: List<Tagged>,
) {
  var text = "e4 win\n[Variant \"Unfinished\"] 1. e4 *\n"
  for round, tag in tags {
    game = "[Date \"2026.11.01\"] [Round \"{round}\"] 1. e4 1-0\n"
    text.add("{tag.text}{game}[Variant \"Copied\"]{game}")
  }

  expect variants_of(read_games(text).games)
    == ["atomic", "Crazyhouse", "Standard", "Three-check"]
      .map(name => Variant { name, games: tags.count(tag => tag.variant == name) })
      .filter(variant => variant.games > 0)
      .sorted_by(variant => -variant.games)
}
