import ../notation/reading { read_games }
import ./narrowing { Narrowing }

fn listed(facet: Facet, text: Str, chosen: Value? = none) -> List<Text> {
  choices(facet, read_games(text).games, :player("Ada", none), chosen).map(choice => {
    "{if choice.value is :named(name) { name } else { "none" }} {choice.games}"
  })
}

const club = """
  [White "Ada"] 1. a 1-0
  [Black "Ada"] 1. a 1-0
  [Black "Ada"] 1. b 1-0
  Ada vs Cy: a 1-0
  Ada vs ben: a 1-0
  Di vs Ada: a 1-0
  Ada vs DI: a 1-0
  Cy vs Ed: a 1-0
  """

test "the side's values are listed most first, then by name, and Not given is last" {
  expect listed(:opponent, club) == ["Di 2", "ben 1", "Cy 1", "none 3"]
  expect listed(:variant, club) == ["Standard 3", "none 4"]
}

test "what's chosen is listed once, even if no game has it" {
  expect listed(:opponent, club, chosen: :named("BEN")) == listed(:opponent, club)
  expect listed(:opponent, club, chosen: :named("Al"))
    == ["Di 2", "ben 1", "Cy 1", "Al 0", "none 3"]
  expect listed(:opponent, "Ada vs Cy: a 1-0", chosen: :not_given) == ["Cy 1", "none 0"]
}

table Tag | text: Str {
  blank   | ""
  unknown | "?"
  lower   | "abc"
  upper   | "ABC"
  other   | "Not given"
}

test "a choice's count is what choosing it shows, and each game is under just one" (
  records: List<(Tag, Tag, Tag, Bool)>,
  facet: Facet,
) {
  text = records.map(((rival, variant, clock, is_first)) => {
    (own, other) = if is_first { ("White", "Black") } else { ("Black", "White") }
    "[{own} \"Ada\"] [{other} \"{rival.text}\"] [Variant \"{variant.text}\"]"
      + "[TimeControl \"{clock.text}\"] 1. e4 1-0\n"
  })

  all = read_games(text.join("")).games
  side = Side.player("Ada", none)
  var lines = List<Int>()
  for choice in choices(facet, all, side, none) {
    var narrowed = Narrowing {}
    narrowed.choose(facet, choice.value)
    shown = narrowed.matches(all, side).map(game => game.line)
    expect shown.size == choice.games and choice.games > 0
    lines += shown
  }

  expect lines.sorted() == List.filled_by(records.size, at => at + 1)
}
