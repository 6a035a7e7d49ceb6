// The opponents, variants or time controls that there are to choose from.
import ./games { Game, Side }
import ./narrowing { Facet, Value }

pub data Choice { value: Value, games: Int }

// The most played is first, then they go by name, and "not given" is last. Each keeps the spelling
// that came first. What's chosen is listed even if no game has it, so that it can still be seen.
pub fn choices(facet: Facet, games: [Game], side: Side, chosen: Value?) -> List<Choice> {
  var found = Map<Text?, Choice>()
  for game in games {
    seat = game.seat_of(side) else continue
    value = facet.value_in(game, seat)
    found.get_or_insert(facet.key(value), Choice { value, games: 0 }).games += 1
  }

  if chosen is some(value) {
    _ = found.get_or_insert(facet.key(value), Choice { value, games: 0 })
  }

  found.values().sorted_by(choice => {
    (choice.value == :not_given, -choice.games, facet.key(choice.value) else "")
  })
}
