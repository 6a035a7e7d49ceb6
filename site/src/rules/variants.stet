// Which sets of rules the games were played by, such as Standard and Crazyhouse.
import unicode
import ./games { Game }

pub data Variant { name: Text, games: Int }

// The most played is first, and then they go by name. Case doesn't matter, and each keeps the
// spelling that came first.
pub fn variants_of(games: [Game]) -> List<Variant> {
  var found = Map<Text, Variant>()
  for game in games {
    name = game.variant else continue
    found.get_or_insert(unicode.name_key(name), Variant { name, games: 0 }).games += 1
  }

  found.values().sorted_by(variant => (-variant.games, unicode.name_key(variant.name)))
}
