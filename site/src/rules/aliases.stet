// Which names are one player's, and the name that each such player goes by.
import unicode
import ./games { Game }

// Some names that are said to be one player's.
pub type Joining = List<Text> where it.size >= 2

// For the key of each joined name, the name that's shown in its place.
pub type Aliases { shown: Map<Text, Text> }

pub fn Aliases.new(joinings: [Joining]) -> Aliases {
  links = links_in(joinings)
  var shown = Map<Text, Text>()
  for names in joinings { spread(edit shown, links, names[0]) }
  Aliases { shown }
}

pub fn Aliases.shown_as(self, name: Str) -> Text { @shown.get(unicode.name_key(name)) else name }

// The keys of all the names that are joined to this one, including its own.
pub fn Aliases.joined_to(self, name: Str) -> List<Text> {
  player = @shown_as(name)
  @shown.keys().filter(key => @shown.get(key) == player)
}

// Returns none if that would put one player on both sides.
pub fn Aliases.applied_to(self, take game: Game) -> Game? {
  first = game.first.map(name => @shown_as(name))
  second = game.second.map(name => @shown_as(name))
  if first is some(one) and second is some(other)
      and unicode.name_key(one) == unicode.name_key(other) {
    return none
  }

  game.rename(first, second)
  game
}

// From a name's key to the keys of those that it's joined to.
type Links = Map<Text, List<Text>>

// It's enough to link each name with the first of its line, both ways.
fn links_in(joinings: [Joining]) -> Links {
  var links = Links()
  for names in joinings {
    first = unicode.name_key(names[0])
    for name in names {
      key = unicode.name_key(name)
      links.get_or_insert(first, []).push(key)
      links.get_or_insert(key, []).push(first)
    }
  }

  links
}

// Gives this name to all that it's linked to, however far, unless an earlier line has named them.
fn spread(edit shown: Map<Text, Text>, links: Links, name: Text) {
  var waiting: List<Text> = [unicode.name_key(name)]
  while waiting.pop() is some(key) {
    if shown.has(key) { continue }
    shown[key] = name
    if links.get(key) is some(linked) { waiting.extend(linked) }
  }
}
