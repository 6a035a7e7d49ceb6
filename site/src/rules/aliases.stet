// Which names are one player's, and the name that each such player goes by.
import unicode
import ./games { Game, are_one_player, differs_only_in_names, key_of }

// Some names that are said to be one player's.
pub type Joining = List<Text> where it.size >= 2

// For the key of each joined name, the name that's shown in its place.
pub type Aliases { shown: Map<Text, Text> }

spec fn key_for(name: Text) -> Text { key_of(name) else "" }

pub spec fn Aliases.name_for(self, name: Text) -> Text { @shown.get(key_for(name)) else name }

spec fn is_on_a_line(key: Text, joinings: [Joining]) -> Bool {
  any names in joinings {
    any name in names { key_for(name) == key }
  }
}

// No line has a name that's among these keys and one that isn't.
spec fn stands_apart(keys: Set<Text>, joinings: [Joining]) -> Bool {
  every names in joinings {
    every name in names { keys.has(key_for(name)) == keys.has(key_for(names[0])) }
  }
}

pub fn Aliases.new(joinings: [Joining]) -> Aliases {
  // A line's names are all shown alike, as the first name of that line or of an earlier one.
  claim every at, names in joinings {
    any earlier in 0..=at {
      every name in names { result.name_for(name) == joinings[earlier][0] }
    }
  }

  // A name that's on no line stays as it is.
  claim every name: Text {
    is_on_a_line(key_for(name), joinings) or result.name_for(name) == name
  }

  // Nobody is shown under another's name unless a chain of lines leads from one to the other.
  claim every keys: Set<Text> {
    if stands_apart(keys, joinings) {
      every name: Text {
        keys.has(key_for(result.name_for(name))) == keys.has(key_for(name))
      }
    }
  }

  links = links_in(joinings)
  var shown = Map<Text, Text>()
  for at, names in joinings {
    invariant is_settled(shown, links)
    invariant every key, name in shown {
      links.has(key)
        and is_reached(key, name, links)
        and any earlier in 0..at { name == joinings[earlier][0] }
    }

    invariant every done in 0..at {
      any earlier in 0..=done {
        shown.get(key_for(joinings[done][0])) == joinings[earlier][0]
      }
    }

    spread(edit shown, links, names[0])
  }

  Aliases { shown }
}

pub fn Aliases.shown_as(self, name: Str) -> Text {
  claim result == @name_for(name)

  @shown.get(unicode.name_key(name)) else name
}

// The keys of all the names that are joined to this one, including its own.
pub fn Aliases.joined_to(self, name: Str) -> List<Text> {
  player = @shown_as(name)
  @shown.keys().filter(key => @shown.get(key) == player)
}

// Returns none if that would put one player on both sides.
pub fn Aliases.applied_to(self, take game: Game) -> Game? {
  spec written = old game
  spec names =
    (written.first.map(name => @name_for(name)), written.second.map(name => @name_for(name)))
  claim (result is none) == are_one_player(names.0, names.1)
  claim if result is some(joined) {
    (joined.first, joined.second) == names and differs_only_in_names(joined, written)
  }

  // A game whose names are shown as they were is never lost or changed.
  claim if names == (written.first, written.second) { result == written }

  first = game.first.map(name => @shown_as(name))
  second = game.second.map(name => @shown_as(name))
  if first is some(one)
      and second is some(other)
      and unicode.name_key(one) == unicode.name_key(other) {
    return none
  }

  game.rename(first, second)
  game
}

// From a name's key to the keys of those that it's joined to.
type Links = Map<Text, List<Text>>

spec fn are_linked(one: Text, other: Text, links: Links) -> Bool {
  links.get(one) is some(linked) and linked.has(other)
}

// Names that are linked are shown alike, or else neither has been come to yet.
spec fn is_settled(shown: Map<Text, Text>, links: Links) -> Bool {
  every one: Text {
    every other: Text {
      if are_linked(one, other, links) { shown.get(one) == shown.get(other) }
    }
  }
}

spec fn has_no_way_out(keys: Set<Text>, links: Links) -> Bool {
  every one: Text {
    every other: Text {
      if are_linked(one, other, links) { keys.has(one) == keys.has(other) }
    }
  }
}

// A chain of links leads from the name to the key, so nothing can fence one off from the other.
spec fn is_reached(key: Text, name: Text, links: Links) -> Bool {
  every keys: Set<Text> {
    if has_no_way_out(keys, links) { keys.has(key) == keys.has(key_for(name)) }
  }
}

spec fn is_mutual(links: Links) -> Bool {
  every one: Text {
    every other: Text {
      are_linked(one, other, links) == are_linked(other, one, links)
    }
  }
}

// It's enough to link each name with the first of its line, both ways.
fn links_in(joinings: [Joining]) -> Links {
  claim is_mutual(result)
  claim every names in joinings {
    every name in names { are_linked(key_for(names[0]), key_for(name), result) }
  }

  claim every key, _ in result { is_on_a_line(key, joinings) }
  claim every keys: Set<Text> {
    if stands_apart(keys, joinings) { has_no_way_out(keys, result) }
  }

  var links = Links()
  for names in joinings {
    first = unicode.name_key(names[0])
    for name in names { link(edit links, first, unicode.name_key(name)) }
  }

  links
}

fn link(edit links: Links, first: Text, key: Text) {
  claim every one: Text {
    every other: Text {
      are_linked(one, other, links)
        == (are_linked(one, other, old links)
          or (one == first and other == key)
          or (one == key and other == first))
    }
  }

  claim every one: Text {
    links.has(one) == ((old links).has(one) or one == first or one == key)
  }

  links.get_or_insert(first, []).push(key)
  links.get_or_insert(key, []).push(first)
}

// Gives this name to all that it's linked to, however far, unless an earlier line has named them.
fn spread(edit shown: Map<Text, Text>, links: Links, name: Text) {
  proved require is_mutual(links) and is_settled(shown, links) and links.has(key_for(name))
  claim is_settled(shown, links) and shown.has(key_for(name))
  claim every key, given in old shown { shown.get(key) == given }
  claim every key, given in shown {
    (old shown).has(key) or (given == name and links.has(key) and is_reached(key, name, links))
  }

  var waiting: List<Text> = [unicode.name_key(name)]
  while waiting.pop() is some(key) {
    invariant shown.has(key_for(name)) or waiting.has(key_for(name))
    invariant every one in waiting { links.has(one) and is_reached(one, name, links) }
    invariant every one, given in old shown { shown.get(one) == given }
    invariant every one, given in shown {
      (old shown).has(one) or (given == name and links.has(one) and is_reached(one, name, links))
    }

    invariant every one: Text {
      every other: Text {
        if are_linked(one, other, links) and shown.has(one) {
          shown.has(other) or waiting.has(other)
        }
      }
    }

    if shown.has(key) { continue }
    shown[key] = name
    if links.get(key) is some(linked) { waiting.extend(linked) }
  }
}
