// Which of a side's games to look at, by their date, opponent, variant and time control.
import json { Json }
import time { Date }
import unicode
import ./aliases { Aliases }
import ./games { Game, Seat, Side, key_of, played_in, sat_in }

pub table Facet | title: Str {
  opponent      | "Opponent"
  variant       | "Variant"
  time_control  | "Time control"
}

// What a game has for one facet.
pub type Value = named(Text) | not_given

// Whatever is none isn't set.
pub data Narrowing {
  from: Date? = none,
  to: Date? = none,
  opponent: Value? = none,
  variant: Value? = none,
  time_control: Value? = none,
}

Value is Json
Narrowing is Json

pub fn Narrowing.chosen(self, facet: Facet) -> Value? {
  match facet {
    :opponent => @opponent
    :variant => @variant
    :time_control => @time_control
  }
}

pub fn Narrowing.choose(edit self, facet: Facet, take value: Value?) {
  match facet {
    :opponent => @opponent = value
    :variant => @variant = value
    :time_control => @time_control = value
  }
}

// An opponent who was chosen by one of their names is still chosen once it's joined to others.
pub fn Narrowing.as_shown(self, aliases: Aliases) -> Narrowing {
  some(:named(name)) = @opponent else return self
  Narrowing { ..self, opponent: :named(aliases.shown_as(name)) }
}

pub fn Narrowing.has_dates(self) -> Bool { @from is not none or @to is not none }

pub fn Facet.value_in(self, game: Game, seat: Seat) -> Value {
  name = match self {
    :opponent => game.player_in(seat.other())
    :variant => game.variant
    :time_control => game.time_control
  }

  if name is some(given) { :named(given) } else { :not_given }
}

// Two values are the same if they have one key. Case only matters to a time control.
pub fn Facet.key(self, value: Value) -> Text? {
  :named(name) = value else return none
  if self == :time_control { name } else { unicode.name_key(name) }
}

fn Narrowing.admits(self, game: Game, seat: Seat) -> Bool {
  @admits_date(game.date)
    and @admits_value(:opponent, game, seat)
    and @admits_value(:variant, game, seat)
    and @admits_value(:time_control, game, seat)
}

fn Narrowing.admits_date(self, date: Date?) -> Bool {
  day = date else return not @has_dates()
  (@from else day) <= day and day <= (@to else day)
}

fn Narrowing.admits_value(self, facet: Facet, game: Game, seat: Seat) -> Bool {
  chosen = @chosen(facet) else return true
  facet.key(chosen) == facet.key(facet.value_in(game, seat))
}

pub spec fn is_earlier(one: Date, other: Date) -> Bool {
  10_000 * one.year + 100 * one.month + one.day
    < 10_000 * other.year + 100 * other.month + other.day
}

spec fn is_named(name: Text?, chosen: Value?) -> Bool {
  match chosen {
    none => true
    some(:not_given) => name is none
    some(:named(wanted)) => name is not none and key_of(name) == key_of(wanted)
  }
}

// The game is one of the side's, and meets all that's set.
spec fn is_match(game: Game, side: Side, narrowing: Narrowing) -> Bool {
  played_in(side, game)
    and (if narrowing.from is some(from) { game.date is some(day) and not is_earlier(day, from) })
    and (if narrowing.to is some(to) { game.date is some(day) and not is_earlier(to, day) })
    and is_named(
      if sat_in(side, game, :first) { game.second } else { game.first },
      narrowing.opponent,
    )
    and is_named(game.variant, narrowing.variant)
    and match narrowing.time_control {
      none => true
      some(:not_given) => game.time_control is none
      some(:named(wanted)) => game.time_control == wanted
    }
}

// The page is grown from these as it would be from any games, so nothing else knows of narrowing.
pub fn Narrowing.matches(self, games: [Game], side: Side) -> List<Game> {
  claim result == games.filter(game => is_match(game, side, self))

  // With nothing set, none of the side's games is lost, even if it's undated or has no names.
  claim if self == Narrowing {} { result == games.filter(game => played_in(side, game)) }

  games.filter(game => game.seat_of(side) is some(seat) and @admits(game, seat))
}
