import ../notation/reading { read_games }

fn settled(wanted: Side?, text: Str) -> Side { settle(wanted, read_games(text).games) }

const club = "Ben vs Ada: a 1-0\nAda vs Cy: a 1-0"

expect settled(none, club) == :player("Ada", none)
expect settled(Side.player("Ben", :first), club) == :player("Ben", :first)
expect settled(Side.player("Ben", :second), club) == :player("Ben", none)
expect settled(Side.player("Di", :second), club) == :player("Ada", none)
expect settled(Side.anyone(:second), club) == :anyone(:second)
expect settled(Side.anyone(:second), "a win") == :player("You", none)
expect settled(none, "a 1-0\nb 0-1\nAda vs Ben: a 1-0") == :anyone(:first)
expect settled(none, "") == :anyone(:first)
