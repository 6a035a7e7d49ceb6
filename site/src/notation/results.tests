// The scores and the words that say who won.
import ./helpers { summary }

test "each way to write a score gives the right winner" {
  (score, winner) = each(
    ("1-0", "first"),
    ("1–0", "first"),
    ("0-1", "second"),
    ("0–1", "second"),
    ("1/2-1/2", "draw"),
    ("1/2–1/2", "draw"),
    ("½-½", "draw"),
    ("½–½", "draw"),
    ("0.5-0.5", "draw"),
  )
  expect summary("Ada vs Ben: e4 {score}") == ["Ada/Ben: e4 > {winner}"]
  expect summary("[White \"Ada\"]\n1. e4 {score}") == ["Ada/?: e4 > {winner}"]
}

test "each word for a result gives the right winner" {
  for word in ["win", "won", "wins"] {
    expect summary("Ada vs Ben: e4 Ada {word}") == ["Ada/Ben: e4 > first"]
    expect summary("Ada vs Ben: e4 Ben {word}") == ["Ada/Ben: e4 > second"]
  }

  for word in ["loss", "lost", "lose", "loses"] {
    expect summary("Ada vs Ben: e4 Ada {word}") == ["Ada/Ben: e4 > second"]
    expect summary("Ada vs Ben: e4 Ben {word}") == ["Ada/Ben: e4 > first"]
  }

  for word in ["draw", "drawn", "drew", "tie"] {
    expect summary("Ada versus Ben: e4 {word}") == ["Ada/Ben: e4 > draw"]
  }
}
