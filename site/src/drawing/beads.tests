import ./spiral { distance_at, turn_at }

// The thinnest chamber that's drawn has 1 in 400 of the games.
fn chamber(start: Int, games: Int, ring: Int, rings: Int) -> Cell {
  Cell {
    from: turn_at(F64(start) / 400.0),
    to: turn_at(F64(start + games) / 400.0),
    inner: F64(ring) / F64(rings),
    outer: F64(ring + 1) / F64(rings),
  }
}

test "however thin two neighbors are, their beads are clear of each other and in their ring" {
  (smallest_name, rings) = each((10.0, 6), (10.0, 1), (19.0, 4), (19.0, 1))
  (first, second) = each((1, 1), (3, 2), (12, 1), (40, 30))
  for ring in 0..rings {
    for start in [0, 100, 250, 400 - first - second] {
      one = chamber(start, first, ring, rings)
      other = chamber(start + first, second, ring, rings)
      for (better, worse) in [(one, other), (other, one)] {
        Strand { white, black, .. } = strand(better, worse, smallest_name)
        expect (white.at.x - black.at.x).hypot(white.at.y - black.at.y)
          > white.radius + black.radius
        expect black.radius > 4.0 and white.radius > black.radius
        expect black.at.x.hypot(black.at.y) < distance_at(worse.from, worse.outer)
      }
    }
  }
}
