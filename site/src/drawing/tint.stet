// The color of success, from coral through sand to sea green. Those differ in more than red and
// green, so they hold up for most color-blind eyes.
import ../rules/tally { Tally }
import ./spiral { mix }

// A color in OKLab, where mixing two gives what the eye would expect.
pub data Tint { lightness: F64, a: F64, b: F64 }

const coral = Tint { lightness: 0.66, a: 0.16, b: 0.085 }
const sand = Tint { lightness: 0.93, a: 0.006, b: 0.045 }
const sea = Tint { lightness: 0.69, a: -0.12, b: -0.035 }

// Few moves score outside 15% to 85%, so the colors are spent on that range.
const range = 0.35

pub fn tint_of(tally: Tally) -> Tint {
  lean = ((tally.share() - 0.5) / range).clamp(-1.0, 1.0)
  end = if lean < 0.0 { coral } else { sea }
  Tint {
    lightness: mix(sand.lightness, end.lightness, lean.abs()).round_to(3),
    a: mix(sand.a, end.a, lean.abs()).round_to(3),
    b: mix(sand.b, end.b, lean.abs()).round_to(3),
  }
}

expect tint_of(Tally { wins: 9, losses: 1 }) == sea
expect tint_of(Tally { wins: 1, draws: 5, losses: 1 }) == sand
expect tint_of(Tally { losses: 3 }) == coral

test "from 15% to 85%, a better score is always greener" {
  wins = each(3..17)
  expect tint_of(Tally { wins: wins + 1, losses: 19 - wins }).a
    < tint_of(Tally { wins, losses: 20 - wins }).a
}
