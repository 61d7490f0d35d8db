// Reads the pass mark that was typed after --pass.
import ./prose { plain }
import ./standing { Percent }
import ./transcript { PassMark }

// Weights may be written as fractions of 1, so a bare number that could be one is `unclear`.
pub type Refusal = not_a_number | out_of_range | unclear(Percent)

pub fn read(typed: Str) -> PassMark {
  spec number = Percent.read(typed.trim_suffix("%"))
  claim if succeeds { number?.units == result.units }

  // What could be either a fraction or a percentage is never guessed at.
  claim if succeeds and 0 < result <= 1 { typed.ends_with("%") }

  // Any other pass mark is accepted.
  claim if number is some(value) and 0 <= value <= 100 {
    if typed.ends_with("%") or value == 0 or value > 1 { succeeds }
  }

  percent = Percent.read(typed.trim_suffix("%")) else fail Refusal.not_a_number
  if percent < 0 or percent > 100 { fail Refusal.out_of_range }
  if 0 < percent <= 1 and not typed.ends_with("%") { fail Refusal.unclear(percent) }
  PassMark.units(percent.units)
}

pub fn Refusal.describe(self, typed: Str) -> Text {
  match self {
    :not_a_number => "--pass has to be a number with at most 2 decimal places (see --help)"
    :out_of_range => "--pass must be 0 to 100 (see --help)"
    :unclear(value) => {
      (as_fraction, as_percentage) = (plain(value * 100), plain(value))
      "--pass {typed} could mean {as_fraction}% or {as_percentage}%, so write it with a %"
    }
  }
}
