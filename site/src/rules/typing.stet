// What becomes of a measure that's typed.
import unicode
import ./setup { Limits, bearings }

// Past this, a number isn't read to its last digit, so there's no telling which way it points.
const largest_exact = 9_007_199_254_740_991

// `limited` has the nearest limit to a number that's out of range.
pub type Outcome = used(Int) | limited(Int) | unused

pub fn read_amount(typed: Str, unit: Str, limits: Limits) -> Outcome {
  claim match result {
    :used(amount) => limits.has(amount) and number_in(typed, unit) == amount
    :limited(limit) => number_in(typed, unit) is some(number)
      and ((number < limit and limit == limits.least) or (number > limit and limit == limits.most))
    :unused => number_in(typed, unit) is none
  }

  number = number_in(typed, unit) else return :unused
  if limits.has(number) { :used(number) } else { :limited(limits.nearest(number)) }
}

pub fn read_direction(typed: Str, unit: Str) -> Outcome {
  number = number_in(typed, unit) else return :unused
  if -largest_exact <= number <= largest_exact { :used(without_turns(number)) } else { :unused }
}

fn without_turns(degrees: Int) -> Int {
  claim bearings.has(result) and (degrees - result) % 360 == 0

  // No more turns come off than need to, so 540 gives 180 and not -180.
  claim if result.abs() == 180 { (result > 0) == (degrees > 0) }

  rest = degrees % 360
  if rest > 180 { rest - 360 } else if rest < -180 { rest + 360 } else { rest }
}

// The nearest whole number. It may have a decimal comma, and be followed by the unit.
fn number_in(typed: Str, unit: Str) -> Int? {
  text = unicode.trim(typed).lower_ascii()
  number = try unicode.trim(text.trim_suffix(unit)).replace(",", ".").to_float()
  number.round().to_int_clamped()
}

test number_in {
  " 52,6 MM ", "mm" => 53
  "-90.4°", "°"     => -90
  "36", ""          => 36
  "5.3 cm", "mm"    => none
  "mm", "mm"        => none
  "mm 53", "mm"     => none
  "5 3", "mm"       => none
  "", ""            => none
}

test read_direction {
  "-540", "°"             => :used(-180)
  "180.6", "°"            => :used(-179)
  "3600000000000090", "°" => :used(90)
  "1e99", "°"             => :unused
}
