// A speed that one pair's pinion has to turn at.
import ./counts { read_count }
import ./fraction { Fraction }
import ./notation { count_in, number_in }

// The first pair is number 1.
pub data Speed { pair: Int, turns_per_hour: Fraction }
  where pair >= 1 and not turns_per_hour.is_zero()

pub Speed is Shown, FromText {
  misfit = "must be a pair from 1 up, a colon and a rate above 0, such as 2:60"

  fn text(self) -> Text { "{@pair}:{@turns_per_hour}" }

  fn read(text: Str) -> Speed? {
    // A count, a colon and a number above 0 are read as written. Anything else is refused.
    claim if text.bytes.cut(':') is (first, some(second))
        and count_in(first) is some(count)
        and number_in(second) is some(rate)
        and rate.above > 0 {
      result is some(speed) and speed.pair == count and speed.turns_per_hour.equals(rate)
    } else {
      result is none
    }

    (before_colon, after_colon) = text.cut(':')
    pair = try read_count(before_colon)
    turns_per_hour = try Fraction.read(try after_colon)
    if turns_per_hour.is_zero() { none } else { Speed { pair, turns_per_hour } }
  }
}
