// What the text of a number means. The code that reads or prints one is proved against this.
import big { power }

// The number above / below.
pub spec data Ratio { above: Int, below: Int }

pub spec fn Ratio.is_at_most(self, other: Ratio) -> Bool {
  @above * other.below <= other.above * @below
}

pub spec fn is_digits(text: [u8]) -> Bool {
  every c in text { '0' <= c <= '9' }
}

// A decimal has at least one digit, and at most one point. So 6.75 is 6 + 75/100.
pub spec fn decimal_in(text: [u8]) -> Ratio? {
  (whole, after_point) = text.cut('.')
  decimals = after_point else []
  if not is_digits(whole) or not is_digits(decimals) { return none }
  if whole.size + decimals.size == 0 { return none }
  below = power(10, decimals.size)
  Ratio { above: value_of_digits(whole, 10) * below + value_of_digits(decimals, 10), below }
}

// A number is a decimal, or one decimal over another that isn't 0.
pub spec fn number_in(text: [u8]) -> Ratio? {
  (before_slash, some(after_slash)) = text.cut('/') else return decimal_in(text)
  top = try decimal_in(before_slash)
  bottom = try decimal_in(after_slash)
  if bottom.above == 0 { return none }
  Ratio { above: top.above * bottom.below, below: top.below * bottom.above }
}

// A whole number is plain digits, and is below 2^63.
pub spec fn whole_in(text: [u8]) -> Int? {
  whole = value_of_digits(text, 10)
  if text.size > 0 and is_digits(text) and whole < 1 << 63 { whole } else { none }
}

pub spec fn count_in(text: [u8]) -> Int? {
  if whole_in(text) is some(count) and count >= 1 { count } else { none }
}

// A range is LOW-HIGH, or one value that serves as both ends.
pub spec fn ends_of(text: [u8]) -> ([u8], [u8]) {
  if text.cut('-') is (low, some(high)) { (low, high) } else { (text, text) }
}

pub proof fn joined_digits(high: [u8], low: [u8]) {
  decreases low.size
  claim value_of_digits(high + low, 10)
    == value_of_digits(high, 10) * power(10, low.size) + value_of_digits(low, 10)

  if low.size > 0 { joined_digits(high, low[..low.size - 1]) }
}

pub proof fn padded_digits(number: Int, width: Int) {
  require number >= 0

  spec digits = decimal(number).pad_start(width, '0')
  claim is_digits(digits) and value_of_digits(digits, 10) == number
}

pub proof fn decimal_reads_back(whole: [u8], decimals: [u8]) {
  require is_digits(whole), is_digits(decimals), whole.size > 0
  claim number_in(whole) == Ratio { above: value_of_digits(whole, 10), below: 1 }
  claim number_in(whole + "." + decimals)
    == Ratio { above: value_of_digits(whole + decimals, 10), below: power(10, decimals.size) }

  joined_digits(whole, decimals)
}

pub proof fn ratio_reads_back(above: Int, below: Int) {
  require above >= 0, below > 0
  claim number_in(decimal(above) + "/" + decimal(below)) == Ratio { above, below }

  // What's before the slash reads back by itself.
  decimal_back(above)

  // So does what's after it.
  decimal_back(below)
}
