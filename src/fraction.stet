// Exact numbers, for beat rates, modules and distances.
import big { Integer, Nat, power }
import system
import ./notation { Ratio, decimal_in, number_in }

// A number that's 0 or more. It needn't be in lowest terms, so compare two by `is_at_most`.
pub type Fraction { pub readonly numerator: Integer, pub readonly denominator: Integer }
  claim @numerator.value() >= 0 and @denominator.value() > 0

pub type Positive = Fraction where not it.is_zero(), "must be more than 0"

pub fn Fraction.new(take numerator: Integer, take denominator: Integer) -> Fraction {
  proved require numerator.value() >= 0 and denominator.value() > 0
  claim result.numerator == old numerator and result.denominator == old denominator

  Fraction { numerator, denominator }
}

pub fn whole(number: Int) -> Fraction {
  proved require number >= 0
  claim result.ratio() == Ratio { above: number, below: 1 }

  Fraction(Integer.from_int(number), Integer.from_int(1))
}

pub spec fn Fraction.ratio(self) -> Ratio {
  Ratio { above: @numerator.value(), below: @denominator.value() }
}

pub spec fn Fraction.equals(self, ratio: Ratio) -> Bool {
  ratio.below > 0 and @numerator.value() * ratio.below == ratio.above * @denominator.value()
}

// Whether the text is a number, and is exactly this one.
pub spec fn Fraction.is_written_as(self, text: [u8]) -> Bool {
  number_in(text) is some(ratio) and @equals(ratio)
}

pub fn Fraction.is_zero(self) -> Bool {
  claim result == (@numerator.value() == 0)

  @numerator.is_zero()
}

pub fn Fraction.is_at_most(self, other: Fraction) -> Bool {
  claim result
    == (@numerator.value() * other.denominator.value()
      <= other.numerator.value() * @denominator.value())

  @numerator.mul(other.denominator).compare(other.numerator.mul(@denominator)) <= 0
}

pub fn Fraction.plus(self, other: Fraction) -> Fraction {
  claim result.numerator.value()
    == @numerator.value() * other.denominator.value()
      + other.numerator.value() * @denominator.value()
  claim result.denominator.value() == @denominator.value() * other.denominator.value()

  above = @numerator.mul(other.denominator).add(other.numerator.mul(@denominator))
  Fraction(above, @denominator.mul(other.denominator))
}

pub fn Fraction.over(self, divisor: Fraction) -> Fraction {
  proved require not divisor.is_zero()
  claim result.numerator.value() == @numerator.value() * divisor.denominator.value()
  claim result.denominator.value() == @denominator.value() * divisor.numerator.value()

  Fraction(@numerator.mul(divisor.denominator), @denominator.mul(divisor.numerator))
}

// Returns none if there's a remainder.
pub fn whole_quotient(above: Integer, below: Integer) -> Integer? {
  proved require below.value() > 0
  claim if result is some(quotient) {
    quotient.value() * below.value() == above.value()
  } else {
    above.value() % below.value() != 0
  }

  division = above.div_rem_floor(below) else panic("a divisor is never 0")
  if division.remainder.is_zero() { division.quotient } else { none }
}

// The order of two numbers doesn't depend on the terms that they're written in.
pub proof fn order_is_kept(a: Fraction, b: Fraction, x: Ratio, y: Ratio) {
  require a.equals(x), b.equals(y)
  claim a.is_at_most(b) == x.is_at_most(y)
}

pub Fraction is Shown, FromText {
  misfit = "must be a number such as 18000, 0.15 or 25.4/120"

  // Returns the shortest decimal that's exact, or else a fraction in lowest terms.
  fn text(self) -> Text {
    claim @is_written_as(result)

    @decimal_text() else @ratio_text()
  }

  // Reads a decimal, or one decimal over another.
  fn read(text: Str) -> Fraction? {
    // Every number is accepted, and is read exactly. Anything else is refused.
    claim (result is none) == (number_in(text) is none)
    claim if result is some(number) { number.is_written_as(text) }

    (above, below) = text.cut('/')
    top = try read_decimal(above)
    bottom = try read_decimal(below else "1")
    if bottom.is_zero() { return none }
    Fraction(top.numerator.mul(bottom.denominator), top.denominator.mul(bottom.numerator))
  }
}

// Reads digits with at most one point among them.
fn read_decimal(text: Str) -> Fraction? {
  claim (result is none) == (decimal_in(text) is none)
  claim if result is some(number) {
    decimal_in(text) is some(ratio)
      and number.numerator.value() == ratio.above
      and number.denominator.value() == ratio.below
  }

  (whole, after_point) = text.cut('.')
  decimals = after_point else ""
  digits = try Nat.parse_decimal("{whole}{decimals}", system.no_limit)
  proof notation.joined_digits(whole, decimals)
  Fraction(digits.to_integer(), Integer.from_int(10).pow(decimals.size))
}

// Returns none if the decimal would go on forever.
fn Fraction.decimal_text(self) -> Text? {
  claim if result is some(text) { @is_written_as(text) }

  // The denominator has fewer factors of 2, or of 5, than it has bits.
  places = @denominator.magnitude.bit_length()
  scaled = @numerator.mul(Integer.from_int(10).pow(places))
  division = scaled.div_rem_floor(@denominator) else panic("a denominator is never 0")
  if not division.remainder.is_zero() { return none }

  digits = division.quotient.decimal().pad_start(places + 1, '0')
  point = digits.size - places
  var end = digits.size
  proof notation.padded_digits(division.quotient.value(), places + 1)
  while end > point and digits[end - 1] == '0' {
    invariant value_of_digits(digits.bytes[..end], 10) * power(10, digits.size - end)
      == division.quotient.value()

    end -= 1
  }

  spec whole = digits.bytes[..point]
  spec decimals = digits.bytes[point..end]
  proof notation.decimal_reads_back(whole, decimals)
  prove whole + decimals == digits.bytes[..end]
  proof big.exponents_add(10, end - point, digits.size - end)
  prove @numerator.value() * power(10, end - point)
    == value_of_digits(whole + decimals, 10) * @denominator.value()
  if end == point { "{digits[..point]}" } else { "{digits[..point]}.{digits[point..end]}" }
}

fn Fraction.ratio_text(self) -> Text {
  claim @is_written_as(result)

  common = @numerator.magnitude.gcd(@denominator.magnitude)
  top = without_factor(@numerator.magnitude, common)
  bottom = without_factor(@denominator.magnitude, common)
  proof notation.ratio_reads_back(top.value(), bottom.value())
  "{top}/{bottom}"
}

// The library's gcd isn't proved, so this checks that the factor is one.
fn without_factor(number: Nat, factor: Nat) -> Nat {
  claim result.value() * factor.value() == number.value()

  division = number.div_rem(factor) else panic("a denominator is never 0")
  if not division.remainder.is_zero() { panic("a common factor leaves no remainder") }
  division.quotient
}
