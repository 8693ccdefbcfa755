// A quick test that rules out a whole stage, by the factors of its gear ratio.
//
// The wheels have to supply the factors above the ratio's line, and the pinions those below it. One
// gear supplies no more than the least common multiple of all the counts that it could have. A gear
// with just one count, such as a kept part, brings factors that the other side has to supply too.
import big { Integer }
import ./bounds { pair_bounds, train_bounds }
import ./factoring { needed_factors }
import ./fraction { Fraction }
import ./menu { Menu, follows }
import ./pair { Choice }
import ./teeth { Span, Teeth, fits_from, product_from }
import ./train { Train, is_ratio }

// A wider range of wheels is left to the search, since its common multiple is slow to work out.
const widest_range = 10_000

// Returns false if the ratio needs a factor more often than the wheels, or the pinions, can have
// it.
pub fn has_factors_for(ratio: Fraction, menu: Menu) -> Bool {
  claim every train: Train {
    if is_ratio(train.wheels, train.pinions, ratio) and follows(train, [], menu) { result }
  }

  bounds = train_bounds(menu, []) else return false
  (above, below) = (ratio.numerator, ratio.denominator)
  pinions = menu.map(choices => choices.map(choice => choice.pinion))
  if not could_balance(pinions, above, below, fixed_product(bounds.wheels)) { return false }
  if bounds.wheels.any(span => span.high - span.low > widest_range) { return true }
  wheels = menu.map(choices => fitting_wheels(choices))
  could_balance(wheels, below, above, fixed_product(bounds.pinions))
}

// Returns each wheel that fits some pinion, just once. There may be gaps among them.
fn fitting_wheels(choices: [Choice]) -> List<Teeth> {
  claim every wheel: Teeth {
    result.has(wheel) == any choice in choices { choice.wheels.has(wheel) }
  }

  bounds = pair_bounds(choices) else return []
  bounds.wheels.counts().filter(wheel => {
    choices.any(choice => choice.wheels.low <= wheel <= choice.wheels.high)
  })
}

// Returns the product of the gears that can have just one count.
fn fixed_product(spans: [Span]) -> Integer {
  claim result.value() >= 1
  claim every counts: List<Teeth> {
    if fits_from(counts, spans, 0) { product_from(counts, 0) % result.value() == 0 }
  }

  needed_factors(spans, marks: [])[0]
}

// Whether there's a count for each gear, and those from position `start` on are among theirs.
spec fn is_picked_from(counts: [Teeth], gears: [List<Teeth>], start: Int) -> Bool {
  counts.size == gears.size and every i, gear in gears { i < start or gear.has(counts[i]) }
}

// Returns false if `given`, times a count for each gear, is never a multiple of `needed` times
// `fixed`.
fn could_balance(gears: [List<Teeth>], given: Integer, needed: Integer, fixed: Integer) -> Bool {
  proved require given.value() >= 0 and needed.value() >= 0 and fixed.value() >= 1
  claim every counts: List<Teeth>, other: List<Teeth> {
    if is_picked_from(counts, gears, 0)
        and product_from(other, 0) % fixed.value() == 0
        and product_from(counts, 0) * given.value() == needed.value() * product_from(other, 0) {
      result
    }
  }

  supply = supply_of(gears)
  most = supply.mul(given)
  demand = needed.mul(fixed)
  prove every counts: List<Teeth>, other: List<Teeth> {
    if is_picked_from(counts, gears, 0)
        and product_from(other, 0) % fixed.value() == 0
        and product_from(counts, 0) * given.value() == needed.value() * product_from(other, 0) {
      most.value()
        == supply.value() / product_from(counts, 0) * (product_from(other, 0) / fixed.value())
          * demand.value()
    }
  }

  division = most.div_rem_floor(demand) else return most.is_zero()
  division.remainder.is_zero()
}

// Returns a number that the product divides, whichever count each gear has.
fn supply_of(gears: [List<Teeth>]) -> Integer {
  claim result.value() >= 1
  claim every counts: List<Teeth> {
    if is_picked_from(counts, gears, 0) { result.value() % product_from(counts, 0) == 0 }
  }

  var supply = Integer.from_int(1)
  for at, gear in reverse gears {
    invariant supply.value() >= 1
    invariant every counts: List<Teeth> {
      if is_picked_from(counts, gears, at) { supply.value() % product_from(counts, at) == 0 }
    }

    supply = supply.mul(common_multiple(gear))
  }

  supply
}

// Returns the least number that each of the counts divides.
fn common_multiple(counts: [Teeth]) -> Integer {
  claim result.value() >= 1
  claim every count in counts { result.value() % count == 0 }

  var multiple = Integer.from_int(1)
  for at, count in counts {
    invariant every done in counts[..at] { multiple.value() % done == 0 }

    multiple = multiple.mul_int(missing_factor(multiple, count))
  }

  multiple
}

// Returns what the number has to be multiplied by for the count to divide it.
fn missing_factor(number: Integer, count: Teeth) -> Int {
  proved require number.value() >= 1
  claim result >= 1 and number.value() * result % count == 0

  division = number.div_rem_floor(Integer.from_int(count)) else panic("a gear has teeth")
  left_over = division.remainder.to_int() else panic("a remainder is below its divisor")
  count / count.gcd(left_over)
}
