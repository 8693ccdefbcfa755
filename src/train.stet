// What a watchmaker asks for, and what counts as an answer.
import big { Integer }
import ./fraction { Fraction }
import ./pair { Limits }
import ./speed { Speed }
import ./teeth { Teeth, comes_before, product_from }

// The pairs are in order, from the wheel that turns once an hour to the escape wheel's pinion.
pub data Request {
  beats_per_hour: Fraction,
  escape_teeth: Teeth,
  pairs: List<Limits>,
  speeds: List<Speed> = [],  // in any order
} where every speed in speeds { speed.pair <= pairs.size }

// `wheels[i]` drives `pinions[i]`.
pub data Train { wheels: List<Teeth>, pinions: List<Teeth> }

// The list is in ascending order of the pinions, and then of the wheels.
pub spec fn Train.precedes(self, other: Train) -> Bool {
  comes_before(@pinions, other.pinions)
    or (@pinions == other.pinions and comes_before(@wheels, other.wheels))
}

pub spec fn is_in_order(trains: [Train]) -> Bool {
  every later, train in trains {
    every earlier in 0..later { trains[earlier].precedes(train) }
  }
}

pub spec fn Request.is_met_by(self, train: Train) -> Bool {
  @is_timed_by(train)
    and every i, limits in @pairs { limits.allows(train.wheels[i], train.pinions[i]) }
}

// Whether the train has the right number of pairs, the beat rate and each fixed speed.
pub spec fn Request.is_timed_by(self, train: Train) -> Bool {
  @is_rate_of(train)
    and train.has_speeds(@speeds)
    and train.wheels.size == @pairs.size
    and train.pinions.size == @pairs.size
}

pub spec fn Train.has_speeds(self, speeds: [Speed]) -> Bool {
  every speed in speeds { @has_ratio(0, speed.pair, speed.turns_per_hour) }
}

// Whether the product of wheel / pinion, from position `start` up to `end`, is exactly this ratio.
pub spec fn Train.has_ratio(self, start: Int, end: Int, ratio: Fraction) -> Bool {
  0 <= start <= end <= min(@wheels.size, @pinions.size)
    and is_ratio(@wheels[start..end], @pinions[start..end], ratio)
}

// Whether the list has each train that meets the request once, has no other, and is in order.
pub spec fn Request.is_answered_by(self, trains: [Train]) -> Bool {
  is_in_order(trains) and every train: Train { trains.count_of(train) == Int(@is_met_by(train)) }
}

// Whether 2 * escape_teeth * wheels / pinions == beats_per_hour, with the denominators multiplied
// out.
pub spec fn Request.is_rate_of(self, train: Train) -> Bool {
  2 * @escape_teeth * product_from(train.wheels, 0) * @beats_per_hour.denominator.value()
    == @beats_per_hour.numerator.value() * product_from(train.pinions, 0)
}

// Returns how many times an hour the escape wheel has to turn.
pub fn Request.gear_ratio(self) -> Fraction {
  claim every train: Train {
    @is_rate_of(train) == is_ratio(train.wheels, train.pinions, result)
  }

  below = @beats_per_hour.denominator.mul_int(@escape_teeth).mul_int(2)
  Fraction(@beats_per_hour.numerator, below)
}

pub spec fn is_ratio(wheels: [Teeth], pinions: [Teeth], ratio: Fraction) -> Bool {
  product_from(wheels, 0) * ratio.denominator.value()
    == ratio.numerator.value() * product_from(pinions, 0)
}

// The ratio of a run of pairs is the speed that leaves it over the speed that enters it.
pub proof fn ratio_between(
  train: Train,
  start: Int,
  end: Int,
  entering: Fraction,
  leaving: Fraction,
  ratio: Fraction,
) {
  require start <= end, train.has_ratio(0, start, entering), train.has_ratio(0, end, leaving)
  require ratio.numerator.value() == leaving.numerator.value() * entering.denominator.value()
  require ratio.denominator.value() == leaving.denominator.value() * entering.numerator.value()
  claim train.has_ratio(start, end, ratio)

  teeth.product_splits(train.wheels[..end], 0, start)
  teeth.product_of_rest(train.wheels[..end], start)
  teeth.product_splits(train.pinions[..end], 0, start)
  teeth.product_of_rest(train.pinions[..end], start)
  prove product_from(train.wheels[..end], 0)
    == product_from(train.wheels[..start], 0) * product_from(train.wheels[start..end], 0)
  prove product_from(train.pinions[..end], 0)
    == product_from(train.pinions[..start], 0) * product_from(train.pinions[start..end], 0)
}

// Returns what the wheels have to multiply to, or none if that isn't a whole number.
pub fn wheel_product(ratio: Fraction, pinions: [Teeth]) -> Integer? {
  claim if result is some(total) {
    total.value() >= 0 and (total.value() > 0 or ratio.is_zero())
  }

  claim every wheels: List<Teeth> {
    is_ratio(wheels, pinions, ratio)
      == (result is some(total) and product_from(wheels, 0) == total.value())
  }

  fraction.whole_quotient(ratio.numerator.mul(teeth.product(pinions)), ratio.denominator)
}
