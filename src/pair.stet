// One wheel and the pinion that it drives: which tooth counts fit, and can be cut.
import big { Integer }
import ./fraction { Fraction }
import ./notation { ends_of, number_in }
import ./teeth { Span, Teeth }

// The allowed distances between centers, with both ends.
pub data Distances { low: Fraction, high: Fraction }

pub Distances is Shown, FromText {
  misfit = "must be a distance such as 6.75, or a rising range such as 5.5-7"

  fn text(self) -> Text { "{@low}-{@high}" }

  fn read(text: Str) -> Distances? {
    // A range of numbers that doesn't run backward is read as written. Anything else is refused.
    spec ends = ends_of(text)
    claim if number_in(ends.0) is some(least)
        and number_in(ends.1) is some(most)
        and least.is_at_most(most) {
      result is some(range) and range.low.equals(least) and range.high.equals(most)
    } else {
      result is none
    }

    (first, last) = text.cut('-')
    low = try Fraction.read(first)
    high = try Fraction.read(last else first)
    proof if number_in(ends.0) is some(least) and number_in(ends.1) is some(most) {
      fraction.order_is_kept(low, high, least, most)
    }

    if low.is_at_most(high) { Distances { low, high } } else { none }
  }
}

pub data Limits {
  wheels: Span,
  pinions: List<Teeth>,  // in any order, and perhaps with repeats
  module: Fraction,
  distances: Distances,
  kept_wheel: Teeth? = none,
  kept_pinion: Teeth? = none,
} where not module.is_zero()

// The rule for a pair, as SPEC.md gives it. A kept part narrows the limits, and never widens them.
pub spec fn Limits.allows(self, wheel: Teeth, pinion: Teeth) -> Bool {
  @allows_wheel(wheel) and @allows_pinion(pinion) and @fits_distance(wheel + pinion)
}

spec fn Limits.allows_wheel(self, wheel: Int) -> Bool {
  @wheels.has(wheel) and (@kept_wheel is none or @kept_wheel == wheel)
}

spec fn Limits.allows_pinion(self, pinion: Teeth) -> Bool {
  @pinions.has(pinion) and (@kept_pinion is none or @kept_pinion == pinion)
}

// Whether low <= module * combined_teeth / 2 <= high, with the denominators multiplied out.
pub spec fn Limits.fits_distance(self, combined_teeth: Int) -> Bool {
  above = @module.numerator.value() * combined_teeth
  below = @module.denominator.value() * 2
  low = @distances.low
  high = @distances.high
  low.numerator.value() * below <= above * low.denominator.value()
    and above * high.denominator.value() <= high.numerator.value() * below
}

// A pinion that can be cut, and all the wheels that fit it.
pub data Choice { pinion: Teeth, wheels: Span }

pub spec fn Choice.offers(self, wheel: Teeth, pinion: Teeth) -> Bool {
  @pinion == pinion and @wheels.has(wheel)
}

pub spec fn has_rising_pinions(choices: [Choice]) -> Bool {
  every later, choice in choices {
    every earlier in 0..later { choices[earlier].pinion < choice.pinion }
  }
}

// Returns a choice for each pinion that some wheel fits, the smallest pinion first.
pub fn Limits.choices(self) -> List<Choice> {
  // Each pair that's allowed is offered once, and no other is offered.
  claim every wheel: Teeth, pinion: Teeth {
    result.count(choice => choice.offers(wheel, pinion)) == Int(@allows(wheel, pinion))
  }

  claim has_rising_pinions(result)

  var pinions = @pinions_to_try().sorted(), choices = List<Choice>()
  pinions.dedup()
  for at, pinion in pinions {
    invariant has_rising_pinions(choices)
    invariant every choice in choices { pinions[..at].has(choice.pinion) }
    invariant every w: Teeth, p: Teeth {
      choices.count(choice => choice.offers(w, p)) == Int(pinions[..at].has(p) and @allows(w, p))
    }

    if @wheels_for(pinion) is some(wheels) { choices.push(Choice { pinion, wheels }) }
  }

  choices
}

pub fn Limits.has_kept_part(self) -> Bool { @kept_wheel is not none or @kept_pinion is not none }

// Returns no pinions if the kept one isn't among those that can be cut.
pub fn Limits.pinions_to_try(self) -> List<Teeth> {
  claim every pinion: Teeth { result.has(pinion) == @allows_pinion(pinion) }

  kept = @kept_pinion else return @pinions
  if @pinions.has(kept) { [kept] } else { [] }
}

// Returns none if the kept wheel is out of range.
pub fn Limits.wheels_to_try(self) -> Span? {
  claim every wheel: Int {
    (result is some(span) and span.has(wheel)) == @allows_wheel(wheel)
  }

  kept = @kept_wheel else return @wheels
  if @wheels.low <= kept <= @wheels.high { Span { low: kept, high: kept } } else { none }
}

// The distance grows with the wheel, so the wheels that fit a pinion have no gap among them.
fn Limits.wheels_for(self, pinion: Teeth) -> Span? {
  claim every wheel: Int {
    (result is some(span) and span.has(wheel))
      == (@allows_wheel(wheel) and @fits_distance(wheel + pinion))
  }

  wheels = try @wheels_to_try()
  (least, low_step) = @wheel_bound(@distances.low, pinion)
  (most, high_step) = @wheel_bound(@distances.high, pinion)
  far_enough = try wheels.reaching(least, low_step)
  far_enough.not_passing(most, high_step)
}

// Solves module * (wheel + pinion) / 2 == distance for the wheel, as a numerator and a denominator.
fn Limits.wheel_bound(self, distance: Fraction, pinion: Teeth) -> (Integer, Integer) {
  denominator = @module.numerator.mul(distance.denominator)
  combined = distance.numerator.mul(@module.denominator).mul_int(2)
  (combined.sub(denominator.mul_int(pinion)), denominator)
}

// Returns the module times half the combined teeth.
pub fn Limits.center_distance(self, wheel: Teeth, pinion: Teeth) -> Fraction {
  claim result.numerator.value() * 2 * @module.denominator.value()
    == @module.numerator.value() * (wheel + pinion) * result.denominator.value()

  // The distance that's shown for a listed pair is never outside the range that was asked for.
  claim if @allows(wheel, pinion) {
    @distances.low.is_at_most(result) and result.is_at_most(@distances.high)
  }

  combined = Integer.from_int(wheel).add_int(pinion)
  Fraction(@module.numerator.mul(combined), @module.denominator.mul_int(2))
}
