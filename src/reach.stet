// A quick test that rules out many trains at once, by the slowest and the fastest among them.
import big { Integer }
import ./fraction { Fraction }
import ./pair { Choice }
import ./teeth { Span, Teeth, fits_from, least_from, most_from }
import ./train { Train, is_ratio }

pub data Bounds { wheels: Span, pinions: Span }

// Returns the narrowest bounds around all the choices, or none if there are no choices.
pub fn bounds_of(choices: [Choice]) -> Bounds? {
  claim every choice in choices { result is some(bounds) and bounds.covers(choice) }

  first = try choices.first()
  var wheels = first.wheels, pinions = only(first.pinion)
  for choice in choices {
    wheels = around(wheels, choice.wheels)
    pinions = around(pinions, only(choice.pinion))
  }

  Bounds { wheels, pinions }
}

pub spec fn Bounds.covers(self, choice: Choice) -> Bool {
  @pinions.has(choice.pinion) and @wheels.has(choice.wheels.low) and @wheels.has(choice.wheels.high)
}

fn only(count: Teeth) -> Span { Span { low: count, high: count } }

fn around(a: Span, b: Span) -> Span { Span { low: min(a.low, b.low), high: max(a.high, b.high) } }

// Returns false if even the slowest train with these counts is too fast, or the fastest too slow.
pub fn is_between_extremes(ratio: Fraction, wheels: [Span], pinions: [Span]) -> Bool {
  claim every train: Train {
    if is_ratio(train.wheels, train.pinions, ratio)
        and fits_from(train.wheels, wheels, 0)
        and fits_from(train.pinions, pinions, 0) {
      result
    }
  } by {
    teeth.product_is_within_extremes(train.wheels, wheels, 0)
    teeth.product_is_within_extremes(train.pinions, pinions, 0)
  }

  (least_wheels, most_wheels) = extreme_products(wheels)
  (least_pinions, most_pinions) = extreme_products(pinions)
  slowest = Fraction(least_wheels, most_pinions)
  fastest = Fraction(most_wheels, least_pinions)
  slowest.is_at_most(ratio) and ratio.is_at_most(fastest)
}

fn extreme_products(spans: [Span]) -> (Integer, Integer) {
  claim result.0.value() == least_from(spans, 0) and result.1.value() == most_from(spans, 0)

  var least = Integer.from_int(1), most = Integer.from_int(1)
  for at in reverse 0..spans.size {
    least = least.mul_int(spans[at].low)
    most = most.mul_int(spans[at].high)
  }

  (least, most)
}
