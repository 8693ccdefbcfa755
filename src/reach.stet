// A quick test that rules out many trains at once, by the slowest and the fastest among them.
import big { Integer }
import ./bounds { train_bounds }
import ./fraction { Fraction }
import ./menu { Menu, follows }
import ./pair { Choice }
import ./teeth { Span, fits_from, least_from, most_from }
import ./train { Train, is_ratio }

// Returns false if no train that starts with these choices can have the ratio, since all are too
// fast or all too slow.
pub fn could_reach(ratio: Fraction, menu: Menu, chosen: [Choice]) -> Bool {
  claim every train: Train {
    if is_ratio(train.wheels, train.pinions, ratio) and follows(train, chosen, menu) { result }
  }

  bounds = train_bounds(menu, chosen) else return false
  is_between_extremes(ratio, bounds.wheels, bounds.pinions)
}

// Returns false if even the slowest train with these counts is too fast, or the fastest too slow.
fn is_between_extremes(ratio: Fraction, wheels: [Span], pinions: [Span]) -> Bool {
  claim every train: Train {
    if is_ratio(train.wheels, train.pinions, ratio)
        and fits_from(train.wheels, wheels, 0)
        and fits_from(train.pinions, pinions, 0) {
      result
    }
  } by {
    teeth.product_is_within_extremes(train.wheels, wheels, 0)
    teeth.product_is_within_extremes(train.pinions, pinions, 0)
  }

  (least_wheels, most_wheels) = extreme_products(wheels)
  (least_pinions, most_pinions) = extreme_products(pinions)
  slowest = Fraction(least_wheels, most_pinions)
  fastest = Fraction(most_wheels, least_pinions)
  slowest.is_at_most(ratio) and ratio.is_at_most(fastest)
}

fn extreme_products(spans: [Span]) -> (Integer, Integer) {
  claim result.0.value() == least_from(spans, 0) and result.1.value() == most_from(spans, 0)

  var least = Integer.from_int(1), most = Integer.from_int(1)
  for at in reverse 0..spans.size {
    least = least.mul_int(spans[at].low)
    most = most.mul_int(spans[at].high)
  }

  (least, most)
}
