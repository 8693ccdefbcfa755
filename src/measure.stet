// What makes one train better than another.
import big { Integer }
import ./fraction { Fraction }
import ./notation { Ratio }
import ./pair { Limits }
import ./train { Request, Train }

pub table Measure | is_more_better: Bool {
  pinion          | true   // the teeth of the smallest pinion
  spread          | false  // the greatest wheel / pinion ratio over the least
  size            | false  // the sum of the center distances
}

pub spec fn Measure.value(self, request: Request, train: Train) -> Ratio {
  claim result.below > 0

  match self {
    :pinion => Ratio { above: train.pinions.min() else 1, below: 1 }
    :spread => {
      greatest = greatest_ratio(train, train.pinions.size)
      least = least_ratio(train, train.pinions.size)
      Ratio { above: greatest.above * least.below, below: greatest.below * least.above }
    }
    :size => sum_of_distances(request.pairs, train, train.pinions.size)
  }
}

// Whether the first value is the better one.
pub spec fn Measure.prefers(self, first: Ratio, second: Ratio) -> Bool {
  if self is :pinion { not first.is_at_most(second) } else { not second.is_at_most(first) }
}

spec fn ratio_at(train: Train, at: Int) -> Ratio {
  Ratio { above: train.wheels.get(at) else 1, below: train.pinions.get(at) else 1 }
}

// Each of the next three is about the first `count` pairs.
spec fn greatest_ratio(train: Train, count: Int) -> Ratio {
  decreases count
  claim result.above > 0 and result.below > 0
  claim every at in 0..count { ratio_at(train, at).is_at_most(result) }

  if count <= 1 { return ratio_at(train, 0) }
  (earlier, last) = (greatest_ratio(train, count - 1), ratio_at(train, count - 1))
  if last.is_at_most(earlier) { earlier } else { last }
}

spec fn least_ratio(train: Train, count: Int) -> Ratio {
  decreases count
  claim result.above > 0 and result.below > 0
  claim every at in 0..count { result.is_at_most(ratio_at(train, at)) }

  if count <= 1 { return ratio_at(train, 0) }
  (earlier, last) = (least_ratio(train, count - 1), ratio_at(train, count - 1))
  if earlier.is_at_most(last) { earlier } else { last }
}

spec fn sum_of_distances(pairs: [Limits], train: Train, count: Int) -> Ratio {
  decreases count
  claim result.below > 0

  limits = pairs.get(count - 1) else return Ratio { above: 0, below: 1 }
  teeth = ratio_at(train, count - 1)
  above = limits.module.numerator.value() * (teeth.above + teeth.below)
  below = limits.module.denominator.value() * 2
  earlier = sum_of_distances(pairs, train, count - 1)
  Ratio { above: earlier.above * below + above * earlier.below, below: earlier.below * below }
}

pub fn Measure.of(self, request: Request, train: Train) -> Fraction {
  proved require train.wheels.size == request.pairs.size
    and train.pinions.size == request.pairs.size
  claim result.ratio() == @value(request, train)

  match self {
    :pinion => fraction.whole(train.pinions.min() else panic("the command line asks for a pair"))
    :spread => spread_of(train)
    :size => size_of(request.pairs, train)
  }
}

fn spread_of(train: Train) -> Fraction {
  proved require train.wheels.size == train.pinions.size

  if train.wheels.is_empty() { panic("the command line asks for a pair") }

  var greatest = 0, least = 0
  for at in 1..train.wheels.size {
    invariant 0 <= greatest < at and ratio_at(train, greatest) == greatest_ratio(train, at)
    invariant 0 <= least < at and ratio_at(train, least) == least_ratio(train, at)

    if is_steeper(train, at, greatest) { greatest = at }
    if is_steeper(train, least, at) { least = at }
  }

  Fraction(
    Integer.from_int(train.wheels[greatest]).mul_int(train.pinions[least]),
    Integer.from_int(train.pinions[greatest]).mul_int(train.wheels[least]),
  )
}

// Whether the pair at position `a` has a greater ratio than the one at `b`.
fn is_steeper(train: Train, a: Size, b: Size) -> Bool {
  proved require max(a, b) < min(train.wheels.size, train.pinions.size)

  i128(train.wheels[a]) * train.pinions[b] > i128(train.wheels[b]) * train.pinions[a]
}

fn size_of(pairs: [Limits], train: Train) -> Fraction {
  proved require train.wheels.size == pairs.size and train.pinions.size == pairs.size
  claim result.ratio() == sum_of_distances(pairs, train, pairs.size)

  var sum = fraction.whole(0)
  for at, limits in pairs {
    invariant sum.ratio() == sum_of_distances(pairs, train, at)

    sum = sum.plus(limits.center_distance(train.wheels[at], train.pinions[at]))
  }

  sum
}
