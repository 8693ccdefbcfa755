// What makes one train better than another.
import big { Integer }
import ./fraction { Fraction }
import ./notation { Ratio }
import ./pair { Limits }
import ./train { Request, Train }

pub type Measure =
  | pinion  // the teeth of the smallest pinion
  | spread  // the greatest wheel / pinion ratio over the least
  | size    // the sum of the center distances

// The measures of --by, in order.
pub data Measures { list: List<Measure> }

pub Measures is Shown, FromText {
  misfit =
    "must be one to three of pinion, spread and size, with commas between them and no repeats"

  fn text(self) -> Text { @list.map(each => "{each.name}").join(",") }

  fn read(text: Str) -> Measures? {
    // Each name between the commas is read as written. An unknown or repeated one spoils the list.
    spec parts = text.parts(',')
    claim (result is not none) == every at, part in parts {
      Measure.all.any(each => each.name.bytes == part) and not parts[..at].has(part)
    }

    claim if result is some(measures) {
      measures.list.size == parts.size
        and every i, part in parts { measures.list[i].name.bytes == part }
    }

    var list = List<Measure>()
    for part in text.split(',') {
      named = try Measure.from_name(part)
      if list.has(named) { return none }
      list.push(named)
    }

    Measures { list }
  }
}

// A spread's denominator is a product of two counts, so it's below 2^126. Two spreads that differ
// at all therefore differ within this many binary places.
const spread_places = 252

pub spec fn Measure.value(self, request: Request, train: Train) -> Ratio {
  claim result.below > 0

  match self {
    :pinion => Ratio { above: train.pinions.min() else 1, below: 1 }
    :spread => {
      greatest = greatest_ratio(train, train.pinions.size)
      least = least_ratio(train, train.pinions.size)
      Ratio { above: greatest.above * least.below, below: greatest.below * least.above }
    }
    :size => sum_of_distances(request.pairs, train, train.pinions.size)
  }
}

// Whether the first value is the better one.
pub spec fn Measure.prefers(self, first: Ratio, second: Ratio) -> Bool {
  if self is :pinion { not first.is_at_most(second) } else { not second.is_at_most(first) }
}

spec fn ratio_at(train: Train, at: Int) -> Ratio {
  Ratio { above: train.wheels.get(at) else 1, below: train.pinions.get(at) else 1 }
}

// Each of the next three is about the first `count` pairs.
spec fn greatest_ratio(train: Train, count: Int) -> Ratio {
  decreases count
  claim 0 < result.above < 1 << 63 and 0 < result.below < 1 << 63
  claim every at in 0..count { ratio_at(train, at).is_at_most(result) }

  if count <= 1 { return ratio_at(train, 0) }
  (earlier, last) = (greatest_ratio(train, count - 1), ratio_at(train, count - 1))
  if last.is_at_most(earlier) { earlier } else { last }
}

spec fn least_ratio(train: Train, count: Int) -> Ratio {
  decreases count
  claim 0 < result.above < 1 << 63 and 0 < result.below < 1 << 63
  claim every at in 0..count { result.is_at_most(ratio_at(train, at)) }

  if count <= 1 { return ratio_at(train, 0) }
  (earlier, last) = (least_ratio(train, count - 1), ratio_at(train, count - 1))
  if earlier.is_at_most(last) { earlier } else { last }
}

spec fn sum_of_distances(pairs: [Limits], train: Train, count: Int) -> Ratio {
  decreases count
  claim result.below > 0

  limits = pairs.get(count - 1) else return Ratio { above: 0, below: 1 }
  teeth = ratio_at(train, count - 1)
  above = limits.module.numerator.value() * (teeth.above + teeth.below)
  below = limits.module.denominator.value() * 2
  earlier = sum_of_distances(pairs, train, count - 1)
  Ratio { above: earlier.above * below + above * earlier.below, below: earlier.below * below }
}

pub fn Measure.of(self, request: Request, train: Train) -> Fraction {
  proved require train.wheels.size == request.pairs.size
    and train.pinions.size == request.pairs.size
  claim result.ratio() == @value(request, train)

  match self {
    :pinion => fraction.whole(train.pinions.min() else panic("the command line asks for a pair"))
    :spread => spread_of(train)
    :size => size_of(request.pairs, train)
  }
}

// Returns a whole number to rank the train by, which is less for a better train. It ranks exactly
// as the measure does, and comparing two takes no multiplication.
pub fn Measure.key(self, request: Request, train: Train) -> Integer {
  proved require train.wheels.size == request.pairs.size
    and train.pinions.size == request.pairs.size
  claim result.value() == @key_for(@value(request, train))

  value = @of(request, train)
  match self {
    :pinion => value.numerator.neg()
    :spread => value.numerator.shl(spread_places).div_rounded(value.denominator, :floor)
      else panic("a denominator is never 0")
    :size => value.numerator  // The denominator comes from the modules alone.
  }
}

pub spec fn Measure.key_for(self, value: Ratio) -> Int {
  match self {
    :pinion => -value.above
    :spread => if value.below > 0 {
      (value.above * (1 << spread_places)).floor_div(value.below)
    } else {
      0
    }
    :size => value.above
  }
}

pub proof fn keys_rank_exactly(measure: Measure, request: Request, a: Train, b: Train) {
  require a.pinions.size == b.pinions.size

  spec ours = measure.value(request, a)
  spec theirs = measure.value(request, b)
  claim measure.prefers(ours, theirs) == (measure.key_for(ours) < measure.key_for(theirs))

  if measure is :size {
    sums_share_a_denominator(request.pairs, a, b, a.pinions.size)
  }

  if measure is :spread { places_are_enough(ours, theirs) }
}

proof fn sums_share_a_denominator(pairs: [Limits], a: Train, b: Train, count: Int) {
  decreases count
  claim sum_of_distances(pairs, a, count).below == sum_of_distances(pairs, b, count).below

  if count > 0 { sums_share_a_denominator(pairs, a, b, count - 1) }
}

proof fn places_are_enough(a: Ratio, b: Ratio) {
  require 0 < a.below < 1 << 126, 0 < b.below < 1 << 126
  claim b.is_at_most(a) == (Measure.spread.key_for(b) <= Measure.spread.key_for(a))

  spec x = Measure.spread.key_for(a)
  spec y = Measure.spread.key_for(b)
  spec both = a.below * b.below
  spec left = a.above * b.below * (1 << spread_places)
  spec right = b.above * a.below * (1 << spread_places)
  prove 0 < both < 1 << spread_places
  prove x * both <= left < x * both + both
  prove y * both <= right < y * both + both
}

fn spread_of(train: Train) -> Fraction {
  proved require train.wheels.size == train.pinions.size

  if train.wheels.is_empty() { panic("the command line asks for a pair") }

  var greatest = 0, least = 0
  for at in 1..train.wheels.size {
    invariant 0 <= greatest < at and ratio_at(train, greatest) == greatest_ratio(train, at)
    invariant 0 <= least < at and ratio_at(train, least) == least_ratio(train, at)

    if is_steeper(train, at, greatest) { greatest = at }
    if is_steeper(train, least, at) { least = at }
  }

  Fraction(
    Integer.from_int(train.wheels[greatest]).mul_int(train.pinions[least]),
    Integer.from_int(train.pinions[greatest]).mul_int(train.wheels[least]),
  )
}

// Whether the pair at position `a` has a greater ratio than the one at `b`.
fn is_steeper(train: Train, a: Size, b: Size) -> Bool {
  proved require max(a, b) < min(train.wheels.size, train.pinions.size)

  i128(train.wheels[a]) * train.pinions[b] > i128(train.wheels[b]) * train.pinions[a]
}

fn size_of(pairs: [Limits], train: Train) -> Fraction {
  proved require train.wheels.size == pairs.size and train.pinions.size == pairs.size
  claim result.ratio() == sum_of_distances(pairs, train, pairs.size)

  var sum = fraction.whole(0)
  for at, limits in pairs {
    invariant sum.ratio() == sum_of_distances(pairs, train, at)

    sum = sum.plus(limits.center_distance(train.wheels[at], train.pinions[at]))
  }

  sum
}
