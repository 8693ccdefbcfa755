// Finds every way to write a number as a product of wheels, with one wheel from each span.
//
// The search is depth first, and keeps its own stack so that it can hand out one answer at a time.
// It tries a wheel only if that divides what's left of the product, and leaves a quotient that the
// later wheels are neither too small nor too large to make.
import big { Integer }
import ./teeth { Span, Teeth, comes_before, fits_from, least_from, most_from, product_from }

pub type Factorings { spans: Spans, branches: List<Branch> }
  claim every branch in @branches { branch.chosen.size <= @spans.all.size }
  claim has_first_on_top(@branches)

// The first few wheels, and what the others have to multiply to.
type Branch { chosen: List<Teeth>, rest: Integer }

// `least[i]` and `most[i]` are the extremes of the product of the wheels from position i on.
type Spans { all: List<Span>, least: List<Integer>, most: List<Integer> }
  claim @least.size == @all.size + 1 and @most.size == @all.size + 1
  claim every i in 0..=@all.size {
    @least[i].value() == least_from(@all, i) and @most[i].value() == most_from(@all, i)
  }

pub spec fn is_factoring(wheels: [Teeth], product: Int, spans: [Span]) -> Bool {
  fits_from(wheels, spans, 0) and product_from(wheels, 0) == product
}

// How many more times `next` will return these wheels.
pub spec fn Factorings.pending(self, wheels: [Teeth]) -> Int {
  @branches.count(branch => branch.leads_to(wheels, @spans.all))
}

// A limit on how many more branches will be looked at.
pub spec fn Factorings.work_left(self) -> Int {
  claim result >= 0

  work_in(@branches, @spans.all)
}

pub fn Factorings.new(product: Integer, spans: [Span]) -> Factorings {
  claim every wheels: List<Teeth> {
    result.pending(wheels) == Int(is_factoring(wheels, product.value(), spans))
  }

  Factorings { spans: Spans(spans), branches: [Branch { chosen: [], rest: product }] }
}

pub Factorings is Iterator {
  fn next(edit self) -> List<Teeth>? {
    claim every wheels: List<Teeth> {
      (old self).pending(wheels) == @pending(wheels) + Int(result == wheels)
    }

    claim if result is none {
      every wheels: List<Teeth> { @pending(wheels) == 0 }
    }

    // The answers come in ascending order.
    claim every later: List<Teeth> {
      if result is some(found) and @pending(later) > 0 { comes_before(found, later) }
    }

    claim terminates
    claim if result is not none { @work_left() < (old self).work_left() }

    while @branches.pop() is some(branch) {
      decreases @work_left()
      invariant @work_left() <= (old self).work_left()
      invariant every wheels: List<Teeth> { @pending(wheels) == (old self).pending(wheels) }

      if branch.chosen.size < @spans.all.size {
        @spans.split(branch, edit @branches)
      } else if branch.rest.to_int() == 1 {
        return branch.chosen
      }
    }

    none
  }
}

fn Spans.new(spans: [Span]) -> Spans {
  claim result.all == spans

  var least = List.filled(spans.size + 1, Integer.from_int(1)), most = copy least
  for at in reverse 0..spans.size {
    invariant every i in at..=spans.size {
      least[i].value() == least_from(spans, i) and most[i].value() == most_from(spans, i)
    }

    least[at] = least[at + 1].mul_int(spans[at].low)
    most[at] = most[at + 1].mul_int(spans[at].high)
  }

  Spans { all: copy spans, least, most }
}

// Pushes a branch for each wheel that could come next, with the smallest on top.
fn Spans.split(self, branch: Branch, edit branches: List<Branch>) {
  require branch.chosen.size < @all.size
  proved require has_first_on_top(branches + [branch])
  claim has_first_on_top(branches)
  claim every each in branches { (old branches).has(each) or each.chosen.size <= @all.size }
  claim every wheels: List<Teeth> {
    branches.count(each => each.leads_to(wheels, @all))
      == (old branches).count(each => each.leads_to(wheels, @all))
        + Int(branch.leads_to(wheels, @all))
  }

  claim work_in(branches, @all) < work_in(old branches, @all) + tree_size(@all, branch.chosen.size)

  at = branch.chosen.size
  span = @worth_trying(at, branch.rest) else return
  var wheel: Int = span.high
  while wheel >= span.low {
    invariant every smaller: Teeth {
      if smaller <= wheel {
        every each in branches { comes_before(branch.chosen + [smaller], each.chosen) }
      }
    }

    invariant work_in(branches, @all)
      <= work_in(old branches, @all) + (span.high - wheel) * tree_size(@all, at + 1)
    invariant every wheels: List<Teeth> {
      branches.count(each => each.leads_to(wheels, @all))
        == (old branches).count(each => each.leads_to(wheels, @all))
          + Int(branch.leads_to(wheels, @all) and wheels[at] > wheel)
    }

    if exact_quotient(branch.rest, wheel) is some(rest) {
      branches.push(Branch { chosen: branch.chosen + [wheel], rest })
    }

    wheel -= 1
  }
}

// Returns the wheels at position `at` that leave the later wheels a product within their extremes.
fn Spans.worth_trying(self, at: Size, rest: Integer) -> Span? {
  require at < @all.size
  claim if result is some(span) { @all[at].has(span.low) and @all[at].has(span.high) }
  claim every wheels: List<Teeth> {
    if fits_from(wheels, @all, at) and product_from(wheels, at) == rest.value() {
      result is some(span) and span.has(wheels[at])
    }
  }

  prove every wheels: List<Teeth> {
    if fits_from(wheels, @all, at) {
      wheels[at] * @least[at + 1].value() <= product_from(wheels, at)
        and product_from(wheels, at) <= wheels[at] * @most[at + 1].value()
    }
  } by {
    teeth.product_is_within_extremes(wheels, @all, at + 1)
  }

  large_enough = try @all[at].reaching(rest, @most[at + 1])
  large_enough.not_passing(rest, @least[at + 1])
}

// Returns none if there's a remainder.
fn exact_quotient(product: Integer, wheel: Teeth) -> Integer? {
  claim if result is some(quotient) {
    quotient.value() * wheel == product.value()
  } else {
    product.value() % wheel != 0
  }

  // This is the search's inner loop, so use machine words where they're enough.
  if product.to_int() is some(small) {
    return if small % wheel == 0 { Integer.from_int(small / wheel) } else { none }
  }

  division = product.div_rem_floor(Integer.from_int(wheel)) else panic("a wheel has teeth")
  if division.remainder.is_zero() { division.quotient } else { none }
}

spec fn Branch.leads_to(self, wheels: [Teeth], spans: [Span]) -> Bool {
  @chosen.is_prefix_of(wheels)
    and fits_from(wheels, spans, @chosen.size)
    and product_from(wheels, @chosen.size) == @rest.value()
}

spec fn has_first_on_top(branches: [Branch]) -> Bool {
  every upper, branch in branches {
    every lower in 0..upper { comes_before(branch.chosen, branches[lower].chosen) }
  }
}

spec fn work_in(branches: [Branch], spans: [Span]) -> Int {
  claim result >= 0

  branches.sum(branch => tree_size(spans, branch.chosen.size))
}

// A limit on the branches that grow from one with `depth` wheels, counting itself.
spec fn tree_size(spans: [Span], depth: Int) -> Int {
  decreases spans.size - depth
  claim result >= 1

  if 0 <= depth < spans.size { 1 + spans[depth].high * tree_size(spans, depth + 1) } else { 1 }
}
