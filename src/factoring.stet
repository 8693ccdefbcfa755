// Finds every way to write a number as a product of wheels, with one wheel from each span.
//
// The search is depth first, and keeps its own stack so that it can hand out one answer at a time.
// It tries a wheel only if that divides what's left of the product, and leaves a quotient that the
// later wheels are neither too small nor too large to make. Marks can also fix the product of the
// last few wheels. It gives up on a wheel that takes a factor which the later ones are sure to
// need.
import big { Integer }
import ./fraction
import ./teeth { Span, Teeth, comes_before, fits_from, product_from }

pub type Factorings { constraints: Constraints, branches: List<Branch> }
  claim every branch in @branches { branch.chosen.size <= @constraints.spans.size }
  claim has_first_on_top(@branches)

// The first few wheels, and what the others have to multiply to.
type Branch { chosen: List<Teeth>, rest: Integer }

// The wheels from position `at` on have to multiply to `rest`.
pub data Mark { at: Size, rest: Integer }

// What the wheels have to meet, and what follows from that: `least[i]` and `most[i]` bound the
// product of the wheels from position i on, and `needed[i]` divides it.
type Constraints {
  spans: List<Span>,
  marks: List<Mark>,
  least: List<Integer>,
  most: List<Integer>,
  needed: List<Integer>,
}
  claim are_sound(@marks, @spans)
  claim @least.size == @spans.size + 1 and @most.size == @spans.size + 1
  claim every i in 0..=@spans.size { are_bounds(@least[i], @most[i], @spans, @marks, i) }
  claim @needed.size == @spans.size + 1
  claim every i, factor in @needed { is_needed(factor, @spans, @marks, i) }

pub spec fn is_factoring(wheels: [Teeth], product: Int, spans: [Span], marks: [Mark]) -> Bool {
  fits_from(wheels, spans, 0)
    and meets_from(wheels, marks, 0)
    and product_from(wheels, 0) == product
}

// Whether the wheels meet each mark from position `start` on.
pub spec fn meets_from(wheels: [Teeth], marks: [Mark], start: Int) -> Bool {
  every mark in marks {
    mark.at < start or product_from(wheels, mark.at) == mark.rest.value()
  }
}

pub spec fn are_sound(marks: [Mark], spans: [Span]) -> Bool {
  every mark in marks { mark.at <= spans.size and mark.rest.value() >= 1 }
}

spec fn are_bounds(least: Integer, most: Integer, spans: [Span], marks: [Mark], at: Int) -> Bool {
  least.value() >= 1 and most.value() >= 1 and every wheels: List<Teeth> {
    if fits_from(wheels, spans, at) and meets_from(wheels, marks, at) {
      least.value() <= product_from(wheels, at) <= most.value()
    }
  }
}

pub spec fn is_needed(factor: Integer, spans: [Span], marks: [Mark], at: Int) -> Bool {
  factor.value() >= 1 and every wheels: List<Teeth> {
    if fits_from(wheels, spans, at) and meets_from(wheels, marks, at) {
      product_from(wheels, at) % factor.value() == 0
    }
  }
}

// How many more times `next` will return these wheels.
pub spec fn Factorings.pending(self, wheels: [Teeth]) -> Int {
  @branches.count(branch => branch.leads_to(wheels, @constraints))
}

// A limit on how many more branches will be looked at.
pub spec fn Factorings.work_left(self) -> Int {
  claim result >= 0

  work_in(@branches, @constraints.spans)
}

pub fn Factorings.new(product: Integer, spans: [Span], marks: [Mark]) -> Factorings {
  proved require are_sound(marks, spans)
  claim every wheels: List<Teeth> {
    result.pending(wheels) == Int(is_factoring(wheels, product.value(), spans, marks))
  }

  Factorings {
    constraints: Constraints(spans, marks),
    branches: [Branch { chosen: [], rest: product }],
  }
}

pub Factorings is Iterator {
  fn next(edit self) -> List<Teeth>? {
    claim every wheels: List<Teeth> {
      (old self).pending(wheels) == @pending(wheels) + Int(result == wheels)
    }

    claim if result is none {
      every wheels: List<Teeth> { @pending(wheels) == 0 }
    }

    // The answers come in ascending order.
    claim every later: List<Teeth> {
      if result is some(found) and @pending(later) > 0 { comes_before(found, later) }
    }

    claim terminates
    claim if result is not none { @work_left() < (old self).work_left() }

    while @branches.pop() is some(branch) {
      decreases @work_left()
      invariant @work_left() <= (old self).work_left()
      invariant every wheels: List<Teeth> { @pending(wheels) == (old self).pending(wheels) }

      if not @constraints.could_finish(branch) { continue }
      if branch.chosen.size < @constraints.spans.size {
        @constraints.split(branch, edit @branches)
      } else if branch.rest.to_int() == 1 {
        return branch.chosen
      }
    }

    none
  }
}

fn Constraints.new(spans: [Span], marks: [Mark]) -> Constraints {
  proved require are_sound(marks, spans)
  claim result.spans == spans and result.marks == marks

  var least = blank_products(spans), most = copy least
  for at in reverse 0..spans.size {
    invariant every i in at..=spans.size { are_bounds(least[i], most[i], spans, marks, i) }

    if marks.first_where(mark => mark.at == at) is some(mark) {
      least[at] = mark.rest
      most[at] = mark.rest
    } else {
      least[at] = least[at + 1].mul_int(spans[at].low)
      most[at] = most[at + 1].mul_int(spans[at].high)
    }
  }

  Constraints {
    spans: copy spans,
    marks: copy marks,
    least,
    most,
    needed: needed_factors(spans, marks),
  }
}

// Returns a factor that's sure to divide the product of the gears from each position on. It's the
// nearest mark's product, times each gear before that which has just one count, as a kept one does.
// It's inline because the search calls it for each set of pinions.
pub inline fn needed_factors(spans: [Span], marks: [Mark]) -> List<Integer> {
  proved require are_sound(marks, spans)
  claim result.size == spans.size + 1
  claim every i, factor in result { is_needed(factor, spans, marks, i) }

  var needed = blank_products(spans)
  for at, span in reverse spans {
    invariant every i in at..=spans.size { is_needed(needed[i], spans, marks, i) }

    if marks.first_where(mark => mark.at == at) is some(mark) {
      needed[at] = mark.rest
    } else if span.low == span.high {
      needed[at] = needed[at + 1].mul_int(span.low)
    } else {
      needed[at] = needed[at + 1]
    }
  }

  needed
}

// Returns a place for a product at each position, and then 1 for no wheels at all. This runs for
// each set of pinions, so the places hold 0, which takes no memory.
fn blank_products(spans: [Span]) -> List<Integer> {
  var products = List.filled(spans.size + 1, Integer.from_int(0))
  products[spans.size] = Integer.from_int(1)
  products
}

// Returns false if the branch misses a mark that it has reached, or has used a factor that the
// later wheels need.
fn Constraints.could_finish(self, branch: Branch) -> Bool {
  require branch.chosen.size <= @spans.size
  claim if result { branch.meets_here(@marks) }
  claim every wheels: List<Teeth> {
    if branch.leads_to(wheels, self) { result }
  }

  at = branch.chosen.size
  if @marks.any(mark => mark.at == at and mark.rest.compare(branch.rest) != 0) { return false }
  @needed[at].to_int() == 1 or fraction.whole_quotient(branch.rest, @needed[at]) is not none
}

spec fn Branch.meets_here(self, marks: [Mark]) -> Bool {
  every mark in marks {
    mark.at != @chosen.size or mark.rest.value() == @rest.value()
  }
}

// Pushes a branch for each wheel that could come next, with the smallest on top.
fn Constraints.split(self, branch: Branch, edit branches: List<Branch>) {
  require branch.chosen.size < @spans.size
  proved require has_first_on_top(branches + [branch]) and branch.meets_here(@marks)
  claim has_first_on_top(branches)
  claim every each in branches { (old branches).has(each) or each.chosen.size <= @spans.size }
  claim every wheels: List<Teeth> {
    branches.count(each => each.leads_to(wheels, self))
      == (old branches).count(each => each.leads_to(wheels, self))
        + Int(branch.leads_to(wheels, self))
  }

  claim work_in(branches, @spans)
    < work_in(old branches, @spans) + tree_size(@spans, branch.chosen.size)

  at = branch.chosen.size
  span = @worth_trying(at, branch.rest) else return
  var wheel: Int = span.high
  while wheel >= span.low {
    invariant every smaller: Teeth {
      if smaller <= wheel {
        every each in branches { comes_before(branch.chosen + [smaller], each.chosen) }
      }
    }

    invariant work_in(branches, @spans)
      <= work_in(old branches, @spans) + (span.high - wheel) * tree_size(@spans, at + 1)
    invariant every wheels: List<Teeth> {
      branches.count(each => each.leads_to(wheels, self))
        == (old branches).count(each => each.leads_to(wheels, self))
          + Int(branch.leads_to(wheels, self) and wheels[at] > wheel)
    }

    if exact_quotient(branch.rest, wheel) is some(rest) {
      branches.push(Branch { chosen: branch.chosen + [wheel], rest })
    }

    wheel -= 1
  }
}

// Returns the wheels at position `at` that leave the later wheels a product within their extremes.
fn Constraints.worth_trying(self, at: Size, rest: Integer) -> Span? {
  require at < @spans.size
  claim if result is some(span) { @spans[at].has(span.low) and @spans[at].has(span.high) }
  claim every wheels: List<Teeth> {
    if fits_from(wheels, @spans, at)
        and meets_from(wheels, @marks, at)
        and product_from(wheels, at) == rest.value() {
      result is some(span) and span.has(wheels[at])
    }
  }

  large_enough = try @spans[at].reaching(rest, @most[at + 1])
  large_enough.not_passing(rest, @least[at + 1])
}

// Returns none if there's a remainder.
fn exact_quotient(product: Integer, wheel: Teeth) -> Integer? {
  claim if result is some(quotient) {
    quotient.value() * wheel == product.value()
  } else {
    product.value() % wheel != 0
  }

  // This is the search's inner loop, so use machine words where they're enough.
  if product.to_int() is some(small) {
    return if small % wheel == 0 { Integer.from_int(small / wheel) } else { none }
  }

  fraction.whole_quotient(product, Integer.from_int(wheel))
}

spec fn Branch.leads_to(self, wheels: [Teeth], constraints: Constraints) -> Bool {
  @chosen.is_prefix_of(wheels)
    and fits_from(wheels, constraints.spans, @chosen.size)
    and meets_from(wheels, constraints.marks, @chosen.size)
    and product_from(wheels, @chosen.size) == @rest.value()
}

spec fn has_first_on_top(branches: [Branch]) -> Bool {
  every upper, branch in branches {
    every lower in 0..upper { comes_before(branch.chosen, branches[lower].chosen) }
  }
}

spec fn work_in(branches: [Branch], spans: [Span]) -> Int {
  claim result >= 0

  branches.sum(branch => tree_size(spans, branch.chosen.size))
}

// A limit on the branches that grow from one with `depth` wheels, counting itself.
spec fn tree_size(spans: [Span], depth: Int) -> Int {
  decreases spans.size - depth
  claim result >= 1

  if 0 <= depth < spans.size { 1 + spans[depth].high * tree_size(spans, depth + 1) } else { 1 }
}
