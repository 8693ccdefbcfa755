// Finds every train that meets a request, one at a time.
//
// It chooses the pinions first. They fix the product of the wheels, which has to be a whole number,
// and the wheels are then found by factoring that. It gives up on the first few pinions as soon as
// their stage can't work with them, and doesn't start at all if some stage can't work. Those
// shortcuts are in lookahead.stet.
import big { Integer }
import ./factoring { Factorings, Mark, meets_from }
import ./fraction { Fraction }
import ./lookahead { Lookahead, could_all_work }
import ./menu { Menu, follows, is_selection }
import ./pair { Choice, has_rising_pinions }
import ./speed { Speed }
import ./stage { Stage }
import ./teeth { Teeth, comes_before, fits_from, product_from }
import ./train { Request, Train, is_ratio, wheel_product }

// `plans` is a stack of what's still to be tried, and `batch` is the plan that's being factored.
pub type Search { problem: Problem, lookahead: Lookahead, plans: List<Plan>, batch: Batch? = none }
  claim every plan in @plans { plan.chosen.size <= @problem.menu.size }
  claim every each in @lookahead.stages() { each.belongs_to(@problem.request, @problem.menu) }
  claim has_first_on_top(@plans)
  claim if @batch is some(batch) { is_before_all(batch.pinions, @plans) }

// A request, with the gear ratio and the menu that are worked out from it.
type Problem { request: Request, ratio: Fraction, menu: Menu }
  claim every train: Train {
    @request.is_rate_of(train) == is_ratio(train.wheels, train.pinions, @ratio)
  }
  claim @menu.size == @request.pairs.size
  claim every choices in @menu { has_rising_pinions(choices) }
  claim every i, limits in @request.pairs {
    every wheel: Teeth, pinion: Teeth {
      @menu[i].count(choice => choice.offers(wheel, pinion)) == Int(limits.allows(wheel, pinion))
    }
  }

// A choice for each of the first few pairs.
type Plan { chosen: List<Choice> }

// The trains that have one set of pinions.
type Batch { pinions: List<Teeth>, wheels: Factorings }

// How many more times `next` will return this train.
pub spec fn Search.pending(self, train: Train) -> Int {
  @plans.count(plan => plan.leads_to(train, @problem.request)) + pending_in(@batch, train)
}

// Limits on the plans that are still to be looked at, and on the work that's left in the batch.
pub spec fn Search.work_left(self) -> (Int, Int) {
  claim result.0 >= 0 and result.1 >= 0

  (@problem.work_in(@plans), if @batch is some(batch) { batch.wheels.work_left() } else { 0 })
}

pub fn Search.new(request: Request) -> Search {
  claim every train: Train { result.pending(train) == Int(request.is_met_by(train)) }

  menu = request.pairs.map(limits => limits.choices())
  problem = Problem { request, ratio: request.gear_ratio(), menu }
  stages = stage.stages_of(request, problem.menu)
  proof problem.stages_accept(stages, Plan { chosen: [] })
  plans: List<Plan> = if could_all_work(stages) { [Plan { chosen: [] }] } else { [] }
  Search { problem, lookahead: Lookahead(stages), plans }
}

pub Search is Iterator {
  fn next(edit self) -> Train? {
    claim every train: Train {
      (old self).pending(train) == @pending(train) + Int(result == train)
    }

    claim if result is none {
      every train: Train { @pending(train) == 0 }
    }

    claim every later: Train {
      if result is some(found) and @pending(later) > 0 { found.precedes(later) }
    }

    claim terminates
    claim if result is not none { @work_left() < (old self).work_left() }

    loop {
      decreases @work_left().0
      invariant @work_left() <= (old self).work_left()
      invariant every train: Train { @pending(train) == (old self).pending(train) }

      if edit @batch is some(batch) {
        proof @problem.plans_come_later(batch.pinions, @plans)
        if batch.wheels.next() is some(wheels) { return Train { wheels, pinions: batch.pinions } }
      }

      plan = try @plans.pop()
      proof @problem.stages_accept(@lookahead.stages(), plan)
      if not @lookahead.could_start_with(plan.chosen) { continue }
      if plan.chosen.size < @problem.menu.size {
        @problem.split(plan, @lookahead.choices_after(@problem.menu, plan.chosen), edit @plans)
      } else {
        @batch = @problem.batch_for(plan)
      }
    }
  }
}

// Pushes a plan for each of these choices for the next pair, with the smallest pinion on top.
fn Problem.split(self, plan: Plan, choices: [Choice], edit plans: List<Plan>) {
  require plan.chosen.size < @menu.size
  proved require is_selection(choices, @menu[plan.chosen.size])
  proved require every train: Train {
    if plan.leads_to(train, @request) {
      any choice in choices {
        choice.offers(train.wheels[plan.chosen.size], train.pinions[plan.chosen.size])
      }
    }
  }

  proved require has_first_on_top(plans) and is_before_all(plan.pinions(), plans)
  claim has_first_on_top(plans)
  claim every earlier: List<Teeth> {
    if comes_before(earlier, plan.pinions()) and is_before_all(earlier, old plans) {
      is_before_all(earlier, plans)
    }
  }

  claim every each in plans { (old plans).has(each) or each.chosen.size <= @menu.size }
  claim every train: Train {
    plans.count(each => each.leads_to(train, @request))
      == (old plans).count(each => each.leads_to(train, @request))
        + Int(plan.leads_to(train, @request))
  }

  claim @work_in(plans) < @work_in(old plans) + @tree_size(plan.chosen.size)

  spec at = plan.chosen.size
  for index, choice in reverse choices {
    invariant has_first_on_top(plans)
    invariant every smaller in choices[..index] {
      is_before_all(plan.pinions() + [smaller.pinion], plans)
    }

    invariant every earlier: List<Teeth> {
      if comes_before(earlier, plan.pinions()) and is_before_all(earlier, old plans) {
        is_before_all(earlier, plans)
      }
    }

    invariant @work_in(plans) == @work_in(old plans) + (choices.size - index) * @tree_size(at + 1)
    invariant every train: Train {
      plans.count(each => each.leads_to(train, @request))
        == (old plans).count(each => each.leads_to(train, @request))
          + if plan.leads_to(train, @request) {
            choices[index..].count(each => each.offers(train.wheels[at], train.pinions[at]))
          } else {
            0
          }
    }

    plans.push(Plan { chosen: plan.chosen + [choice] })
  }
}

// Returns none if a product of wheels wouldn't be a whole number.
fn Problem.batch_for(self, plan: Plan) -> Batch? {
  require plan.chosen.size == @menu.size
  claim if result is some(batch) { batch.pinions == plan.pinions() }
  claim every train: Train {
    pending_in(result, train) == Int(plan.leads_to(train, @request))
  }

  pinions = plan.chosen.map(choice => choice.pinion)
  total = try wheel_product(@ratio, pinions)
  marks = try marks_for(@request.speeds, pinions, total)
  Batch { pinions, wheels: Factorings(total, plan.chosen.map(choice => choice.wheels), marks) }
}

// Returns what the wheels past each fixed speed have to multiply to, or none if one of those
// products wouldn't be a whole number.
fn marks_for(speeds: [Speed], pinions: [Teeth], total: Integer) -> List<Mark>? {
  proved require total.value() >= 0 and every speed in speeds { speed.pair <= pinions.size }
  claim if result is some(marks) {
    every mark in marks { mark.at <= pinions.size and mark.rest.value() >= 1 }
  }

  claim every train: Train {
    if train.pinions == pinions
        and train.wheels.size == pinions.size
        and product_from(train.wheels, 0) == total.value() {
      train.has_speeds(speeds) == (result is some(marks) and meets_from(train.wheels, marks, 0))
    }
  }

  var marks = List<Mark>()
  for speed in speeds { marks.push(try mark_for(speed, pinions, total)) }

  marks
}

fn mark_for(speed: Speed, pinions: [Teeth], total: Integer) -> Mark? {
  proved require total.value() >= 0 and speed.pair <= pinions.size
  claim if result is some(mark) { mark.at == speed.pair and mark.rest.value() >= 1 }
  claim every train: Train {
    if train.pinions == pinions
        and train.wheels.size == pinions.size
        and product_from(train.wheels, 0) == total.value() {
      train.has_ratio(0, speed.pair, speed.turns_per_hour)
        == (result is some(mark) and product_from(train.wheels, speed.pair) == mark.rest.value())
    }
  } by {
    teeth.product_splits(train.wheels, 0, speed.pair)
  }

  first_wheels = try wheel_product(speed.turns_per_hour, pinions[..speed.pair])
  rest = try fraction.whole_quotient(total, first_wheels)
  if rest.is_zero() { none } else { Mark { at: speed.pair, rest } }
}

proof fn Problem.stages_accept(self, stages: [Stage], plan: Plan) {
  require every each in stages { each.belongs_to(@request, @menu) }
  claim every train: Train {
    if plan.leads_to(train, @request) {
      every each in stages { each.accepts(train, plan.chosen) }
    }
  } by {
    prove follows(train, plan.chosen, @menu)
    prove every each in stages { each.accepts(train, plan.chosen) } by {
      stage.accepts_its_trains(each, @request, @menu, train, plan.chosen)
    }
  }
}

proof fn Problem.plans_come_later(self, pinions: [Teeth], plans: [Plan]) {
  require is_before_all(pinions, plans), every plan in plans { plan.chosen.size <= @menu.size }
  claim every later: Train {
    if plans.count(plan => plan.leads_to(later, @request)) > 0 {
      comes_before(pinions, later.pinions)
    }
  } by {
    if plans.first_where(plan => plan.leads_to(later, @request)) is some(first) {
      prove first.pinions() == later.pinions[..first.chosen.size]
    }
  }
}

spec fn Plan.leads_to(self, train: Train, request: Request) -> Bool {
  request.is_timed_by(train) and every i, limits in request.pairs {
    if i < @chosen.size {
      @chosen[i].offers(train.wheels[i], train.pinions[i])
    } else {
      limits.allows(train.wheels[i], train.pinions[i])
    }
  }
}

spec fn pending_in(batch: Batch?, train: Train) -> Int {
  if batch is some(open) and open.pinions == train.pinions {
    open.wheels.pending(train.wheels)
  } else {
    0
  }
}

spec fn Plan.pinions(self) -> [Teeth] { @chosen.map(choice => choice.pinion) }

spec fn is_before_all(pinions: [Teeth], plans: [Plan]) -> Bool {
  every plan in plans { comes_before(pinions, plan.pinions()) }
}

spec fn has_first_on_top(plans: [Plan]) -> Bool {
  every upper, plan in plans {
    every lower in 0..upper { comes_before(plan.pinions(), plans[lower].pinions()) }
  }
}

spec fn Problem.work_in(self, plans: [Plan]) -> Int {
  claim result >= 0

  plans.sum(plan => @tree_size(plan.chosen.size))
}

// A limit on the plans that grow from one with `depth` choices, counting itself.
spec fn Problem.tree_size(self, depth: Int) -> Int {
  decreases @menu.size - depth
  claim result >= 1

  if 0 <= depth < @menu.size { 1 + @menu[depth].size * @tree_size(depth + 1) } else { 1 }
}
