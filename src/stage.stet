// Rules out trains in bulk, a stage at a time.
//
// The fixed speeds cut a train into stages. Each is a run of pairs with a known speed at both ends,
// so it has a gear ratio of its own, and whether it works doesn't depend on the other stages. With
// no fixed speed, the whole train is one stage.
import ./factoring { Factorings }
import ./fraction { Fraction }
import ./pair { Choice }
import ./reach
import ./supply
import ./teeth { Span }
import ./train { Request, Train, is_ratio, wheel_product }

// This keeps memory from growing with the trains. A stage that needs more has many trains of its
// own.
const most_verdicts = 50_000

// `start` is the position of the stage's first pair, and `menu` has the choices for each of its
// pairs.
pub type Stage {
  start: Size,
  ratio: Fraction,
  menu: List<List<Choice>>,
  verdicts: Map<List<Choice>, Bool> = Map(),  // what `works_with` has answered
}
  claim every chosen, works in @verdicts {
    works or every part: Train {
      not (is_ratio(part.wheels, part.pinions, @ratio) and follows(part, chosen, @menu))
    }
  }

// Whether the stage has these pairs' choices, and every train with the right speeds has its ratio.
pub spec fn Stage.belongs_to(self, request: Request, menu: [List<Choice>]) -> Bool {
  @start + @menu.size <= menu.size
    and @menu == menu[@start..@start + @menu.size]
    and every train: Train {
      if request.is_timed_by(train) { train.has_ratio(@start, @start + @menu.size, @ratio) }
    }
}

// Whether each of the train's first few pairs is the one chosen, and each other is on the menu.
pub spec fn follows(train: Train, chosen: [Choice], menu: [List<Choice>]) -> Bool {
  train.wheels.size == menu.size and train.pinions.size == menu.size and every i, choices in menu {
    if i < chosen.size {
      chosen[i].offers(train.wheels[i], train.pinions[i])
    } else {
      any choice in choices { choice.offers(train.wheels[i], train.pinions[i]) }
    }
  }
}

// Returns the stages in order. If the last pair's speed is fixed, the last stage has no pairs, and
// works only if that speed agrees with the beat rate.
pub fn stages_of(request: Request, menu: [List<Choice>]) -> List<Stage> {
  proved require menu.size == request.pairs.size
  claim every stage in result { stage.belongs_to(request, menu) }

  var stages = List<Stage>(), start: Size = 0
  var entering = fraction.whole(1)
  speeds = request.speeds.sorted_by(each => each.pair)
  for at, speed in speeds {
    // The speeds are sorted, so no stage runs backward.
    invariant every later in speeds[at..] { start <= later.pair }

    stages.push(stage_between(request, menu, start, entering, speed.pair, speed.turns_per_hour))
    start = speed.pair
    entering = speed.turns_per_hour
  }

  stages.push(stage_between(request, menu, start, entering, menu.size, request.gear_ratio()))
  stages
}

// Whether the first `count` pairs have this ratio in every train with the right speeds.
spec fn has_speed(request: Request, count: Int, speed: Fraction) -> Bool {
  every train: Train {
    if request.is_timed_by(train) { train.has_ratio(0, count, speed) }
  }
}

fn stage_between(
  request: Request,
  menu: [List<Choice>],
  start: Size,
  entering: Fraction,
  end: Size,
  leaving: Fraction,
) -> Stage {
  proved require start <= end <= menu.size and not entering.is_zero()
  proved require has_speed(request, start, entering) and has_speed(request, end, leaving)
  claim result.belongs_to(request, menu)

  ratio = leaving.over(entering)
  prove every each: Train {
    if request.is_timed_by(each) { each.has_ratio(start, end, ratio) }
  } by {
    train.ratio_between(each, start, end, entering, leaving, ratio)
  }

  Stage { start, ratio, menu: copy menu[start..end] }
}

// Returns false if some stage can't work. The quickest tests come first.
pub fn could_all_work(stages: [Stage]) -> Bool {
  claim every train: Train {
    if every stage in stages { stage.accepts(train, []) } { result }
  }

  for stage in stages {
    if not stage.could_reach_ratio([]) { return false }
    if not supply.has_factors_for(stage.ratio, stage.menu) { return false }
  }

  stages.size == 1 or stages.sorted_by(stage => stage.menu.size).all(stage => stage.works_with([]))
}

// Returns false if the stage that the last of these choices is in can't work with them.
pub fn could_start_with(edit stages: [Stage], chosen: [Choice]) -> Bool {
  claim every train: Train {
    if every stage in old stages { stage.accepts(train, chosen) } { result }
  }

  claim stages.size == (old stages).size
    and every at, stage in stages { stage.is_same_as((old stages)[at]) }

  is_alone = stages.size == 1
  edit stage = stages.first_where(each => each.start <= chosen.size <= each.start + each.menu.size)
    else return true
  own = chosen[stage.start..]
  if stage.start > 0 { return stage.recall(copy own) }

  // The search goes through the first stage just once, so looking ahead in it would save nothing.
  if own.size < stage.menu.size {
    stage.could_reach_ratio(own)
  } else {
    is_alone or stage.works_with(own)
  }
}

// The search comes back to a later stage for each set of pinions before it, with the same
// questions.
fn Stage.recall(edit self, take chosen: List<Choice>) -> Bool {
  proved require chosen.size <= @menu.size
  claim every part: Train {
    if @is_met_by(part, old chosen) { result }
  }

  if @verdicts.get(chosen) is some(known) { return known }
  works = @works_with(chosen)
  if @verdicts.size < most_verdicts { @verdicts[chosen] = works }
  works
}

// Whether the train's own part meets this stage, after these choices for the train's first few
// pairs.
pub spec fn Stage.accepts(self, train: Train, chosen: [Choice]) -> Bool {
  end = @start + @menu.size
  end <= min(train.wheels.size, train.pinions.size)
    and @is_met_by(
      Train { wheels: train.wheels[@start..end], pinions: train.pinions[@start..end] },
      chosen[min(@start, chosen.size)..],
    )
}

pub proof fn accepts_its_trains(
  stage: Stage,
  request: Request,
  menu: [List<Choice>],
  train: Train,
  chosen: [Choice],
) {
  require stage.belongs_to(request, menu), request.is_timed_by(train), follows(train, chosen, menu)
  claim stage.accepts(train, chosen)
}

// Whether the two differ only in their verdicts.
pub spec fn Stage.is_same_as(self, other: Stage) -> Bool {
  @start == other.start and @ratio == other.ratio and @menu == other.menu
}

// Whether these are the wheels and pinions of just this stage, work, and start with these choices.
spec fn Stage.is_met_by(self, part: Train, chosen: [Choice]) -> Bool {
  is_ratio(part.wheels, part.pinions, @ratio) and follows(part, chosen, @menu)
}

// Looks for one way to finish the stage, after these choices for its first few pairs.
fn Stage.works_with(self, chosen: [Choice]) -> Bool {
  proved require chosen.size <= @menu.size
  decreases @menu.size - chosen.size
  claim every part: Train {
    if @is_met_by(part, chosen) { result }
  }

  if chosen.size < @menu.size {
    if not @could_reach_ratio(chosen) { return false }
    for choice in @menu[chosen.size] {
      if @works_with(chosen + [choice]) { return true }
    }

    return false
  }

  total = wheel_product(@ratio, chosen.map(choice => choice.pinion)) else return false
  var wheels = Factorings(total, chosen.map(choice => choice.wheels), [])
  wheels.next() is not none
}

fn Stage.could_reach_ratio(self, chosen: [Choice]) -> Bool {
  claim every part: Train {
    if @is_met_by(part, chosen) { result }
  }

  var wheels = List<Span>(), pinions = List<Span>()
  for at, choices in @menu {
    invariant wheels.size == at and pinions.size == at
    invariant every part: Train {
      if @is_met_by(part, chosen) {
        every i in 0..at {
          wheels[i].has(part.wheels[i]) and pinions[i].has(part.pinions[i])
        }
      }
    }

    open = if at < chosen.size { chosen[at..=at] } else { choices[..] }
    bounds = reach.bounds_of(open) else return false
    wheels.push(bounds.wheels)
    pinions.push(bounds.pinions)
  }

  reach.is_between_extremes(@ratio, wheels, pinions)
}
