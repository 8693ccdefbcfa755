// Rules out trains in bulk, a stage at a time.
//
// The fixed speeds cut a train into stages. Each is a run of pairs with a known speed at both ends,
// so it has a gear ratio of its own, and whether it works doesn't depend on the other stages. With
// no fixed speed, the whole train is one stage.
import ./factoring { Factorings }
import ./fraction { Fraction }
import ./menu { Menu, follows, is_selection }
import ./pair { Choice }
import ./reach { could_reach }
import ./supply
import ./train { Request, Train, is_ratio, wheel_product }

// A stage's memory is measured in choices, and is limited so that it doesn't grow with the trains.
// Only choices that work take any, so a stage that needs more has many trains of its own.
const most_memory = 600_000
const memory_per_entry = 10  // for its key and its lists

// `start` is the position of the stage's first pair, and `menu` has just the stage's own pairs.
pub type Stage {
  start: Size,
  ratio: Fraction,
  menu: Menu,
  tried: Map<List<Choice>, Tried> = Map(),  // by the choices for the pairs before
  memory: Int = 0,                          // how much `tried` takes
  depth: Size,                              // how many of the pairs `tried` has room for
}
  claim every before, tried in @tried { tried.is_sound(before, @ratio, @menu) }

// A pair's first `count` choices have been tried, and `working` has those that lead to a train.
type Tried { count: Size = 0, working: List<Choice> = [] }

spec fn Tried.is_sound(self, before: [Choice], ratio: Fraction, menu: Menu) -> Bool {
  at = before.size
  at < menu.size
    and @count <= menu[at].size
    and is_selection(@working, menu[at][..@count])
    and every part: Train {
      if is_ratio(part.wheels, part.pinions, ratio) and follows(part, before, menu) {
        every choice in menu[at][..@count] {
          if choice.offers(part.wheels[at], part.pinions[at]) { @working.has(choice) }
        }
      }
    }
}

// Whether the stage has these pairs' choices, and every train with the right speeds has its ratio.
pub spec fn Stage.belongs_to(self, request: Request, menu: Menu) -> Bool {
  @is_cut_from(menu) and every train: Train {
    if request.is_timed_by(train) { train.has_ratio(@start, @start + @menu.size, @ratio) }
  }
}

pub spec fn Stage.is_cut_from(self, menu: Menu) -> Bool {
  @start + @menu.size <= menu.size and @menu == menu[@start..@start + @menu.size]
}

// Returns the stages in order. If the last pair's speed is fixed, the last stage has no pairs, and
// works only if that speed agrees with the beat rate.
pub fn stages_of(request: Request, menu: Menu) -> List<Stage> {
  proved require menu.size == request.pairs.size
  claim every stage in result { stage.belongs_to(request, menu) }

  var stages = List<Stage>(), start: Size = 0
  var entering = fraction.whole(1)
  speeds = request.speeds.sorted_by(each => each.pair)
  for at, speed in speeds {
    // The speeds are sorted, so no stage runs backward.
    invariant every later in speeds[at..] { start <= later.pair }

    stages.push(stage_between(request, menu, start, entering, speed.pair, speed.turns_per_hour))
    start = speed.pair
    entering = speed.turns_per_hour
  }

  stages.push(stage_between(request, menu, start, entering, menu.size, request.gear_ratio()))
  stages
}

// Whether the first `count` pairs have this ratio in every train with the right speeds.
spec fn has_speed(request: Request, count: Int, speed: Fraction) -> Bool {
  every train: Train {
    if request.is_timed_by(train) { train.has_ratio(0, count, speed) }
  }
}

fn stage_between(
  request: Request,
  menu: Menu,
  start: Size,
  entering: Fraction,
  end: Size,
  leaving: Fraction,
) -> Stage {
  proved require start <= end <= menu.size and not entering.is_zero()
  proved require has_speed(request, start, entering) and has_speed(request, end, leaving)
  claim result.belongs_to(request, menu)

  ratio = leaving.over(entering)
  prove every each: Train {
    if request.is_timed_by(each) { each.has_ratio(start, end, ratio) }
  } by {
    train.ratio_between(each, start, end, entering, leaving, ratio)
  }

  Stage { start, ratio, menu: copy menu[start..end], depth: end - start }
}

// Returns false if some stage can't work. The quickest tests come first.
pub fn could_all_work(stages: [Stage]) -> Bool {
  claim every train: Train {
    if every stage in stages { stage.accepts(train, []) } { result }
  }

  for stage in stages {
    if not could_reach(stage.ratio, stage.menu, []) { return false }
    if not supply.has_factors_for(stage.ratio, stage.menu) { return false }
  }

  stages.size == 1 or stages.sorted_by(stage => stage.menu.size).all(stage => stage.works_with([]))
}

// Returns false if the stage that the last of these choices is in can't work with them.
pub fn could_start_with(edit stages: [Stage], chosen: [Choice]) -> Bool {
  claim every train: Train {
    if every stage in old stages { stage.accepts(train, chosen) } { result }
  }

  claim stages.size == (old stages).size
    and every at, stage in stages { stage.is_same_as((old stages)[at]) }

  is_alone = stages.size == 1
  edit stage = stages.first_where(each => each.start <= chosen.size <= each.start + each.menu.size)
    else return true
  own = chosen[stage.start..]
  if stage.start > 0 { return stage.recall(own) }

  // The search goes through the first stage just once, so looking ahead in it would save nothing.
  if own.size < stage.menu.size {
    could_reach(stage.ratio, stage.menu, own)
  } else {
    is_alone or stage.works_with(own)
  }
}

// Returns the choices to try for the pair after these. The search comes back to a later stage for
// each set of pinions before it, and is then given only the choices that worked the first time.
pub fn choices_after(stages: [Stage], menu: Menu, chosen: [Choice]) -> [Choice] {
  proved require chosen.size < menu.size and every stage in stages { stage.is_cut_from(menu) }
  claim is_selection(result, menu[chosen.size])
  claim every train: Train {
    if follows(train, chosen, menu) and every stage in stages { stage.accepts(train, chosen) } {
      any choice in result {
        choice.offers(train.wheels[chosen.size], train.pinions[chosen.size])
      }
    }
  }

  at = chosen.size
  if stages.first_where(each => each.start <= at < each.start + each.menu.size) is some(stage)
      and stage.working_after(chosen[stage.start..]) is some(working) {
    return working
  }

  menu[at]
}

// Returns none until all of the next pair's choices have been tried.
fn Stage.working_after(self, before: [Choice]) -> [Choice]? {
  tried = try @tried.get(before)
  if tried.count == @menu[before.size].size { tried.working[..] } else { none }
}

// Like `works_with`, but it remembers the answer.
fn Stage.recall(edit self, chosen: [Choice]) -> Bool {
  proved require chosen.size <= @menu.size
  claim @is_same_as(old self)
  claim every part: Train {
    if @is_met_by(part, chosen) { result }
  }

  last = chosen.last() else return true
  before = chosen[..chosen.size - 1]

  // If the choices that work are known, `choices_after` offered no other.
  if @working_after(before) is not none { return true }
  works = @works_with(chosen)
  if before.size < @depth { @remember(before, last, works) }
  works
}

fn Stage.remember(edit self, before: [Choice], choice: Choice, works: Bool) {
  proved require before.size < min(@depth, @menu.size)
  proved require works or every part: Train { not @is_met_by(part, before + [choice]) }
  claim @is_same_as(old self)

  edit tried = @tried.get_or_insert(before, Tried {})
  if @menu[before.size].get(tried.count) != choice { return }
  if tried.count == 0 { add_memory(edit @memory, memory_per_entry) }
  tried.count += 1
  if works {
    tried.working.push(choice)
    add_memory(edit @memory, 1)
  }

  if @memory > most_memory { @forget_last_pair() }
}

// The later a pair is, the more memory its choices take, and the less work it is to try them again.
fn Stage.forget_last_pair(edit self) {
  proved require @depth > 0
  claim @is_same_as(old self)

  @depth -= 1
  @tried.retain((before, _) => before.size < @depth)
  @memory = 0
  for _, tried in @tried {
    add_memory(edit @memory, memory_per_entry + tried.working.size)
  }
}

fn add_memory(edit memory: Int, more: Int) {
  memory = memory.checked_add(more) else panic("the memory that's in use fits in an Int")
}

// Whether the train's own part meets this stage, after these choices for the train's first few
// pairs.
pub spec fn Stage.accepts(self, train: Train, chosen: [Choice]) -> Bool {
  end = @start + @menu.size
  end <= min(train.wheels.size, train.pinions.size)
    and @is_met_by(
      Train { wheels: train.wheels[@start..end], pinions: train.pinions[@start..end] },
      chosen[min(@start, chosen.size)..],
    )
}

pub proof fn accepts_its_trains(
  stage: Stage,
  request: Request,
  menu: Menu,
  train: Train,
  chosen: [Choice],
) {
  require stage.belongs_to(request, menu), request.is_timed_by(train), follows(train, chosen, menu)
  claim stage.accepts(train, chosen)
}

// Whether the two differ only in what they remember.
pub spec fn Stage.is_same_as(self, other: Stage) -> Bool {
  @start == other.start and @ratio == other.ratio and @menu == other.menu
}

// Whether these are the wheels and pinions of just this stage, work, and start with these choices.
spec fn Stage.is_met_by(self, part: Train, chosen: [Choice]) -> Bool {
  is_ratio(part.wheels, part.pinions, @ratio) and follows(part, chosen, @menu)
}

// Looks for one way to finish the stage, after these choices for its first few pairs.
fn Stage.works_with(self, chosen: [Choice]) -> Bool {
  proved require chosen.size <= @menu.size
  decreases @menu.size - chosen.size
  claim every part: Train {
    if @is_met_by(part, chosen) { result }
  }

  if chosen.size < @menu.size {
    if not could_reach(@ratio, @menu, chosen) { return false }
    for choice in @menu[chosen.size] {
      if @works_with(chosen + [choice]) { return true }
    }

    return false
  }

  total = wheel_product(@ratio, chosen.map(choice => choice.pinion)) else return false
  var wheels = Factorings(total, chosen.map(choice => choice.wheels), [])
  wheels.next() is not none
}
