// Rules out trains in bulk, by looking ahead through a stage.
//
// A function whose name starts with `could` returns false only if no train can work. True promises
// nothing, and is always safe, since the search still has to find the wheels.
import ./factoring { Factorings }
import ./memory { Memory }
import ./menu { Menu, follows, is_selection }
import ./pair { Choice }
import ./reach { could_reach }
import ./stage { Stage }
import ./supply
import ./train { Train, wheel_product }

// The search goes through the first stage just once. It comes back to a later one for each set of
// pinions before it, so each of those has a memory of what worked.
pub data Lookahead { first: Stage, later: List<Memory> } where first.start == 0

pub spec fn Lookahead.stages(self) -> [Stage] { [@first] + @later.map(memory => memory.stage) }

pub fn Lookahead.new(stages: [Stage]) -> Lookahead {
  proved require stages.size >= 1 and stages[0].start == 0
  claim result.stages() == stages

  Lookahead { first: stages[0], later: stages[1..].map(stage => Memory(stage)) }
}

// Tests each stage before the search starts. The quickest tests come first.
pub fn could_all_work(stages: [Stage]) -> Bool {
  claim every train: Train {
    if every stage in stages { stage.accepts(train, []) } { result }
  }

  for stage in stages {
    if not could_reach(stage.ratio, stage.menu, []) { return false }
    if not supply.has_factors_for(stage.ratio, stage.menu) { return false }
  }

  // Looking through a stage saves searching the others in vain. With no others, it would only do
  // the search's own work twice.
  if stages.size == 1 { return true }
  stages.sorted_by(stage => stage.menu.size).all(stage => works_with(stage, []))
}

// Tests the stage that the last of these choices is in. The earlier ones were tested on the way.
pub fn Lookahead.could_start_with(edit self, chosen: [Choice]) -> Bool {
  claim every train: Train {
    if every stage in (old self).stages() { stage.accepts(train, chosen) } { result }
  }

  claim @stages() == (old self).stages()

  last_pair = chosen.size - 1
  edit memory = @memory_for(last_pair) else return @could_start_first_stage(chosen)
  could_start_later_stage(edit memory, chosen[memory.stage.start..])
}

// Returns the choices to try for the pair after these: those that worked the first time, if that's
// remembered, and otherwise all of them.
pub fn Lookahead.choices_after(self, menu: Menu, chosen: [Choice]) -> [Choice] {
  proved require chosen.size < menu.size and every stage in @stages() { stage.is_cut_from(menu) }
  claim is_selection(result, menu[chosen.size])
  claim every train: Train {
    if follows(train, chosen, menu) and every stage in @stages() { stage.accepts(train, chosen) } {
      any choice in result {
        choice.offers(train.wheels[chosen.size], train.pinions[chosen.size])
      }
    }
  }

  next_pair = chosen.size
  memory = @memory_for(next_pair) else return menu[next_pair]
  memory.working_after(chosen[memory.stage.start..]) else menu[next_pair]
}

// Returns none unless the pair at this position is in a later stage.
fn Lookahead.memory_for(self, at: Int) -> edit Memory? {
  @later.first_where(memory => memory.stage.has_pair(at))
}

// What the search is about to do itself, just once, isn't worth doing ahead. So this makes only the
// quick test, unless the stage has all its pinions and the search would go on to another.
fn Lookahead.could_start_first_stage(self, chosen: [Choice]) -> Bool {
  claim every train: Train {
    if @first.accepts(train, chosen) { result }
  }

  if chosen.size < @first.menu.size { return could_reach(@first.ratio, @first.menu, chosen) }
  @later.is_empty() or works_with(@first, chosen[..@first.menu.size])
}

// `chosen` has the choices for just this stage's first few pairs.
fn could_start_later_stage(edit memory: Memory, chosen: [Choice]) -> Bool {
  proved require 1 <= chosen.size <= memory.stage.menu.size
  claim memory.stage == old memory.stage
  claim every part: Train {
    if memory.stage.is_met_by(part, chosen) { result }
  }

  before = chosen[..chosen.size - 1]

  // Once a pair's choices have all been tried, `choices_after` offers only those that work. There's
  // nothing left to rule out, so this lets the choice through without looking.
  if memory.working_after(before) is not none { return true }

  works = works_with(memory.stage, chosen)
  memory.remember(before, chosen[before.size], works)
  works
}

// Looks for one way to finish the stage, after these choices for its first few pairs.
fn works_with(stage: Stage, chosen: [Choice]) -> Bool {
  proved require chosen.size <= stage.menu.size
  decreases stage.menu.size - chosen.size
  claim every part: Train {
    if stage.is_met_by(part, chosen) { result }
  }

  if chosen.size < stage.menu.size {
    if not could_reach(stage.ratio, stage.menu, chosen) { return false }
    for choice in stage.menu[chosen.size] {
      if works_with(stage, chosen + [choice]) { return true }
    }

    return false
  }

  total = wheel_product(stage.ratio, chosen.map(choice => choice.pinion)) else return false
  var wheels = Factorings(total, chosen.map(choice => choice.wheels), [])
  wheels.next() is not none
}
