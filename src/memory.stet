// Remembers which of a stage's choices lead to a train, in a limited amount of memory.
import ./menu { follows, is_selection }
import ./pair { Choice }
import ./stage { Stage }
import ./train { Train }

// Memory is measured in choices, and is limited so that it doesn't grow with the trains. Only
// choices that work take any, so a stage that needs more has many trains of its own.
const most_used = 600_000
const used_per_entry = 10  // for its key and its lists

pub type Memory {
  pub readonly stage: Stage,
  tried: Map<List<Choice>, Tried> = Map(),  // by the choices for the stage's pairs before
  used: Int = 0,                            // how much `tried` takes
  depth: Size,                              // how many of the pairs `tried` has room for
}
  claim every before, tried in @tried { tried.is_sound(before, @stage) }

// A pair's first `count` choices have been tried, and `working` has those that lead to a train.
type Tried { count: Size = 0, working: List<Choice> = [] }

spec fn Tried.is_sound(self, before: [Choice], stage: Stage) -> Bool {
  at = before.size
  at < stage.menu.size
    and @count <= stage.menu[at].size
    and is_selection(@working, stage.menu[at][..@count])
    and every part: Train {
      if stage.is_met_by(part, before) {
        every choice in stage.menu[at][..@count] {
          if choice.offers(part.wheels[at], part.pinions[at]) { @working.has(choice) }
        }
      }
    }
}

pub fn Memory.new(stage: Stage) -> Memory {
  claim result.stage == stage

  Memory { stage, depth: stage.menu.size }
}

// Returns the choices that work for the pair after these, or none until they've all been tried.
pub fn Memory.working_after(self, before: [Choice]) -> [Choice]? {
  tried = try @tried.get(before)
  if tried.count == @stage.menu[before.size].size { tried.working[..] } else { none }
}

// Notes whether the stage works with this choice after those before it, if there's room.
pub fn Memory.remember(edit self, before: [Choice], choice: Choice, works: Bool) {
  proved require before.size < @stage.menu.size
  proved require works or every part: Train { not @stage.is_met_by(part, before + [choice]) }
  claim @stage == old @stage

  if before.size >= @depth { return }
  edit tried = @tried.get_or_insert(before, Tried {})

  // Failed choices are only counted, so `count` has to mean the first ones on the menu. The search
  // tries them in that order. Counting any other would pass off an untried choice as failed, and
  // lose its trains, while leaving it out can only cost time.
  if @stage.menu[before.size].get(tried.count) != choice { return }

  if tried.count == 0 { use_more(edit @used, used_per_entry) }
  tried.count += 1
  if works {
    tried.working.push(choice)
    use_more(edit @used, 1)
  }

  if @used > most_used { @forget_last_pair() }
}

// The later a pair is, the more memory its choices take, and the less work it is to try them again.
fn Memory.forget_last_pair(edit self) {
  proved require @depth > 0
  claim @stage == old @stage

  @depth -= 1
  @tried.retain((before, _) => before.size < @depth)
  @used = 0
  for _, tried in @tried { use_more(edit @used, used_per_entry + tried.working.size) }
}

fn use_more(edit used: Int, more: Int) {
  used = used.checked_add(more) else panic("the memory that's in use fits in an Int")
}
