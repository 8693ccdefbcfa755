// Finds options that are each well formed, but don't go together.
import ./kept { Part }
import ./options { Options }

pub type Mistake =
  | miscounted(option: Literal, times: Int, pairs: Int)
  | no_such_pair(pair: Int, pairs: Int)
  | pair_named_twice(pair: Int)
  | no_such_part(part: Part, pairs: Int)
  | part_named_twice(part: Part)
  | by_without_best

pub Mistake is Shown {
  fn text(self) -> LogLine {
    match self {
      :miscounted(option, 0, _) => "{option} is needed"
      :miscounted(option, times, pairs) => "{option} was given {times} times, but --pairs is {pairs}: give it once, or once for each pair"
      :no_such_pair(pair, pairs) => "--turns names pair {pair}, but --pairs is {pairs}"
      :pair_named_twice(pair) => "--turns names pair {pair} twice"
      :no_such_part(part, pairs) => "--keep names {part.name()}, but --pairs is {pairs}"
      :part_named_twice(part) => "--keep names {part.name()} twice"
      :by_without_best => "--by needs --best"
    }
  }
}

pub spec fn go_together(options: Options) -> Bool {
  have_all_limits(options)
    and name_pairs_once(options)
    and name_parts_once(options)
    and (options.measures is none or options.best is not none)
}

// Whether each speed is for a pair that exists, and that has no other speed.
spec fn name_pairs_once(options: Options) -> Bool {
  every at, speed in options.turns {
    speed.pair <= options.pairs.value
      and every earlier in options.turns[..at] { earlier.pair != speed.pair }
  }
}

// Whether each kept part exists, and is named just once.
spec fn name_parts_once(options: Options) -> Bool {
  every at, kept in options.keep {
    kept.part.pair <= options.pairs.value
      and every earlier in options.keep[..at] { earlier.part != kept.part }
  }
}

// Whether each limit was given once, or once for each pair.
spec fn have_all_limits(options: Options) -> Bool {
  [options.wheels.size, options.pinions.size, options.module.size, options.distance.size].all(
    times => times == 1 or times == options.pairs.value
  )
}

// Fails with the first mistake that it finds.
pub fn check(options: Options) {
  claim succeeds == go_together(options)

  check_turns(options)
  check_keep(options)
  check_limit("--wheels", options.wheels.size, options.pairs.value)
  check_limit("--pinions", options.pinions.size, options.pairs.value)
  check_limit("--module", options.module.size, options.pairs.value)
  check_limit("--distance", options.distance.size, options.pairs.value)
  if options.measures is not none and options.best is none { fail Mistake.by_without_best }
}

fn check_turns(options: Options) {
  claim succeeds == name_pairs_once(options)

  for at, speed in options.turns {
    if speed.pair > options.pairs.value {
      fail Mistake.no_such_pair(speed.pair, options.pairs.value)
    }

    if options.turns[..at].any(earlier => earlier.pair == speed.pair) {
      fail Mistake.pair_named_twice(speed.pair)
    }
  }
}

fn check_keep(options: Options) {
  claim succeeds == name_parts_once(options)

  for at, kept in options.keep {
    if kept.part.pair > options.pairs.value {
      fail Mistake.no_such_part(kept.part, options.pairs.value)
    }

    if options.keep[..at].any(earlier => earlier.part == kept.part) {
      fail Mistake.part_named_twice(kept.part)
    }
  }
}

fn check_limit(option: Literal, times: Int, pairs: Int) {
  if times != 1 and times != pairs { fail Mistake.miscounted(option, times, pairs) }
}
