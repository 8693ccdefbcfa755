// Cuts a train into stages.
//
// The fixed speeds cut a train into stages. Each is a run of pairs with a known speed at both ends,
// so it has a gear ratio of its own, and whether it works doesn't depend on the other stages. With
// no fixed speed, the whole train is one stage.
import ./fraction { Fraction }
import ./menu { Menu, follows }
import ./pair { Choice }
import ./train { Request, Train, is_ratio }

// `start` is the position of the stage's first pair, and `menu` has just the stage's own pairs.
pub data Stage { start: Size, ratio: Fraction, menu: Menu }

// Whether the train's pair at this position is one of the stage's.
pub fn Stage.has_pair(self, at: Int) -> Bool { @start <= at < @start + @menu.size }

// Whether the stage has these pairs' choices, and every train with the right speeds has its ratio.
pub spec fn Stage.belongs_to(self, request: Request, menu: Menu) -> Bool {
  @is_cut_from(menu) and every train: Train {
    if request.is_timed_by(train) { train.has_ratio(@start, @start + @menu.size, @ratio) }
  }
}

pub spec fn Stage.is_cut_from(self, menu: Menu) -> Bool {
  @start + @menu.size <= menu.size and @menu == menu[@start..@start + @menu.size]
}

// Returns the stages in order. If the last pair's speed is fixed, the last stage has no pairs, and
// works only if that speed agrees with the beat rate.
pub fn stages_of(request: Request, menu: Menu) -> List<Stage> {
  proved require menu.size == request.pairs.size
  claim every stage in result { stage.belongs_to(request, menu) }
  claim result.size >= 1 and result[0].start == 0

  var stages = List<Stage>(), start: Size = 0
  var entering = fraction.whole(1)
  speeds = request.speeds.sorted_by(each => each.pair)
  for at, speed in speeds {
    // The speeds are sorted, so no stage runs backward.
    invariant every later in speeds[at..] { start <= later.pair }

    stages.push(stage_between(request, menu, start, entering, speed.pair, speed.turns_per_hour))
    start = speed.pair
    entering = speed.turns_per_hour
  }

  stages.push(stage_between(request, menu, start, entering, menu.size, request.gear_ratio()))
  stages
}

// Whether the first `count` pairs have this ratio in every train with the right speeds.
spec fn has_speed(request: Request, count: Int, speed: Fraction) -> Bool {
  every train: Train {
    if request.is_timed_by(train) { train.has_ratio(0, count, speed) }
  }
}

fn stage_between(
  request: Request,
  menu: Menu,
  start: Size,
  entering: Fraction,
  end: Size,
  leaving: Fraction,
) -> Stage {
  proved require start <= end <= menu.size and not entering.is_zero()
  proved require has_speed(request, start, entering) and has_speed(request, end, leaving)
  claim result.belongs_to(request, menu)

  ratio = leaving.over(entering)
  prove every each: Train {
    if request.is_timed_by(each) { each.has_ratio(start, end, ratio) }
  } by {
    train.ratio_between(each, start, end, entering, leaving, ratio)
  }

  Stage { start, ratio, menu: copy menu[start..end] }
}

// Whether the train's own part meets this stage, after these choices for the train's first few
// pairs.
pub spec fn Stage.accepts(self, train: Train, chosen: [Choice]) -> Bool {
  end = @start + @menu.size
  end <= min(train.wheels.size, train.pinions.size)
    and @is_met_by(
      Train { wheels: train.wheels[@start..end], pinions: train.pinions[@start..end] },
      chosen[min(@start, chosen.size)..],
    )
}

pub proof fn accepts_its_trains(
  stage: Stage,
  request: Request,
  menu: Menu,
  train: Train,
  chosen: [Choice],
) {
  require stage.belongs_to(request, menu), request.is_timed_by(train), follows(train, chosen, menu)
  claim stage.accepts(train, chosen)
}

// Whether these are the wheels and pinions of just this stage, work, and start with these choices.
pub spec fn Stage.is_met_by(self, part: Train, chosen: [Choice]) -> Bool {
  is_ratio(part.wheels, part.pinions, @ratio) and follows(part, chosen, @menu)
}
