// The fewest and the most teeth that each gear on a menu can have. The quick tests start from
// these.
import ./menu { Menu, follows }
import ./pair { Choice }
import ./teeth { Span, Teeth, fits_from }
import ./train { Train }

pub data PairBounds { wheels: Span, pinions: Span }
pub data TrainBounds { wheels: List<Span>, pinions: List<Span> }

// Returns each pair's bounds once the first few pairs are chosen, or none if a pair has no choices.
pub fn train_bounds(menu: Menu, chosen: [Choice]) -> TrainBounds? {
  claim every train: Train {
    if follows(train, chosen, menu) {
      result is some(bounds)
        and fits_from(train.wheels, bounds.wheels, 0)
        and fits_from(train.pinions, bounds.pinions, 0)
    }
  }

  var wheels = List<Span>(), pinions = List<Span>()
  for at, choices in menu {
    invariant wheels.size == at and pinions.size == at
    invariant every train: Train {
      if follows(train, chosen, menu) {
        every i in 0..at {
          wheels[i].has(train.wheels[i]) and pinions[i].has(train.pinions[i])
        }
      }
    }

    bounds = try pair_bounds(if at < chosen.size { chosen[at..=at] } else { choices[..] })
    wheels.push(bounds.wheels)
    pinions.push(bounds.pinions)
  }

  TrainBounds { wheels, pinions }
}

// Returns the narrowest bounds around one pair's choices, or none if it has no choices.
pub fn pair_bounds(choices: [Choice]) -> PairBounds? {
  claim every choice in choices { result is some(bounds) and bounds.covers(choice) }

  first = try choices.first()
  var wheels = first.wheels, pinions = only(first.pinion)
  for choice in choices {
    wheels = around(wheels, choice.wheels)
    pinions = around(pinions, only(choice.pinion))
  }

  PairBounds { wheels, pinions }
}

pub spec fn PairBounds.covers(self, choice: Choice) -> Bool {
  @pinions.has(choice.pinion) and @wheels.has(choice.wheels.low) and @wheels.has(choice.wheels.high)
}

fn only(count: Teeth) -> Span { Span { low: count, high: count } }

fn around(a: Span, b: Span) -> Span { Span { low: min(a.low, b.low), high: max(a.high, b.high) } }
