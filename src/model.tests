// A model that works from SPEC.md's words, on small numbers, and calls none of the program's code.
// Modules and distances are in tenths.
import ./teeth { Teeth }
import ./train { Train }

pub type Few = Int where 1 <= it <= 6
pub type FewPairs = Int where 1 <= it <= 3
pub type Slack = Int where 0 <= it <= 4

// Limits are drawn around a sample wheel and pinion, since a random rate would rarely have a train.
pub data Drawn {
  wheel: Few,
  pinion: Few,
  other_pinions: [Few; 2],
  module: Few,
  wheel_slack: (Slack, Slack),
  distance_slack: (Slack, Slack),
}

pub fn Drawn.fewest(self) -> Teeth { max(1, @wheel * 2 - @wheel_slack.0) }
pub fn Drawn.most(self) -> Teeth { @wheel * 2 + @wheel_slack.1 }
pub fn Drawn.pinions(self) -> List<Teeth> { [@other_pinions[0], @pinion, @other_pinions[1]] }
fn Drawn.sample_distance(self) -> Int { @module * (@wheel * 2 + @pinion) / 2 }
pub fn Drawn.nearest(self) -> Int { max(0, @sample_distance() - 2 * @distance_slack.0) }
pub fn Drawn.farthest(self) -> Int { @sample_distance() + 2 * @distance_slack.1 }

pub fn tenths(n: Int) -> Text { "{n / 10}.{n % 10}" }

fn every_train_that_fits(pairs: [Drawn]) -> List<Train> {
  last = pairs.last() else return [Train { wheels: [], pinions: [] }]
  var found = List<Train>()
  for start in every_train_that_fits(pairs[..pairs.size - 1]) {
    for pinion in 1..=6 {
      for wheel in last.fewest()..=last.most() {
        fits = 2 * last.nearest() <= last.module * (wheel + pinion) <= 2 * last.farthest()
        if fits and last.pinions().has(pinion) {
          found.push(Train { wheels: start.wheels + [wheel], pinions: start.pinions + [pinion] })
        }
      }
    }
  }

  found
}

fn times(counts: [Teeth]) -> Int {
  var total = 1
  for count in counts { total *= count }
  total
}

// Returns the beats per hour of the sample wheels and pinions, as a numerator and a denominator.
pub fn sample_rate(pairs: [Drawn], escape_teeth: Few) -> (Int, Int) {
  above = 2 * escape_teeth * times(pairs.map(pair => pair.wheel * 2))
  (above, times(pairs.map(pair => pair.pinion)))
}

pub fn trains_with_rate(above: Int, below: Int, escape_teeth: Few, pairs: [Drawn]) -> List<Train> {
  every_train_that_fits(pairs)
    .filter(train => 2 * escape_teeth * times(train.wheels) * below == above * times(train.pinions))
    .sorted_by(train => train.pinions + train.wheels)
}

// A pair's pinion has to turn above / below times an hour. The first pair is number 1.
pub data Fixed { pair: Int, above: Int, below: Int }

// Whether a pair's speed is left free, fixed at the sample's, or fixed at twice that.
pub type Fixing = free | as_sample | doubled

// Returns the speeds from the last pair to the first, since they may be given in any order.
pub fn fixed_speeds(pairs: [Drawn], fixings: [Fixing]) -> List<Fixed> {
  var speeds = List<Fixed>()
  for pair in reverse 1..pairs.size + 1 {
    if fixings[pair - 1] is :free { continue }
    factor = if fixings[pair - 1] is :doubled { 2 } else { 1 }
    above = factor * times(pairs[..pair].map(each => each.wheel * 2))
    speeds.push(Fixed { pair, above, below: times(pairs[..pair].map(each => each.pinion)) })
  }

  speeds
}

pub fn turns_at(train: Train, speeds: [Fixed]) -> Bool {
  speeds.all(speed => {
    times(train.wheels[..speed.pair]) * speed.below
      == speed.above * times(train.pinions[..speed.pair])
  })
}

// Whether a part is searched for, kept as the sample's, or kept with a tooth more, which may put it
// outside its limits.
pub type Keeping = lost | as_sample | one_more

// Returns each kept part's name and teeth, from the last pair to the first. `keepings` has a
// wheel's and then a pinion's for each pair.
pub fn kept_parts(pairs: [Drawn], keepings: [(Keeping, Keeping)]) -> List<(Text, Int)> {
  var parts = List<(Text, Int)>()
  for at, pair in reverse pairs {
    (wheel, pinion) = keepings[at]
    if wheel is not :lost {
      parts.push(("wheel{at + 1}", pair.wheel * 2 + Int(wheel is :one_more)))
    }

    if pinion is not :lost {
      parts.push(("pinion{at + 1}", pair.pinion + Int(pinion is :one_more)))
    }
  }

  parts
}

pub fn has_parts(train: Train, parts: [(Text, Int)]) -> Bool {
  var own = List<(Text, Int)>()
  for at, wheel in train.wheels { own.push(("wheel{at + 1}", wheel)) }
  for at, pinion in train.pinions { own.push(("pinion{at + 1}", pinion)) }
  parts.all(part => own.has(part))
}

// Returns a measure as a numerator and a denominator.
pub fn measure_of(name: Str, pairs: [Drawn], train: Train) -> (Int, Int) {
  // Every pinion divides 60, so these ratios are whole numbers of sixtieths.
  ratios = List.filled_by(pairs.size, at => 60 * train.wheels[at] / train.pinions[at]).sorted()
  twentieths =
    List.filled_by(pairs.size, at => pairs[at].module * (train.wheels[at] + train.pinions[at]))
  match name {
    "pinion" => (train.pinions.sorted()[0], 1)
    "spread" => (ratios[ratios.size - 1], ratios[0])
    "size" => (twentieths.sum(), 20)
    else => panic("not a measure: {name}")
  }
}

// Sorts by the last measure first. Each sort is stable, so it leaves its ties as they were.
pub fn ranked(trains: [Train], names: [Str], pairs: [Drawn]) -> List<Train> {
  var sorted = copy trains
  for name in reverse names {
    sorted.sort_with((a, b) => {
      (x, y) = (measure_of(name, pairs, a), measure_of(name, pairs, b))
      if name == "pinion" { x.0 * y.1 > y.0 * x.1 } else { x.0 * y.1 < y.0 * x.1 }
    })
  }

  sorted
}

pub const measure_lists: List<Text> = [
  "pinion", "spread", "size",
  "pinion,spread", "pinion,size", "spread,pinion", "spread,size", "size,pinion", "size,spread",
  "pinion,spread,size", "pinion,size,spread", "spread,pinion,size", "spread,size,pinion",
  "size,pinion,spread", "size,spread,pinion",
]
