import ./helpers { limits, number, span }
import ./pair { Limits }

fn trains(beats: Str, escape_teeth: Teeth, pairs: [Limits]) -> List<Train> {
  Search(Request { beats_per_hour: number(beats), escape_teeth, pairs: copy pairs }).list()
}

test "finds the classic train for 18,000 beats" {
  pairs = [
    limits(span(70, 90), [10], "0.2", "8.5", "9"),
    limits(span(70, 90), [10], "0.16", "6.8", "6.8"),
    limits(span(60, 90), [8, 7], "0.12", "4", "6"),
  ]
  expect trains("18000", 15, pairs) == [
    Train { wheels: [80, 75, 70], pinions: [10, 10, 7] },
    Train { wheels: [80, 75, 80], pinions: [10, 10, 8] },
  ]
}

test "a rate that misses by a hair has no train" {
  pairs = [limits(span(60, 60), [7], "1", "0", "99")]
  expect trains("1800/7", 15, pairs) == [Train { wheels: [60], pinions: [7] }]
  expect trains("257.142857142857142857142857142857", 15, pairs) == []
}

test "products may be too large for a machine word" {
  pairs = List.filled(30, limits(span(100, 100), [10], "1", "0", "99"))
  expect trains("3{"0".repeat(31)}", 15, pairs).size == 1
}

// There are 5^40 sets of pinions here, so this ends only if the search rules them out in bulk.
test "a rate at or past the extremes is settled at once" {
  pairs = List.filled(40, limits(span(60, 100), [6, 7, 8, 10, 12], "1", "0", "99"))
  slowest = Integer.from_int(5).pow(40).mul_int(30)
  expect trains("{slowest}", 15, pairs)
    == [Train { wheels: List.filled(40, 60), pinions: List.filled(40, 12) }]
  expect trains("{slowest.sub_int(1)}", 15, pairs) == []
  expect trains("1{"0".repeat(60)}", 15, pairs) == []
  expect trains("{slowest.mul_int(1000)}", 15, pairs + [limits(span(60, 60), [6], "1", "0", "1")])
    == []
}

// The model below works from SPEC.md's words, on small numbers, and calls none of the program's
// code. Modules and distances are in tenths.
type Few = Int where 1 <= it <= 6
type Slack = Int where 0 <= it <= 4

// Limits are drawn around a sample wheel and pinion, since a random rate would rarely have a train.
data Drawn {
  wheel: Few,
  pinion: Few,
  other_pinions: [Few; 2],
  module: Few,
  wheel_slack: (Slack, Slack),
  distance_slack: (Slack, Slack),
}

fn Drawn.fewest(self) -> Teeth { max(1, @wheel * 2 - @wheel_slack.0) }
fn Drawn.most(self) -> Teeth { @wheel * 2 + @wheel_slack.1 }
fn Drawn.pinions(self) -> List<Teeth> { [@other_pinions[0], @pinion, @other_pinions[1]] }
fn Drawn.sample_distance(self) -> Int { @module * (@wheel * 2 + @pinion) / 2 }
fn Drawn.nearest(self) -> Int { max(0, @sample_distance() - 2 * @distance_slack.0) }
fn Drawn.farthest(self) -> Int { @sample_distance() + 2 * @distance_slack.1 }

fn tenths(n: Int) -> Text { "{n / 10}.{n % 10}" }

fn Drawn.limits(self) -> Limits {
  wheels = span(@fewest(), @most())
  limits(wheels, @pinions(), tenths(@module), tenths(@nearest()), tenths(@farthest()))
}

fn every_train_that_fits(pairs: [Drawn]) -> List<Train> {
  last = pairs.last() else return [Train { wheels: [], pinions: [] }]
  var found = List<Train>()
  for start in every_train_that_fits(pairs[..pairs.size - 1]) {
    for pinion in 1..=6 {
      for wheel in last.fewest()..=last.most() {
        fits = 2 * last.nearest() <= last.module * (wheel + pinion) <= 2 * last.farthest()
        if fits and last.pinions().has(pinion) {
          found.push(Train { wheels: start.wheels + [wheel], pinions: start.pinions + [pinion] })
        }
      }
    }
  }

  found
}

fn times(counts: [Teeth]) -> Int {
  var total = 1
  for count in counts { total *= count }
  total
}

type PairCount = Int where 1 <= it <= 3

test "agrees with trying every train" (drawn: [Drawn; 3], count: PairCount, escape_teeth: Few) {
  pairs = drawn[..count]
  above = 2 * escape_teeth * times(pairs.map(pair => pair.wheel * 2))
  below = times(pairs.map(pair => pair.pinion))
  expected = every_train_that_fits(pairs)
    .filter(train => 2 * escape_teeth * times(train.wheels) * below == above * times(train.pinions))
    .sorted_by(train => train.pinions + train.wheels)
  expect trains("{above}/{below}", escape_teeth, pairs.map(pair => pair.limits())) == expected
}
