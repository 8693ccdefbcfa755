import ./helpers { limits, request_for, span }
import ./teeth { Teeth }

// Returns the pinion, the spread and the size.
fn measures(modules: [Str], wheels: [Teeth], pinions: [Teeth]) -> List<Text> {
  pairs = modules.map(module => limits(span(1, 1), [], module, "0", "0"))
  request = request_for("18000", 15, pairs)
  train = Train { wheels: copy wheels, pinions: copy pinions }
  Measure.all.map(measure => measure.of(request, train).text())
}

test "a train is measured exactly" {
  expect measures(["0.15", "0.15", "0.15"], [60, 70, 70], [7, 10, 7]) == ["7", "10/7", "16.8"]
  expect measures(["0.2", "1/3", "0.125"], [80, 75, 70], [10, 10, 7]) == ["7", "4/3", "1343/48"]
}

test "a single pair has a spread of 1" { expect measures(["0.2"], [4], [8]) == ["8", "1", "1.2"] }

test "ratios that differ by a hair are told apart, however large the counts" {
  most = Int.max_value()
  square = Integer.from_int(most - 1).pow(2)
  expect measures(["1", "1"], [most, most - 1], [most - 1, most - 2])
    == ["{most - 2}", "{square}/{square.sub_int(1)}", "{i128(most) * 2 - 2}"]
}

test "spreads that differ by a hair have different keys, and equal ones have the same" {
  most = Int.max_value()
  pairs = List.filled(2, limits(span(1, 1), [], "1", "0", "0"))
  request = request_for("18000", 15, pairs)
  trains = [
    Train { wheels: [most, most - 1], pinions: [most - 1, most - 2] },
    Train { wheels: [most - 1, most - 2], pinions: [most - 2, most - 3] },
    Train { wheels: [60, 70], pinions: [7, 7] },
    Train { wheels: [70, 90], pinions: [10, 15] },
  ]
  keys = trains.map(train => Measure.spread.key(request, train))
  expect keys[0].compare(keys[1]) < 0 and keys[2] == keys[3]
}
