// Tests of the search's answers. shortcuts.tests has the tests that it ends quickly.
import ./helpers { limits, limits_of, span, trains }
import ./model { Drawn, Few, FewPairs, Fixing }

test "finds the classic train for 18,000 beats" {
  pairs = [
    limits(span(70, 90), [10], "0.2", "8.5", "9"),
    limits(span(70, 90), [10], "0.16", "6.8", "6.8"),
    limits(span(60, 90), [8, 7], "0.12", "4", "6"),
  ]
  expect trains("18000", 15, pairs) == [
    Train { wheels: [80, 75, 70], pinions: [10, 10, 7] },
    Train { wheels: [80, 75, 80], pinions: [10, 10, 8] },
  ]
}

test "a rate that misses by a hair has no train" {
  pairs = [limits(span(60, 60), [7], "1", "0", "99")]
  expect trains("1800/7", 15, pairs) == [Train { wheels: [60], pinions: [7] }]
  expect trains("257.142857142857142857142857142857", 15, pairs) == []
}

test "a speed that misses by a hair has no train" {
  pairs = List.filled(2, limits(span(60, 60), [7], "1", "0", "99"))
  expect trains("108000/49", 15, pairs, "1:60/7 2:3600/49").size == 1
  expect trains("108000/49", 15, pairs, "1:8.571428571428571428571428571428") == []
}

test "products may be too large for a machine word" {
  pairs = List.filled(30, limits(span(100, 100), [10], "1", "0", "99"))
  expect trains("3{"0".repeat(31)}", 15, pairs).size == 1
}

test "a prime that just one wheel has is found, however wide the range" {
  most = each(103, 10_060, 10_061, Int.max_value())
  pairs = [limits(span(60, most), [6], "1", "0", "{most}")]
  expect trains("515", 15, pairs) == [Train { wheels: [103], pinions: [6] }]
}

test "agrees with trying every train" (drawn: [Drawn; 3], count: FewPairs, escape_teeth: Few) {
  pairs = drawn[..count]
  (above, below) = model.sample_rate(pairs, escape_teeth)
  expect trains("{above}/{below}", escape_teeth, pairs.map(pair => limits_of(pair)))
    == model.trains_with_rate(above, below, escape_teeth, pairs)
}

test "with fixed speeds, agrees with trying every train" (drawn: [Drawn; 3], count: FewPairs) {
  pairs = drawn[..count]
  (above, below) = model.sample_rate(pairs, 1)
  with_rate = model.trains_with_rate(above, below, 1, pairs)
  for first in Fixing.all {
    for second in Fixing.all {
      for third in Fixing.all {
        speeds = model.fixed_speeds(pairs, [first, second, third])
        turns = speeds.map(speed => "{speed.pair}:{speed.above}/{speed.below}").join(" ")
        expect trains("{above}/{below}", 1, pairs.map(pair => limits_of(pair)), turns)
          == with_rate.filter(train => model.turns_at(train, speeds))
      }
    }
  }
}
