import ./helpers { limits, limits_of, request_for, span }
import ./model { Drawn, FewPairs }

test "trains that tie keep the order of the full list, which decides who makes the cut" {
  pairs = List.filled(2, limits(span(60, 80), [8], "1", "0", "99"))
  request = request_for("1800", 15, pairs)
  shortlist = Shortlist(request, Ranking { count: 1, measures: Measure.all.map(each => each) })
  expect shortlist.best == [Train { wheels: [60, 64], pinions: [8, 8] }] and shortlist.total == 2
}

test "sizes that differ by a hair don't tie" {
  hair_over = "1.{"0".repeat(40)}1"
  pairs = [
    limits(span(60, 80), [8], "1", "0", "99"),
    limits(span(60, 80), [8], hair_over, "0", "99"),
  ]
  request = request_for("1800", 15, pairs)
  expect Shortlist(request, Ranking { count: 1, measures: [:size] }).best[0].wheels == [64, 60]
}

test "agrees with sorting every train" (drawn: [Drawn; 3], pair_count: FewPairs) {
  pairs = drawn[..pair_count]
  (above, below) = model.sample_rate(pairs, 1)
  trains = model.trains_with_rate(above, below, 1, pairs)
  request = request_for("{above}/{below}", 1, pairs.map(pair => limits_of(pair)))
  for list in model.measure_lists {
    names = list.split(',').list()
    measures = names.map(name => Measure.from_name(name) else panic("not a measure: {name}"))
    expected = model.ranked(trains, names, pairs)
    for count in [1, 2, 5, Int.max_value()] {
      shortlist = Shortlist(request, Ranking { count, measures })
      expect shortlist.best == expected[..min(count, expected.size)]
      expect shortlist.total == trains.size
    }
  }
}
