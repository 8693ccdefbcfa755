import ./helpers { limits, span }

fn choice(pinion: Teeth, low: Teeth, high: Teeth) -> Choice {
  Choice { pinion, wheels: span(low, high) }
}

test "both ends of the distance range are allowed" {
  // In floating point, 0.1 * 66 / 2 is a little over 3.3.
  expect limits(span(1, 200), [6], "0.1", "3", "3.3").choices() == [choice(6, 54, 60)]
  expect limits(span(1, 200), [6], "0.1", "3.3", "3.3").choices() == [choice(6, 60, 60)]
}

test "a distance that misses by a hair is rejected" {
  hair_over = "3.0000000000000000000000000000001"
  hair_under = "3.2999999999999999999999999999999"
  expect limits(span(1, 200), [6], "0.1", hair_over, hair_under).choices() == [choice(6, 55, 59)]
}

test "pinions are sorted, used once, and dropped if no wheel fits them" {
  expect limits(span(60, 70), [10, 30, 6, 10], "0.2", "7", "7.9").choices()
    == [choice(6, 64, 70), choice(10, 60, 69)]
  expect limits(span(60, 70), [10], "0.2", "7.01", "7.09").choices() == []
}

test "counts and distances may be too large for a machine word" {
  most = Int.max_value()
  huge = "1{"0".repeat(40)}"
  expect limits(span(1, most), [most], "1", "0", huge).choices() == [choice(most, 1, most)]
  expect limits(span(1, most), [most], "1", "{most}", huge).choices() == [choice(most, most, most)]
  expect limits(span(1, most), [6], "1", huge, huge).choices() == []
}

fn choices_keeping(kept_wheel: Teeth?, kept_pinion: Teeth?) -> List<Choice> {
  Limits {
    ..limits(span(60, 70), [10, 6, 10], "0.2", "7", "7.9"),
    kept_wheel,
    kept_pinion,
  }.choices()
}

test "a kept part is the only one offered, and still has to fit the distance" {
  expect choices_keeping(65, none) == [choice(6, 65, 65), choice(10, 65, 65)]
  expect choices_keeping(60, none) == [choice(10, 60, 60)]
  expect choices_keeping(none, 10) == [choice(10, 60, 69)]
  expect choices_keeping(70, 6) == [choice(6, 70, 70)]
  expect choices_keeping(70, 10) == []
}

test "a kept part outside the limits isn't offered, even though it fits the distance" {
  expect choices_keeping(each(59, 71), none) == []
  expect choices_keeping(none, 8) == []
}

test "the center distance is the module times half the combined teeth" {
  expect limits(span(1, 1), [], "0.15", "0", "0").center_distance(75, 10).text() == "6.375"
  expect limits(span(1, 1), [], "1/3", "0", "0").center_distance(64, 7).text() == "71/6"
}
