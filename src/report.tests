import ./helpers { limits, request_for, span }

test "a cell that's too wide pushes the others along" {
  pairs = List.filled(2, limits(span(1, 1), [], "0.0000000002", "0", "0"))
  request = request_for("18000", 15, pairs)
  expect row(request, [], Train { wheels: [12_345_678, 80], pinions: [123_456_789, 10] })
    == "12345678 123456789 0.0135802467 80      10       0.000000009"
}

test "of several pairs that nothing fits, the first is pointed out" {
  fits = limits(span(60, 90), [10, 7, 8], "0.2", "0", "99")
  too_near = limits(span(60, 90), [10, 7, 8], "0.2", "1", "2")
  too_far = limits(span(60, 90), [10, 7, 8], "0.2", "98", "99")
  expect why_no_train(request_for("18000", 15, [fits, too_near, too_far]))
    == "no wheel and pinion of pair 2 have a center distance of 1-2 (theirs run from 6.7 to 10)"
}

fn why_not_keeping(kept_wheel: Teeth?, kept_pinion: Teeth?) -> Text {
  free = limits(span(60, 90), [10, 7, 8], "0.2", "7.5", "9")
  why_no_train(request_for("18000", 15, [free, Limits { ..free, kept_wheel, kept_pinion }]))
}

test "kept parts that fit are mentioned" {
  (wheel, pinion) = each((some(80), none), (none, some(8)), (some(80), some(8)))
  expect why_not_keeping(wheel, pinion)
    == "no train within these limits gives 18000 beats per hour with the parts that --keep names"
}

test "the limit that a kept part breaks is pointed out" {
  expect why_not_keeping(91, 8)
    == "nothing fits pair 2, since --keep wheel2 is outside --wheels 60-90"
  expect why_not_keeping(80, 9)
    == "nothing fits pair 2, since --keep pinion2 isn't among --pinions 10,7,8"
  expect why_not_keeping(60, none)
    == "no wheel and pinion of pair 2 have a center distance of 7.5-9"
      + " (with --keep, theirs run from 6.7 to 7)"
}
