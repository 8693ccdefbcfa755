import ./helpers { limits, number, span }

fn request_for(pairs: [Limits]) -> Request {
  Request { beats_per_hour: number("18000"), escape_teeth: 15, pairs: copy pairs }
}

test "a cell that's too wide pushes the others along" {
  request = request_for(List.filled(2, limits(span(1, 1), [], "0.0000000002", "0", "0")))
  expect row(request, [], Train { wheels: [12_345_678, 80], pinions: [123_456_789, 10] })
    == "12345678 123456789 0.0135802467 80      10       0.000000009"
}

test "of several pairs that nothing fits, the first is pointed out" {
  fits = limits(span(60, 90), [10, 7, 8], "0.2", "0", "99")
  too_near = limits(span(60, 90), [10, 7, 8], "0.2", "1", "2")
  too_far = limits(span(60, 90), [10, 7, 8], "0.2", "98", "99")
  expect why_no_train(request_for([fits, too_near, too_far]))
    == "no wheel and pinion of pair 2 have a center distance of 1-2 (theirs run from 6.7 to 10)"
}
