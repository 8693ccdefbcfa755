import big { Integer }
import ./helpers { span }

fn factorings(product: Int, spans: [Span], marks: [Mark] = []) -> List<List<Teeth>> {
  Factorings(Integer.from_int(product), spans, marks).list()
}

fn mark(at: Size, rest: Int) -> Mark { Mark { at, rest: Integer.from_int(rest) } }

test "each order of the same wheels is an answer of its own" {
  expect factorings(3840, [span(40, 80), span(40, 80)]) == [[48, 80], [60, 64], [64, 60], [80, 48]]
}

test "a product that's out of reach, or has too large a prime, has no answers" {
  expect factorings(each(0, 1599, 6401, 83 * 40), [span(40, 80), span(40, 80)]) == []
}

test "a product may be too large for a machine word" {
  most = Int.max_value()
  top = span(most - 2, most)
  product = Integer.from_int(most).mul_int(most).mul_int(most - 2)
  expect Factorings(product, [top, top, top], []).list()
    == [[most - 2, most, most], [most, most - 2, most], [most, most, most - 2]]
}

test "every small product gives what trying all the wheels gives" {
  product = each(1..=300)
  var expected = List<List<Teeth>>()
  for a in 1..=6 {
    for b in 3..=8 {
      for c in 2..=6 {
        if a * b * c == product { expected.push([a, b, c]) }
      }
    }
  }

  expect factorings(product, [span(1, 6), span(3, 8), span(2, 6)]) == expected
}

test "a mark fixes the product of the wheels from its position on" {
  spans = List.filled(3, span(1, 6))
  expect factorings(24, spans, [mark(2, 4)]) == [[1, 6, 4], [2, 3, 4], [3, 2, 4], [6, 1, 4]]
  expect factorings(24, spans, [mark(2, 4), mark(1, 12), mark(3, 1)]) == [[2, 3, 4]]
  expect factorings(24, spans, [each(mark(3, 2), mark(2, 8), mark(1, 5), mark(0, 12))]) == []
}

test "a mark keeps just the answers that meet it" {
  product = each(24, 60, 72, 144)
  at = each(0..=4)
  rest = each(1..=36)
  spans = [span(1, 6), span(3, 8), span(2, 6), span(1, 4)]
  expect factorings(product, spans, [mark(at, rest)])
    == factorings(product, spans).filter(wheels => teeth.product(wheels[at..]).to_int() == rest)
}
