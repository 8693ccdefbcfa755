import big { Integer }
import ./helpers { span }

fn factorings(product: Int, spans: [Span]) -> List<List<Teeth>> {
  Factorings(Integer.from_int(product), spans).list()
}

test "each order of the same wheels is an answer of its own" {
  expect factorings(3840, [span(40, 80), span(40, 80)]) == [[48, 80], [60, 64], [64, 60], [80, 48]]
}

test "a product that's out of reach, or has too large a prime, has no answers" {
  expect factorings(each(0, 1599, 6401, 83 * 40), [span(40, 80), span(40, 80)]) == []
}

test "a product may be too large for a machine word" {
  most = Int.max_value()
  top = span(most - 2, most)
  product = Integer.from_int(most).mul_int(most).mul_int(most - 2)
  expect Factorings(product, [top, top, top]).list()
    == [[most - 2, most, most], [most, most - 2, most], [most, most, most - 2]]
}

test "every small product gives what trying all the wheels gives" {
  product = each(1..=300)
  var expected = List<List<Teeth>>()
  for a in 1..=6 {
    for b in 3..=8 {
      for c in 2..=6 {
        if a * b * c == product { expected.push([a, b, c]) }
      }
    }
  }

  expect factorings(product, [span(1, 6), span(3, 8), span(2, 6)]) == expected
}
