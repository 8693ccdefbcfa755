import big { Integer }

fn reprinted(text: Str) -> Text? { Fraction.read(text).map(number => number.text()) }

fn is_same(a: Fraction, b: Fraction) -> Bool { a.is_at_most(b) and b.is_at_most(a) }

test "a number is printed in its shortest exact form" {
  expect reprinted("18000") == "18000"
  expect reprinted("0") == "0"
  expect reprinted("007.500") == "7.5"
  expect reprinted(".15") == "0.15"
  expect reprinted("6.") == "6"
  expect reprinted("1/1024") == "0.0009765625"
  expect reprinted("25.4/120") == "127/600"
  expect reprinted("3/0.03") == "100"
}

test "anything else is refused" {
  text = each("", ".", "-1", "+1", "1e3", "1,5", "1.2.3", " 1", "1/", "/2", "1/0", "1/0.0", "1/2/3")
  expect Fraction.read(text) is none
}

test "no digit is lost, however many there are" {
  text = "{"9".repeat(50)}.{"0".repeat(6000)}1"
  expect reprinted(text) == text
}

test "a decimal is read exactly" (millionths: u32) {
  number = Fraction.read("{millionths / 1_000_000}.{Int(millionths % 1_000_000).zero_pad(6)}")
    else panic("refused")
  expect number.numerator.mul_int(1_000_000) == number.denominator.mul_int(millionths)
}

test "what's printed reads back as the same number" (numerator: u64, denominator: u16) {
  number = Fraction(Integer.from_i128(numerator), Integer.from_int(Int(denominator) + 1))
  expect Fraction.read(number.text()) is some(back) and is_same(back, number)
}

test "every small fraction is printed in its shortest form" {
  above = each(0..=40)
  below = each(1..=64)
  text = Fraction(Integer.from_int(above), Integer.from_int(below)).text()
  common = above.gcd(below)
  if 1_000_000 % (below / common) == 0 {
    millionths = above * 1_000_000 / below
    decimal = "{millionths / 1_000_000}.{(millionths % 1_000_000).zero_pad(6)}"
    expect text == decimal.without_trailing_zeros()
  } else {
    expect text == "{above / common}/{below / common}"
  }
}
