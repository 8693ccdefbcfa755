// Tooth counts, and lists and ranges of them.
import big { Integer }
import ./counts { read_count }
import ./notation { count_in, ends_of }

pub type Teeth = Int where it >= 1

// The pinions that the shop can cut, as --pinions lists them.
pub data Pinions { counts: List<Teeth> }

pub Pinions is Shown, FromText {
  misfit = "must be tooth counts with commas between them, such as 7,8,10"

  fn text(self) -> Text { @counts.map(count => "{count}").join(",") }

  fn read(text: Str) -> Pinions? {
    // Each count between the commas is read as written, and one that isn't a count spoils the list.
    spec parts = text.parts(',')
    claim (result is none) == parts.any(part => count_in(part) is none)
    claim if result is some(pinions) {
      pinions.counts.size == parts.size
        and every i, part in parts { count_in(part) == pinions.counts[i] }
    }

    var counts = List<Teeth>()
    for part in text.split(',') { counts.push(try read_count(part)) }
    Pinions { counts }
  }
}

// The counts from `low` to `high`, with both ends.
pub data Span { low: Teeth, high: Teeth } where low <= high

pub spec fn Span.has(self, count: Int) -> Bool { @low <= count <= @high }

pub Span is Shown, FromText {
  misfit = "must be a tooth count such as 80, or a rising range such as 60-90"

  fn text(self) -> Text { "{@low}-{@high}" }

  fn read(text: Str) -> Span? {
    // A range of counts that doesn't run backward is read as written. Anything else is refused.
    spec ends = ends_of(text)
    claim if count_in(ends.0) is some(least) and count_in(ends.1) is some(most) and least <= most {
      result is some(span) and span.low == least and span.high == most
    } else {
      result is none
    }

    (first, last) = text.cut('-')
    low = try read_count(first)
    high = try read_count(last else first)
    if low <= high { Span { low, high } } else { none }
  }
}

pub fn Span.counts(self) -> List<Teeth> {
  claim every count: Teeth { result.has(count) == @has(count) }

  List.filled_by(@high - @low + 1, at => Teeth(@low + at))
}

// Returns the counts n for which n * step is at least `least`, or none if there are none.
pub fn Span.reaching(self, least: Integer, step: Integer) -> Span? {
  proved require step.value() > 0
  claim every n: Int {
    (result is some(span) and span.has(n)) == (@has(n) and n * step.value() >= least.value())
  }

  low = least.div_rounded(step, :ceiling) else panic("the step is never 0")
  match low.to_int() {
    some(n) => if n <= @high { Span { low: max(@low, n), high: @high } } else { none }
    none => if low.negative { self } else { none }
  }
}

// Returns the counts n for which n * step is at most `most`, or none if there are none.
pub fn Span.not_passing(self, most: Integer, step: Integer) -> Span? {
  proved require step.value() > 0
  claim every n: Int {
    (result is some(span) and span.has(n)) == (@has(n) and n * step.value() <= most.value())
  }

  high = most.div_rounded(step, :floor) else panic("the step is never 0")
  match high.to_int() {
    some(n) => if n >= @low { Span { low: @low, high: min(@high, n) } } else { none }
    none => if high.negative { none } else { self }
  }
}

// Whether `a` has the smaller count at the first place where the two differ.
pub spec fn comes_before(a: [Teeth], b: [Teeth]) -> Bool {
  any at in 0..min(a.size, b.size) { a[..at] == b[..at] and a[at] < b[at] }
}

// The product of the counts from position `start` on.
pub spec fn product_from(counts: [Teeth], start: Int) -> Int {
  decreases counts.size - start
  claim result >= 1

  if 0 <= start < counts.size { counts[start] * product_from(counts, start + 1) } else { 1 }
}

pub proof fn product_splits(counts: [Teeth], start: Int, middle: Int) {
  require 0 <= start <= middle <= counts.size
  decreases middle - start
  claim product_from(counts, start)
    == product_from(counts[start..middle], 0) * product_from(counts, middle)

  if start < middle {
    product_splits(counts, start + 1, middle)
    product_of_rest(counts[start..middle], 1)
  }
}

pub proof fn product_of_rest(counts: [Teeth], start: Int) {
  require 0 <= start <= counts.size
  decreases counts.size - start
  claim product_from(counts, start) == product_from(counts[start..], 0)

  if start < counts.size {
    product_of_rest(counts, start + 1)
    product_of_rest(counts[start..], 1)
  }
}

pub fn product(counts: [Teeth]) -> Integer {
  claim result.value() == product_from(counts, 0)

  var total = Integer.from_int(1)
  for at in reverse 0..counts.size { total = total.mul_int(counts[at]) }

  total
}

// Whether there's a count for each span, and those from position `start` on are in theirs.
pub spec fn fits_from(counts: [Teeth], spans: [Span], start: Int) -> Bool {
  counts.size == spans.size and every i, span in spans { i < start or span.has(counts[i]) }
}

pub spec fn least_from(spans: [Span], start: Int) -> Int {
  decreases spans.size - start
  claim result >= 1

  if 0 <= start < spans.size { spans[start].low * least_from(spans, start + 1) } else { 1 }
}

pub spec fn most_from(spans: [Span], start: Int) -> Int {
  decreases spans.size - start
  claim result >= 1

  if 0 <= start < spans.size { spans[start].high * most_from(spans, start + 1) } else { 1 }
}

pub proof fn product_is_within_extremes(counts: [Teeth], spans: [Span], start: Int) {
  require 0 <= start, fits_from(counts, spans, start)
  decreases spans.size - start
  claim least_from(spans, start) <= product_from(counts, start) <= most_from(spans, start)

  if start < spans.size { product_is_within_extremes(counts, spans, start + 1) }
}
