// Tests that a search ends quickly. Each has far too many trains to try one by one, so it ends in
// time only if the search rules them out in bulk.
import big { Integer }
import ./helpers { limits, span, trains }
import ./kept { Gear }
import ./pair { Limits }
import ./teeth { Teeth }
import ./train { Train }

type Fewest = Int where 20 <= it <= 60
type ShopPinion = Int where 6 <= it <= 20
type Combined = Int where 4000 <= it <= 4005

// The wheels of `wide_pairs`, each of which fits a pinion of 10.
type WideWheel = Int where 40 <= it <= 150

// Twenty `wide_pairs` have 11^20 sets of pinions, and countless trains with this rate.
const wide_rate = "3000000000000000000000"

fn wide_pairs(count: Size) -> List<Limits> {
  pinions: List<Teeth> = [6, 7, 8, 9, 10, 11, 12, 13, 14, 15, 16]
  List.filled(count, limits(span(40, 150), pinions, "0.1", "2", "9"))
}

fn pairs_with_tens(count: Size) -> List<Limits> {
  wide_pairs(count).map(free => Limits { ..free, kept_pinion: 10 })
}

// Returns `times` the ratio of these wheels, if each drives a pinion of 10.
fn ratio_with_tens(wheels: [Teeth], times: Int = 1) -> Text {
  "{teeth.product(wheels).mul_int(times)}/1{"0".repeat(wheels.size)}"
}

// Returns the least power of the prime that's too large to divide a product of these counts.
fn too_many(prime: Int, counts: [Teeth], pair_count: Size) -> Integer {
  var most = 1
  while counts.any(count => count % (most * prime) == 0) { most *= prime }
  Integer.from_int(most).pow(pair_count).mul_int(prime)
}

// Returns a rate for 20 pairs. Twos bring the gear ratio near 5 for each pair, so that it's neither
// too fast nor too slow.
fn middling_rate(take above: Integer, take below: Integer) -> Text {
  middling = Integer.from_int(5).pow(20)
  while above.compare(below.mul(middling)) < 0 { above = above.mul_int(2) }
  while above.compare(below.mul(middling)) > 0 { below = below.mul_int(2) }
  "{above.mul_int(30)}/{below}"
}

// ---- Rates

// There are 5^40 sets of pinions here.
test "a rate at or past the extremes is settled at once" {
  pairs = List.filled(40, limits(span(60, 100), [6, 7, 8, 10, 12], "1", "0", "99"))
  slowest = Integer.from_int(5).pow(40).mul_int(30)
  expect trains("{slowest}", 15, pairs)
    == [Train { wheels: List.filled(40, 60), pinions: List.filled(40, 12) }]
  expect trains("{slowest.sub_int(1)}", 15, pairs) == []
  expect trains("1{"0".repeat(60)}", 15, pairs) == []
  expect trains("{slowest.mul_int(1000)}", 15, pairs + [limits(span(60, 60), [6], "1", "0", "1")])
    == []
}

// 21,630 is a multiple of 103, and no wheel is. Trying each set of pinions would take minutes.
test "a rate with a factor that no wheel has is settled at once" {
  pinions: List<Teeth> = [6, 7, 8, 9, 10, 11, 12, 13, 14, 15, 16, 17, 18, 19, 20]
  pairs = List.filled(5, limits(span(20, 100), pinions, "0.15", "0", "99"))
  expect trains("21630", 15, pairs) == []
}

test "a rate that needs a prime more often than the gears have it is settled at once" (
  fewest: Fewest,
  others: [ShopPinion; 3],
  lacking: Gear,
) {
  prime = each(5, 7, 13, 53, 61, 103)
  pinions: List<Teeth> = [6, 16, others[0], others[1], others[2]]
  wheels = List.filled_by(41, at => Teeth(fewest + at))
  one = Integer.from_int(1)
  above = if lacking is :wheel { too_many(prime, wheels, 20) } else { one }
  below = if lacking is :pinion { too_many(prime, pinions, 20) } else { one }
  pairs = List.filled(20, limits(span(fewest, fewest + 40), pinions, "1", "0", "99"))
  expect trains(middling_rate(above, below), 15, pairs) == []
}

// The distance is exact, so each pinion fits one wheel. The shop lacks the pinion `gap`, whose
// wheel is a multiple of the prime, and the rate needs that prime more often than the others have
// it.
test "a wheel that fits no pinion supplies no prime" (others: [ShopPinion; 6], gap: ShopPinion) {
  prime = each(7, 13, 41, 83)
  combined = 80.round_up(prime) + gap
  pinions: List<Teeth> =
    [3, 4, 5, 21, 22] + others.map(count => Teeth(count)).filter(count => count != gap)
  above = too_many(prime, pinions.map(pinion => Teeth(combined - pinion)), 20)
  pairs = List.filled(20, limits(span(40, 150), pinions, "2", "{combined}", "{combined}"))
  expect trains(middling_rate(above, Integer.from_int(1)), 15, pairs) == []
}

// ---- Fixed speeds

test "a speed that contradicts the rate, or that its gears can't make, is settled at once" {
  turns = each(
    "20:100000000000000000001",  // contradicts the rate
    "19:10000000000000000000 20:99999999999999999999",
    "10:15100000000",          // needs a wheel of 151
    "10:170000000000/13",      // needs a later pinion of 17
    "19:1000000000000000000",  // is too slow for the last pair to make up
  )
  expect trains(wide_rate, 15, wide_pairs(20), turns) == []
}

// Only 143 driving 9 gives a ratio of 143/9.
test "speeds that leave one train find it quickly" {
  (above, below) = (Integer.from_int(143), Integer.from_int(9))
  speeds = List.filled_by(19, at => "{at + 1}:{above.pow(at + 1)}/{below.pow(at + 1)}")
  expect trains("{above.pow(20).mul_int(30)}/{below.pow(20)}", 15, wide_pairs(20), speeds.join(" "))
    == [Train { wheels: List.filled(20, 143), pinions: List.filled(20, 9) }]
}

// 149 and 2 are both wheels' factors, and 298/15 is within reach, but no one wheel has both.
test "a last stage that has no train is found out before the others are searched" {
  expect trains("{298 * 2}{"0".repeat(19)}", 15, wide_pairs(20), "19:1{"0".repeat(19)}") == []
}

// The first 12 wheels have to be 97, and mustn't be made from the factors of the later ones.
test "speeds in falling order find their train at once" {
  wheels: List<Teeth> = List.filled(12, Teeth(97)) + List.filled(12, Teeth(120))
  speeds = List.filled_by(13, at => "{24 - at}:{ratio_with_tens(wheels[..24 - at])}")
  expect trains(ratio_with_tens(wheels, times: 30), 15, pairs_with_tens(24), speeds.join(" "))
    == [Train { wheels, pinions: List.filled(24, 10) }]
}

// Each later pair is drawn as its wheel, and a number that places its speed among the others.
test "speeds find their train at once, in whatever order they're given" (
  later: [(WideWheel, u8); 12],
) {
  var wheels = List.filled(12, Teeth(97)), speeds = List<(u8, Text)>()
  for (wheel, place) in later {
    speeds.push((place, "{wheels.size}:{ratio_with_tens(wheels)}"))
    wheels.push(wheel)
  }

  turns = speeds.sorted().map(((_, speed)) => speed).join(" ")
  expect trains(ratio_with_tens(wheels, times: 30), 15, pairs_with_tens(24), turns)
    == [Train { wheels, pinions: List.filled(24, 10) }]
}

// Each stage has a ratio of 1, so a loose one's wheel matches its pinion. The narrow one has
// 100,000 sets of pinions or so, and works only if its second pair is its first upside down. This
// ends only if those sets aren't tried again for each set before them.
test "a stage with few trains is quick, wherever it comes" (combined: Combined) {
  narrow = [span(1, 25), span(1, combined)].map(pinions => {
    limits(span(1, combined), pinions.counts(), "2", "{combined}", "{combined}")
  })

  loose = List.filled(2, limits(span(1, 30), span(1, 30).counts(), "1", "0", "99"))
  (at, turns) = each((0, "2:1 3:1"), (1, "1:1 3:1"), (2, "1:1 2:1"))
  expect trains("30", 15, loose[..at] + narrow + loose[at..], turns).size == 30 * 30 * 25
}

// ---- Kept parts

// This ends only if kept parts aren't searched for.
test "a lost arbor is found at once, wherever it is in a long train" {
  lost = each(0, 9, 18)
  var pairs = wide_pairs(20).map(free => Limits { ..free, kept_wheel: 100, kept_pinion: 10 })
  pairs[lost].kept_pinion = none
  pairs[lost + 1].kept_wheel = none
  expect trains(wide_rate, 15, pairs)
      .map(train => "{train.pinions[lost]}:{train.wheels[lost + 1]}")
      .join(" ")
    == "6:60 7:70 8:80 9:90 10:100 11:110 12:120 13:130 14:140 15:150"
}

// A miscounted part is likely to be like this. No pinion is a multiple of 73, and no wheel of 151.
test "a kept part with a prime that no gear cancels is settled at once" {
  var pairs = wide_pairs(20)
  if each(true, false) {
    pairs[19].kept_wheel = 73
  } else {
    pairs[19] = Limits { ..limits(span(40, 150), [8, 151], "0.1", "0", "99"), kept_pinion: 151 }
  }

  expect trains(wide_rate, 15, pairs) == []
}

// Each lost wheel has to be 97, which is prime. This ends only if the search doesn't try the
// countless ways to make lost wheels from the kept ones' factors.
test "lost wheels are found at once, wherever the kept ones sit" (kept: [WideWheel?; 30]) {
  wheels: List<Teeth> = kept.map(wheel => Teeth(wheel else 97))
  var pairs = pairs_with_tens(30)
  for at, wheel in kept { pairs[at].kept_wheel = wheel }
  expect trains(ratio_with_tens(wheels, times: 30), 15, pairs)
    == [Train { wheels, pinions: List.filled(30, 10) }]
}
