// Whole numbers on the command line: teeth, pairs and the N of --best.
import ./notation { count_in, whole_in }

const most_pairs = 100

// Unlike `to_int`, this accepts no sign.
fn read_whole(text: Str) -> Int? {
  claim result == whole_in(text)

  text.parse_digits(10)
}

// Reads a whole number that's 1 or more.
pub fn read_count(text: Str) -> Int? {
  claim result == count_in(text)

  whole = try read_whole(text)
  if whole >= 1 { whole } else { none }
}

// A 0 is read as a Whole and then refused, so that it gets a message of its own.
pub type Count = Whole where it.value >= 1, "must be 1 or more"

pub data Whole { value: Int }

pub Whole is Shown, FromText {
  misfit = "must be a whole number such as 3 or 15"

  fn text(self) -> Text { "{@value}" }

  fn read(text: Str) -> Whole? {
    claim result?.value == whole_in(text)

    Whole { value: try read_whole(text) }
  }
}

// This isn't a Count, so that any bad value is told the limit, even one too large for an Int.
pub data PairCount { value: Int } where 1 <= value <= most_pairs

pub PairCount is Shown, FromText {
  misfit = "must be a whole number from 1 to 100"

  fn text(self) -> Text { "{@value}" }

  fn read(text: Str) -> PairCount? {
    // A count from 1 to 100 is read as written. Anything else is refused.
    claim if count_in(text) is some(count) and count <= 100 {
      result?.value == count
    } else {
      result is none
    }

    value = try read_count(text)
    if value <= most_pairs { PairCount { value } } else { none }
  }
}
