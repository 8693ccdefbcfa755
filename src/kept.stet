// A part that the watchmaker already has.
import ./counts { read_count }
import ./notation { count_in }
import ./teeth { Teeth }
import ./train { Train }

pub type Gear = wheel | pinion

// A wheel or a pinion, as the table heads it. The first pair is number 1.
pub data Part { gear: Gear, pair: Int } where pair >= 1

pub fn Part.name(self) -> Text { "{@gear.name}{@pair}" }

pub data Kept { part: Part, teeth: Teeth }

// Whether the train has this part in its place, with exactly these teeth.
pub spec fn Kept.is_in(self, train: Train) -> Bool {
  match @part.gear {
    :wheel => train.wheels.get(@part.pair - 1) == @teeth
    :pinion => train.pinions.get(@part.pair - 1) == @teeth
  }
}

pub Kept is Shown, FromText {
  misfit = "must be a wheel or a pinion and its teeth, such as wheel1=80 or pinion3=7"

  fn text(self) -> Text { "{@part.name()}={@teeth}" }

  fn read(text: Str) -> Kept? {
    // A part, an equals sign and a count are read as written. Anything else is refused.
    claim if text.bytes.cut('=') is (first, some(second))
        and part_in(first) is some(named)
        and count_in(second) is some(count) {
      result is some(kept) and kept.part == named and kept.teeth == count
    } else {
      result is none
    }

    (name, digits) = text.cut('=')
    Kept { part: try read_part(name), teeth: try read_count(try digits) }
  }
}

spec fn part_in(text: [u8]) -> Part? {
  if text.strip_prefix("wheel") is some(number) {
    return Part { gear: :wheel, pair: try count_in(number) }
  }

  Part { gear: :pinion, pair: try count_in(try text.strip_prefix("pinion")) }
}

fn read_part(text: Str) -> Part? {
  claim result == part_in(text)

  for gear in Gear.all {
    if text.strip_prefix(gear.name) is some(number) {
      return Part { gear, pair: try read_count(number) }
    }
  }

  none
}
