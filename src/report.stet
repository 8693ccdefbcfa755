// What the command prints. The table comes a line at a time, so that each train can be printed as
// soon as it's found.
import ./train { Request, Train }

pub fn heading(request: Request) -> Text {
  var line = ""
  for number in 1..=request.pairs.size {
    add_pair(edit line, "wheel{number}", "pinion{number}", "distance{number}")
  }

  line.trim_end()
}

pub fn row(request: Request, train: Train) -> Text {
  var line = ""
  for at, limits in request.pairs {
    wheel = train.wheels[at]
    pinion = train.pinions[at]
    add_pair(edit line, "{wheel}", "{pinion}", limits.center_distance(wheel, pinion).text())
  }

  line.trim_end()
}

// A cell that's too wide pushes the others along, and still has a space after it.
fn add_pair(edit line: Text, wheel: Str, pinion: Str, distance: Str) {
  line.add("{wheel.pad_end(7)} {pinion.pad_end(8)} {distance.pad_end(11)} ")
}

// Says why there's no train. A pair that nothing fits is likely a slip, so it's pointed out.
pub fn why_no_train(request: Request) -> Text {
  at = request.pairs.find_where(limits => limits.choices().is_empty())
    else return "no train within these limits gives {request.beats_per_hour} beats per hour"
  limits = request.pairs[at]
  smallest = limits.pinions.min() else panic("the command line gives each pair a pinion")
  largest = limits.pinions.max() else panic("the command line gives each pair a pinion")
  nearest = limits.center_distance(limits.wheels.low, smallest)
  farthest = limits.center_distance(limits.wheels.high, largest)
  "no wheel and pinion of pair {at + 1} have a center distance of {limits.distances}"
    + " (theirs run from {nearest} to {farthest})"
}
