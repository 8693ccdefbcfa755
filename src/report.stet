// The table of trains, a line at a time, so that each can be printed as soon as it's found.
import ./train { Request, Train }

pub fn heading(request: Request) -> Text {
  var line = ""
  for number in 1..=request.pairs.size {
    add_pair(edit line, "wheel{number}", "pinion{number}", "distance{number}")
  }

  line.trim_end()
}

pub fn row(request: Request, train: Train) -> Text {
  var line = ""
  for at, limits in request.pairs {
    wheel = train.wheels[at]
    pinion = train.pinions[at]
    add_pair(edit line, "{wheel}", "{pinion}", limits.center_distance(wheel, pinion).text())
  }

  line.trim_end()
}

// A cell that's too wide pushes the others along, and still has a space after it.
fn add_pair(edit line: Text, wheel: Str, pinion: Str, distance: Str) {
  line.add("{wheel.pad_end(7)} {pinion.pad_end(8)} {distance.pad_end(11)} ")
}
