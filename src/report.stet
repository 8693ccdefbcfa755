// What the command prints. The table comes a line at a time, so that each train can be printed as
// soon as it's found.
import ./cells { Line, has_cells, is_cell }
import ./measure { Measure }
import ./notation { Ratio, number_in }
import ./pair { Limits }
import ./teeth { Teeth }
import ./train { Request, Train }

const distance_width = 11

pub spec fn is_heading(line: [u8], request: Request, measures: [Measure]) -> Bool {
  cells = line.word_list()
  not line.has('\n')
    and cells.size == 3 * request.pairs.size + measures.size
    and (every at in 0..request.pairs.size { names_pair(cells, at) })
    and every at, measure in measures { cells[3 * request.pairs.size + at] == measure.name.bytes }
}

spec fn names_pair(cells: [List<u8>], at: Int) -> Bool {
  0 <= 3 * at < cells.size - 2
    and cells[3 * at] == "wheel" + decimal(at + 1)
    and cells[3 * at + 1] == "pinion" + decimal(at + 1)
    and cells[3 * at + 2] == "distance" + decimal(at + 1)
}

pub fn heading(request: Request, measures: [Measure]) -> Text {
  claim is_heading(result, request, measures)

  var line = Line()
  for at in 0..request.pairs.size {
    invariant line.cells().size == 3 * at
    invariant every done in 0..at { names_pair(line.cells(), done) }

    add_pair(edit line, "wheel{at + 1}", "pinion{at + 1}", "distance{at + 1}")
  }

  for at, measure in measures {
    invariant line.cells().size == 3 * request.pairs.size + at
    invariant every done in 0..request.pairs.size { names_pair(line.cells(), done) }
    invariant every done in 0..at {
      line.cells()[3 * request.pairs.size + done] == measures[done].name.bytes
    }

    line.add(measure.name, width: distance_width)
  }

  line.text()
}

// A row is one line, with a wheel, a pinion and a center distance for each pair, then the value of
// each measure, and nothing else.
pub spec fn is_row(line: [u8], request: Request, measures: [Measure], train: Train) -> Bool {
  cells = line.word_list()
  not line.has('\n')
    and cells.size == 3 * request.pairs.size + measures.size
    and (every at, limits in request.pairs { shows_pair(cells, at, limits, train) })
    and every at, measure in measures {
      is_exactly(cells[3 * request.pairs.size + at], measure.value(request, train))
    }
}

spec fn is_exactly(text: [u8], value: Ratio) -> Bool {
  number_in(text) is some(shown) and shown.above * value.below == value.above * shown.below
}

spec fn shows_pair(cells: [List<u8>], at: Int, limits: Limits, train: Train) -> Bool {
  0 <= 3 * at < cells.size - 2
    and train.wheels.get(at) is some(wheel)
    and train.pinions.get(at) is some(pinion)
    and cells[3 * at] == decimal(wheel)
    and cells[3 * at + 1] == decimal(pinion)
    and is_distance(cells[3 * at + 2], limits, wheel + pinion)
}

// Whether the text is exactly the module times half the combined teeth.
spec fn is_distance(text: [u8], limits: Limits, combined_teeth: Int) -> Bool {
  number_in(text) is some(shown)
    and shown.above * 2 * limits.module.denominator.value()
      == limits.module.numerator.value() * combined_teeth * shown.below
}

pub fn row(request: Request, measures: [Measure], train: Train) -> Text {
  proved require train.wheels.size == request.pairs.size
    and train.pinions.size == request.pairs.size
  claim is_row(result, request, measures, train)

  var line = Line()
  for at, limits in request.pairs {
    invariant line.cells().size == 3 * at
    invariant every done in 0..at { shows_pair(line.cells(), done, request.pairs[done], train) }

    wheel = train.wheels[at]
    pinion = train.pinions[at]
    add_pair(edit line, "{wheel}", "{pinion}", distance_text(limits, wheel, pinion))
  }

  for at, measure in measures {
    invariant line.cells().size == 3 * request.pairs.size + at
    invariant every done, limits in request.pairs { shows_pair(line.cells(), done, limits, train) }
    invariant every done in 0..at {
      is_exactly(line.cells()[3 * request.pairs.size + done], measures[done].value(request, train))
    }

    line.add(measure_text(measure, request, train), width: distance_width)
  }

  line.text()
}

fn distance_text(limits: Limits, wheel: Teeth, pinion: Teeth) -> Text {
  claim is_distance(result, limits, wheel + pinion)
  claim is_cell(result)

  limits.center_distance(wheel, pinion).text()
}

fn measure_text(measure: Measure, request: Request, train: Train) -> Text {
  proved require train.wheels.size == request.pairs.size
    and train.pinions.size == request.pairs.size
  claim is_exactly(result, measure.value(request, train))
  claim is_cell(result)

  measure.of(request, train).text()
}

fn add_pair(edit line: Line, wheel: Str, pinion: Str, distance: Str) {
  proved require is_cell(wheel) and is_cell(pinion) and is_cell(distance)
  claim line.cells() == (old line).cells() + [wheel.bytes, pinion.bytes, distance.bytes]

  line.add(wheel, width: 7)
  line.add(pinion, width: 8)
  line.add(distance, width: distance_width)
}

// Says why there's no train. A pair that nothing fits is likely a slip, so it's pointed out.
pub fn why_no_train(request: Request) -> Text {
  if request.pairs.find_where(limits => limits.choices().is_empty()) is some(at) {
    return why_nothing_fits(at + 1, request.pairs[at])
  }

  var demands = List<Text>()
  if request.pairs.any(limits => limits.has_kept_part()) {
    demands.push("the parts that --keep names")
  }

  if not request.speeds.is_empty() { demands.push("the speeds that --turns fixes") }
  ending = if demands.is_empty() { "" } else { " with {demands.join(" and ")}" }
  "no train within these limits gives {request.beats_per_hour} beats per hour{ending}"
}

fn why_nothing_fits(number: Int, limits: Limits) -> Text {
  wheels = limits.wheels_to_try()
    else return "nothing fits pair {number}, since --keep wheel{number} is outside --wheels {limits.wheels}"

  pinions = limits.pinions_to_try()
  (some(smallest), some(largest)) = (pinions.min(), pinions.max()) else {
    counts = limits.pinions.map(count => "{count}").join(",")
    return "nothing fits pair {number}, since --keep pinion{number} isn't among --pinions {counts}"
  }

  nearest = limits.center_distance(wheels.low, smallest)
  farthest = limits.center_distance(wheels.high, largest)
  condition = if limits.has_kept_part() { "with --keep, " } else { "" }
  "no wheel and pinion of pair {number} have a center distance of {limits.distances}"
    + " ({condition}theirs run from {nearest} to {farthest})"
}
