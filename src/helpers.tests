// Short ways for tests to write their inputs, and to run a search.
import ./fraction { Fraction }
import ./model { Drawn, tenths }
import ./pair { Distances, Limits }
import ./search { Search }
import ./speed { Speed }
import ./teeth { Span, Teeth }
import ./train { Request, Train }

pub fn number(text: Str) -> Fraction { Fraction.read(text) else panic("not a number: {text}") }

pub fn span(low: Teeth, high: Teeth) -> Span { Span { low, high } }

pub fn limits(wheels: Span, pinions: [Teeth], module: Str, low: Str, high: Str) -> Limits {
  distances = Distances { low: number(low), high: number(high) }
  Limits { wheels, pinions: copy pinions, module: number(module), distances }
}

pub fn limits_of(pair: Drawn) -> Limits {
  wheels = span(pair.fewest(), pair.most())
  limits(
    wheels,
    pair.pinions(),
    tenths(pair.module),
    tenths(pair.nearest()),
    tenths(pair.farthest()),
  )
}

// `turns` has the values of --turns, with spaces between them.
pub fn request_for(beats: Str, escape_teeth: Teeth, pairs: [Limits], turns: Str = "") -> Request {
  speeds = turns.words().map(word => Speed.read(word) else panic("not a speed: {word}"))
  Request { beats_per_hour: number(beats), escape_teeth, pairs: copy pairs, speeds }
}

pub fn trains(beats: Str, escape_teeth: Teeth, pairs: [Limits], turns: Str = "") -> List<Train> {
  Search(request_for(beats, escape_teeth, pairs, turns)).list()
}
