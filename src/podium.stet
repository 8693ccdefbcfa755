// Keeps the best few of the trains that it's shown, and forgets the others.
import ./fraction { Fraction }
import ./measure { Measure }
import ./ranking { Ranking }
import ./train { Train }

// A train with its measures, which are worked out just once. `place` is its position in the full
// list.
pub data Entry { train: Train, place: Int, pinion: Fraction, spread: Fraction, size: Fraction }

pub fn Entry.score(self, measure: Measure) -> read Fraction {
  match measure {
    :pinion => @pinion
    :spread => @spread
    :size => @size
  }
}

pub spec fn is_ahead(first: Entry, second: Entry, measures: [Measure]) -> Bool {
  decreases measures.size

  measure = measures.first() else return first.place < second.place
  (ours, theirs) = (first.score(measure).ratio(), second.score(measure).ratio())
  measure.prefers(ours, theirs)
    or (not measure.prefers(theirs, ours) and is_ahead(first, second, measures[1..]))
}

fn Entry.beats(self, other: Entry, measures: [Measure]) -> Bool {
  claim result == is_ahead(self, other, measures)

  for at, measure in measures {
    invariant is_ahead(self, other, measures) == is_ahead(self, other, measures[at..])

    order = @score(measure).compare(other.score(measure))
    if order != 0 { return (order > 0) == measure.is_more_better }
  }

  @place < other.place
}

// The worst entry is on top of the heap, where a better one can replace it.
pub type Podium { ranking: Ranking, kept: Heap<Entry> }

pub fn Podium.new(ranking: Ranking) -> Podium { Podium { ranking, kept: Heap() } }

pub fn Podium.offer(edit self, take entry: Entry) {
  measures = @ranking.measures
  if @kept.size < @ranking.count {
    @kept.push(entry, (a, b) => b.beats(a, measures))
  } else if @kept.peek() is some(worst) and entry.beats(worst, measures) {
    @kept.replace_first(entry, (a, b) => b.beats(a, measures))
  }
}

pub fn Podium.best_first(take self) -> List<Entry> {
  Podium { ranking, kept } = take self
  var entries = kept.into_list()
  entries.sort_with((a, b) => a.beats(b, ranking.measures))
  entries
}
