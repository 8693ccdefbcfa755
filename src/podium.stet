// Keeps the best few of the trains that it's shown, and forgets the others.
import big { Integer }
import ./measure { Measure }
import ./ranking { Ranking }
import ./train { Train }

// A train with its key for each measure. `place` is its position in the full list.
pub data Entry { train: Train, place: Int, pinion: Integer, spread: Integer, size: Integer }

pub fn Entry.key(self, measure: Measure) -> read Integer {
  match measure {
    :pinion => @pinion
    :spread => @spread
    :size => @size
  }
}

pub spec fn is_ahead(first: Entry, second: Entry, measures: [Measure]) -> Bool {
  decreases measures.size

  measure = measures.first() else return first.place < second.place
  (ours, theirs) = (first.key(measure).value(), second.key(measure).value())
  ours < theirs or (ours == theirs and is_ahead(first, second, measures[1..]))
}

fn Entry.beats(self, other: Entry, measures: [Measure]) -> Bool {
  claim result == is_ahead(self, other, measures)

  for measure in measures {
    order = @key(measure).compare(other.key(measure))
    if order != 0 { return order < 0 }
  }

  @place < other.place
}

// The worst entry is on top of the heap, where a better one can replace it.
pub type Podium {
  pub readonly ranking: Ranking,
  kept: Heap<Entry>,
  pub readonly seen: ProofOnly<List<Entry>>,
}
  claim is_heap(@kept.items(), (a, b) => b.beats(a, @ranking.measures))
  claim every at, entry in @seen { entry.place == at }
  claim are_best(@kept.items(), @seen, @ranking)

// Whether these are the best of the entries that were seen, in any order.
pub spec fn are_best(kept: [Entry], seen: [Entry], ranking: Ranking) -> Bool {
  kept.size == min(ranking.count, seen.size)
    and (every entry in kept { seen.has(entry) and kept.count_of(entry) == 1 })
    and every other in seen {
      kept.has(other)
        or (kept.size == ranking.count
          and every entry in kept { is_ahead(entry, other, ranking.measures) })
    }
}

pub fn Podium.new(ranking: Ranking) -> Podium {
  claim result.ranking == ranking and result.seen.is_empty()

  Podium { ranking, kept: Heap(), seen: proof_only([]) }
}

pub fn Podium.offer(edit self, take entry: Entry) {
  proved require entry.place == @seen.size
  claim @seen == old @seen + [old entry] and @ranking == old @ranking

  measures = @ranking.measures
  proof is_an_order(measures)
  @seen = proof_only(@seen + [entry])
  if @kept.size < @ranking.count {
    prove is_strict_weak_order(@kept.items() + [entry], (a, b) => b.beats(a, measures))
    @kept.push(entry, (a, b) => b.beats(a, measures))
  } else if @kept.peek() is some(worst) and entry.beats(worst, measures) {
    @kept.replace_first(entry, (a, b) => b.beats(a, measures))
  }
}

pub fn Podium.best_first(take self) -> List<Entry> {
  claim are_best(result, old @seen, old @ranking)
  claim every later, entry in result {
    every earlier in 0..later { is_ahead(result[earlier], entry, old @ranking.measures) }
  }

  Podium { ranking, kept, .. } = take self
  proof is_an_order(ranking.measures)
  var entries = kept.into_list()
  entries.sort_with((a, b) => a.beats(b, ranking.measures))
  entries
}

proof fn is_an_order(measures: [Measure]) {
  claim every a: Entry, b: Entry {
    not (is_ahead(a, b, measures) and is_ahead(b, a, measures))
      and (a.place == b.place or is_ahead(a, b, measures) or is_ahead(b, a, measures))
  } by {
    one_is_ahead(a, b, measures)
  }

  claim every a: Entry, b: Entry, c: Entry {
    not is_ahead(a, c, measures) or is_ahead(a, b, measures) or is_ahead(b, c, measures)
  } by {
    has_no_cycle(a, b, c, measures)
  }
}

proof fn one_is_ahead(a: Entry, b: Entry, measures: [Measure]) {
  decreases measures.size
  claim not (is_ahead(a, b, measures) and is_ahead(b, a, measures))
  claim a.place == b.place or is_ahead(a, b, measures) or is_ahead(b, a, measures)

  if measures.size > 0 { one_is_ahead(a, b, measures[1..]) }
}

proof fn has_no_cycle(a: Entry, b: Entry, c: Entry, measures: [Measure]) {
  decreases measures.size
  claim not is_ahead(a, c, measures) or is_ahead(a, b, measures) or is_ahead(b, c, measures)

  if measures.size > 0 { has_no_cycle(a, b, c, measures[1..]) }
}
