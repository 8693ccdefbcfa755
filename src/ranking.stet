// How trains rank, and what counts as a shortlist.
import ./measure { Measure }
import ./train { Request, Train }

// Asks for the best `count` trains. The first measure decides, and each later one breaks ties.
pub data Ranking { count: Int, measures: List<Measure> } where count >= 1

// Trains that tie on all the measures keep the order of the full list.
pub spec fn outranks(first: Train, second: Train, request: Request, measures: [Measure]) -> Bool {
  decreases measures.size

  measure = measures.first() else return first.precedes(second)
  (ours, theirs) = (measure.value(request, first), measure.value(request, second))
  measure.prefers(ours, theirs)
    or (not measure.prefers(theirs, ours) and outranks(first, second, request, measures[1..]))
}

// Whether these are the best trains that meet the request, best first, with none listed twice. A
// train is left off only if the list is full, and all on it rank ahead of that train.
pub spec fn Ranking.picks(self, best: [Train], request: Request) -> Bool {
  best.size <= @count
    and (every later, train in best {
      request.is_met_by(train) and every earlier in 0..later {
        best[earlier] != train and outranks(best[earlier], train, request, @measures)
      }
    })
    and every other: Train {
      if request.is_met_by(other) and not best.has(other) {
        best.size == @count and every train in best { outranks(train, other, request, @measures) }
      }
    }
}
