// Goes through every train that works, and picks the best.
import ./measure { Measure, keys_rank_exactly }
import ./podium { Entry, Podium, are_best, is_ahead }
import ./ranking { Ranking, outranks }
import ./search { Search }
import ./train { Request, Train, is_in_order }

// `total` counts all the trains that work. Those are kept only in proofs.
pub data Shortlist { best: List<Train>, total: Int, all: ProofOnly<List<Train>> }

pub fn Shortlist.new(request: Request, ranking: Ranking) -> Shortlist {
  claim ranking.picks(result.best, request)
  claim request.is_answered_by(result.all) and result.total == result.all.size

  var search = Search(request), podium = Podium(ranking), total = 0
  var all: ProofOnly<List<Train>> = proof_only([])
  while search.next() is some(found) {
    decreases (search.work_left().0, search.work_left().1)

    invariant total == all.size
      and podium.ranking == ranking
      and are_entries_for(podium.seen, all, request)
    invariant every train: Train {
      all.count_of(train) + search.pending(train) == Int(request.is_met_by(train))
    }

    invariant is_in_order(all)
    invariant every later: Train {
      every earlier in all {
        if search.pending(later) > 0 { earlier.precedes(later) }
      }
    }

    all = proof_only(all + [found])
    podium.offer(entry_for(request, found, total))
    total += 1
  }

  spec seen = podium.seen
  entries = podium.best_first()
  proof best_entries_are_picked(entries, seen, all, request, ranking)
  Shortlist { best: entries.map(entry => entry.train), total, all }
}

fn entry_for(request: Request, take train: Train, place: Int) -> Entry {
  proved require request.is_met_by(train)
  claim result.train == old train and result.place == place and has_its_keys(result, request)

  pinion = Measure.pinion.key(request, train)
  spread = Measure.spread.key(request, train)
  size = Measure.size.key(request, train)
  Entry { train, place, pinion, spread, size }
}

spec fn has_its_keys(entry: Entry, request: Request) -> Bool {
  every measure: Measure {
    entry.key(measure).value() == measure.key_for(measure.value(request, entry.train))
  }
}

spec fn are_entries_for(entries: [Entry], trains: [Train], request: Request) -> Bool {
  entries.size == trains.size and every at, entry in entries {
    entry.train == trains[at] and entry.place == at and has_its_keys(entry, request)
  }
}

proof fn ahead_means_outranks(a: Entry, b: Entry, request: Request, measures: [Measure]) {
  require has_its_keys(a, request), has_its_keys(b, request)
  require a.train.pinions.size == b.train.pinions.size
  require a.place >= b.place or a.train.precedes(b.train)
  decreases measures.size
  claim if is_ahead(a, b, measures) { a != b and outranks(a.train, b.train, request, measures) }

  if measures.first() is some(first) {
    ahead_means_outranks(a, b, request, measures[1..])
    keys_rank_exactly(first, request, a.train, b.train)
    keys_rank_exactly(first, request, b.train, a.train)
  }
}

proof fn best_entries_are_picked(
  best: [Entry],
  seen: [Entry],
  all: [Train],
  request: Request,
  ranking: Ranking,
) {
  require request.is_answered_by(all),
    are_entries_for(seen, all, request),
    are_best(best, seen, ranking)
  require every later, entry in best {
    every earlier in 0..later { is_ahead(best[earlier], entry, ranking.measures) }
  }

  claim ranking.picks(best.map(entry => entry.train), request)

  prove every entry in seen { request.is_met_by(entry.train) }
  prove every a in seen {
    every b in seen {
      if is_ahead(a, b, ranking.measures) {
        a.train != b.train and outranks(a.train, b.train, request, ranking.measures)
      }
    }
  } by {
    ahead_means_outranks(a, b, request, ranking.measures)
  }

  prove every entry in best { request.is_met_by(entry.train) }
  prove every other: Train {
    if request.is_met_by(other) {
      any entry in seen { entry.train == other }
    }
  }
}
