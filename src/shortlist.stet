// Goes through every train that works, and picks the best.
import ./measure { Measure }
import ./podium { Entry, Podium }
import ./ranking { Ranking }
import ./search { Search }
import ./train { Request, Train }

// `total` counts all the trains that work. Those are kept only in proofs.
pub data Shortlist { best: List<Train>, total: Int, all: ProofOnly<List<Train>> }

pub fn Shortlist.new(request: Request, ranking: Ranking) -> Shortlist {
  claim ranking.picks(result.best, request)
  claim request.is_answered_by(result.all) and result.total == result.all.size

  var search = Search(request), podium = Podium(ranking), total = 0
  var all: ProofOnly<List<Train>> = proof_only([])
  while search.next() is some(found) {
    decreases (search.work_left().0, search.work_left().1)

    all = proof_only(all + [found])
    podium.offer(entry_for(request, found, total))
    total += 1
  }

  Shortlist { best: podium.best_first().map(entry => entry.train), total, all }
}

fn entry_for(request: Request, take train: Train, place: Int) -> Entry {
  proved require request.is_met_by(train)

  pinion = Measure.pinion.of(request, train)
  spread = Measure.spread.of(request, train)
  size = Measure.size.of(request, train)
  Entry { train, place, pinion, spread, size }
}
