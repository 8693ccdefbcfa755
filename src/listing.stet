// Prints the table: every train as the search finds it, or the best few once it has ended.
import ./measure { Measure }
import ./ranking { Ranking }
import ./report { is_heading, is_row }
import ./search { Search }
import ./shortlist { Shortlist }
import ./train { Request, Train, is_in_order }

pub type OutputLost {}

// The trains themselves are kept only in proofs, so memory doesn't grow with the list.
pub data Listed { count: Int, trains: ProofOnly<List<Train>> }

pub spec fn printed_lines() -> [Text] { Console.print.calls.map(call => call.args.t) }

// A table is a heading and then a row for each train, or nothing at all if there's no train.
pub spec fn is_table(
  lines: [Text],
  request: Request,
  measures: [Measure],
  trains: [Train],
) -> Bool {
  if trains.is_empty() { return lines.is_empty() }
  lines.size == 1 + trains.size
    and is_heading(lines[0], request, measures)
    and every at, train in trains { is_row(lines[1 + at], request, measures, train) }
}

pub fn list_trains(request: Request) -> Listed {
  // Each train that meets the request is printed once and in order, and nothing else is printed.
  claim if succeeds {
    request.is_answered_by(result.trains)
      and is_table(printed_lines(), request, [], result.trains)
      and result.count == result.trains.size
  }

  // It stops early only if the output is lost, and even then it has printed no wrong train.
  claim fails == (flush failed OutputLost)
  claim before Console.print(line) {
    is_heading(line, request, []) or any train: Train {
      request.is_met_by(train) and is_row(line, request, [], train)
    }
  }

  // It prints in no other way, and checks that its last line got through.
  claim never uses Stdout except [Console.print, flush]
  claim if succeeds {
    after Console.print(_) returned _ { flush returned _ }
  }

  // No train is held back while it looks for the next, which may take hours or be interrupted.
  claim before Search.next(_) {
    after Console.print(_) returned _ { flush returned _ }
  }

  // Even a list that's cut short is in order.
  claim before print_row(_, _, train) {
    every print_row(_, _, earlier) returned _ { earlier.precedes(train) }
  }

  var search = Search(request), listed = Listed { count: 0, trains: proof_only([]) }
  while search.next() is some(found) {
    decreases (search.work_left().0, search.work_left().1)
    invariant listed.count == listed.trains.size
    invariant is_table(printed_lines(), request, [], listed.trains)
    invariant every train: Train {
      listed.trains.count_of(train) + search.pending(train) == Int(request.is_met_by(train))
    }

    invariant is_in_order(listed.trains)
    invariant every print_row(_, _, earlier) returned _ { listed.trains.has(earlier) }
    invariant every later: Train {
      every earlier in listed.trains {
        if search.pending(later) > 0 { earlier.precedes(later) }
      }
    }

    if listed.count == 0 { Console.print(report.heading(request, [])) }
    print_row(request, [], found)
    listed.count += 1
    listed.trains = proof_only(listed.trains + [found])
    flush()
  }

  listed
}

pub fn list_best(request: Request, ranking: Ranking) -> Shortlist {
  // The best trains are printed in rank order, and nothing else is printed.
  claim if succeeds {
    ranking.picks(result.best, request)
      and is_table(printed_lines(), request, ranking.measures, result.best)
      and request.is_answered_by(result.all)
      and result.total == result.all.size
  }

  // It stops early only if the output is lost, and even then it has printed no wrong train.
  claim fails == (flush failed OutputLost)
  claim before Console.print(line) {
    is_heading(line, request, ranking.measures) or any train: Train {
      request.is_met_by(train) and is_row(line, request, ranking.measures, train)
    }
  }

  // It prints in no other way, and checks that its last line got through.
  claim never uses Stdout except [Console.print, flush]
  claim if succeeds {
    after Console.print(_) returned _ { flush returned _ }
  }

  shortlist = Shortlist(request, ranking)
  for at, train in shortlist.best {
    invariant is_table(printed_lines(), request, ranking.measures, shortlist.best[..at])

    if at == 0 { Console.print(report.heading(request, ranking.measures)) }
    print_row(request, ranking.measures, train)
    flush()
  }

  shortlist
}

fn print_row(request: Request, measures: [Measure], train: Train) {
  proved require request.is_met_by(train)

  Console.print(report.row(request, measures, train))
}

// `busy` only means that the reader is slow.
fn flush() {
  claim Stdout.flush called
  claim fails
    == any Stdout.flush() returned outcome { outcome is :failed(reason) and reason is not :busy }

  if Stdout.flush() is :failed(reason) and reason is not :busy { fail OutputLost {} }
}
