// geartrain: lists the gear trains that give a watch an exact beat rate.
must terminate  // Every search ends, though it may take very long.

import cli
import io
import system
import ./options { Options }
import ./report
import ./search { Search }
import ./train { Request, Train }

const no_train_code: u8 = 1
const lost_output_code: u8 = 101  // The runtime's own code for lost output.

// A search may run for hours, so it checks this often that its output is getting through.
const trains_per_flush = 1000

// Where the trains go, as they're found.
port Listing {
  add(train: Train) fails OutputLost
}

type OutputLost {}

type Printer { request: Request, count: Int = 0 }

Printer is Listing {
  fn add(edit self, train: Train) {
    if @count == 0 { Console.print(report.heading(@request)) }
    Console.print(report.row(@request, train))
    @count += 1
    if @count % trains_per_flush == 0 { flush() }
  }
}

// `busy` only means that the reader is slow.
fn flush() {
  if Stdout.flush() is :failed(reason) and reason is not :busy { fail OutputLost {} }
}

fn list_trains(request: Request) {
  // Each train that meets the request is listed once, and no other is listed.
  claim if succeeds {
    every train: Train {
      Listing.add.calls.count(call => call.args.train == train) == Int(request.is_met_by(train))
    }
  }

  // It stops early only if the output is lost, and even then it has listed no wrong train.
  claim fails == (Listing.add failed OutputLost)
  claim before Listing.add(train) { request.is_met_by(train) }

  claim before Listing.add(train) {
    every Listing.add(earlier) returned _ { earlier.precedes(train) }
  }

  var search = Search(request)
  while search.next() is some(found) {
    decreases (search.work_left().0, search.work_left().1)
    invariant every train: Train {
      Listing.add.calls.count(call => call.args.train == train) + search.pending(train)
        == Int(request.is_met_by(train))
    }

    invariant every later: Train {
      every Listing.add(earlier) returned _ {
        if search.pending(later) > 0 { earlier.precedes(later) }
      }
    }

    Listing.add(found)
  }
}

fn main() -> u8 {
  given = cli.read<Options>("geartrain", reject_repeats: true) catch e { return cli.report(e) }
  request = given.request() catch e { return cli.report(cli.invalid("geartrain", e.text())) }
  var printer = Printer { request }
  {
    with Listing = edit printer { list_trains(request) }
    flush()
  } catch OutputLost(_) {
    return io.report(lost_output_code, "geartrain: the list is incomplete")
  }

  if printer.count == 0 {
    return io.report(
      no_train_code,
      "geartrain: {system.unquoted_line(report.why_no_train(request))}",
    )
  }

  io.print_error(printer.count.with_noun("train"))
  0
}
