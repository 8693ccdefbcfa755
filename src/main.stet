// geartrain: lists the gear trains that give a watch an exact beat rate.
must terminate  // Every search ends, though it may take very long.
must only panic explicitly

import cli
import io
import system
import ./listing { OutputLost, is_table, list_best, list_trains, printed_lines }
import ./mistake { go_together }
import ./options { Options }
import ./ranking { Ranking }
import ./report
import ./train { Request, Train }

const no_train_code: u8 = 1
const lost_output_code: u8 = 101  // The runtime's own code for lost output.

fn main() -> u8 {
  // A sound command is answered, once, for just what it asks, and the answer gives the exit code.
  claim cli.read.calls.size == 1
  claim before answer(request, ranking) {
    answer never called
      and last cli.read<Options>(_, _, _, _, _) returned given
      and go_together(given)
      and given.asks_for(request)
      and given.ranks_by(ranking)
  }

  claim (answer called)
    == any cli.read<Options>(_, _, _, _, _) returned given { go_together(given) }
  claim every answer(_, _) returned code { result == code }

  // A train that's listed meets the request, and so has each part that was kept.
  claim before answer(request, _) {
    last cli.read<Options>(_, _, _, _, _) returned given and every train: Train {
      if request.is_met_by(train) { given.has_parts_in(train) }
    }
  }

  // A mistake in the command is refused, and is never passed off as "no train works".
  claim if answer never called { result == 2 }

  // Only the help and the table go to standard output.
  claim never uses Stdout except [cli.read, cli.report, list_trains, list_best]

  given = cli.read<Options>("geartrain", reject_repeats: true) catch e { return cli.report(e) }
  mistake.check(given) catch e { return cli.report(cli.invalid("geartrain", e.text())) }
  answer(given.request(), given.ranking())
}

// Prints the trains, and returns the exit code.
fn answer(request: Request, ranking: Ranking?) -> u8 {
  claim result == 0 or result == 1 or result == 101

  // 0 means that there are trains, and that the table has them all, or all of the shortlist.
  claim if result == 0 and ranking is none {
    any all: Trains {
      not all.list.is_empty()
        and request.is_answered_by(all.list)
        and is_table(printed_lines(), request, [], all.list)
    }
  }

  claim if result == 0 and ranking is some(wanted) {
    any best: Trains {
      not best.list.is_empty()
        and wanted.picks(best.list, request)
        and is_table(printed_lines(), request, wanted.measures, best.list)
    }
  }

  // 1 means that no train works.
  claim if result == 1 {
    printed_lines().is_empty() and every train: Train { not request.is_met_by(train) }
  }

  // 101 means that the output was lost.
  claim (result == 101) == ((list_trains failed OutputLost) or (list_best failed OutputLost))

  (rows, total) = {
    if ranking is some(wanted) {
      shortlist = list_best(request, wanted)
      (shortlist.best.size, shortlist.total)
    } else {
      listed = list_trains(request)
      (listed.count, listed.count)
    }
  } catch OutputLost(_) {
    return io.report(lost_output_code, "geartrain: the list is incomplete")
  }

  if rows == 0 {
    return io.report(
      no_train_code,
      "geartrain: {system.unquoted_line(report.why_no_train(request))}",
    )
  }

  trains = total.with_noun("train")
  io.print_error(if ranking is none { trains } else { "{rows.with_commas()} of {trains}" })
  0
}

// Unlike a List in code, this can be of any length.
spec data Trains { list: List<Train> }
