// geartrain: lists the gear trains that give a watch an exact beat rate.
must terminate  // Every search ends, though it may take very long.

import cli
import io
import system
import ./listing { OutputLost }
import ./options { Options }
import ./report

const no_train_code: u8 = 1
const lost_output_code: u8 = 101  // The runtime's own code for lost output.

fn main() -> u8 {
  given = cli.read<Options>("geartrain", reject_repeats: true) catch e { return cli.report(e) }
  request = given.request() catch e { return cli.report(cli.invalid("geartrain", e.text())) }
  listed = listing.list_trains(request) catch OutputLost(_) {
    return io.report(lost_output_code, "geartrain: the list is incomplete")
  }

  if listed.count == 0 {
    return io.report(
      no_train_code,
      "geartrain: {system.unquoted_line(report.why_no_train(request))}",
    )
  }

  io.print_error(listed.count.with_noun("train"))
  0
}
