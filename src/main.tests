// These tests run the real main on a simulated machine.
import server/scenarios { CommandResult, run_command, start_command }
import ./model { Drawn, Few, PairCount, tenths }

fn with_tool(scene: fn()) { scenarios.run(main, autostart: false, scene) }

const classic = "--beats 18000 --escape 15 --pairs 3 --wheels 60-90 --pinions 7,8,10"
  + " --module 0.2 --distance 9 --module 0.16 --distance 6.8 --module 0.125 --distance 4-6"

const one_pair = "--escape 15 --pairs 1 --wheels 60-90 --pinions 7 --module 1/3 --distance 0-99"

test "lists the trains, with their center distances" with scenarios {
  listing = """
    wheel1  pinion1  distance1   wheel2  pinion2  distance2   wheel3  pinion3  distance3
    80      10       9           75      10       6.8         70      7        4.8125
    80      10       9           75      10       6.8         80      8        5.5

    """
  with_tool(() => {
    expect run_command(classic) == CommandResult { stdout: listing, stderr: "2 trains\n" }
  })
}

test "a rate or a distance may be a fraction" with scenarios {
  with_tool(() => {
    expect run_command("--beats 1800/7 {one_pair}") == CommandResult {
      stdout: "wheel1  pinion1  distance1\n60      7        67/6\n",
      stderr: "1 train\n",
    }
  })
}

test "exits with 1 if there's no train" with scenarios {
  with_tool(() => {
    expect run_command("--beats 257.142857 {one_pair}") == CommandResult {
      exit_code: 1,
      stderr: "geartrain: no train within these limits gives 257.142857 beats per hour\n",
    }
  })
}

test "points out a pair that nothing fits" with scenarios {
  message = "geartrain: no wheel and pinion of pair 2 have a center distance of 68-69"
    + " (theirs run from 5.36 to 8)\n"
  with_tool(() => {
    for turns in ["", " --turns 2:60"] {
      expect run_command(classic.replace("6.8", "68-69") + turns)
        == CommandResult { exit_code: 1, stderr: message }
    }
  })
}

const shop = "--beats 18000 --escape 15 --pairs 3 --wheels 60-100 --pinions 6,7,8,10,12"
  + " --module 0.15 --distance 5-8"

test "--turns keeps the trains that have those speeds" with scenarios {
  arguments = "--beats 18000 --escape 15 --pairs 3 --wheels 60-80 --pinions 8,10 --module 0.15"
    + " --distance 5-8 --turns 2:60 --turns 1:15/2"
  listing = """
    wheel1  pinion1  distance1   wheel2  pinion2  distance2   wheel3  pinion3  distance3
    60      8        5.1         64      8        5.4         80      8        6.6
    60      8        5.1         80      10       6.75        80      8        6.6
    75      10       6.375       64      8        5.4         80      8        6.6
    75      10       6.375       80      10       6.75        80      8        6.6

    """
  with_tool(() => {
    expect run_command(arguments) == CommandResult { stdout: listing, stderr: "4 trains\n" }
  })
}

test "a speed that can't be met, or contradicts the beat rate, leaves no train" with scenarios {
  message = "geartrain: no train within these limits gives 18000 beats per hour"
    + " with the speeds that --turns fixes\n"
  with_tool(() => {
    for speed in ["3:60", "1:1000", "2:103"] {
      expect run_command("{shop} --turns {speed}")
        == CommandResult { exit_code: 1, stderr: message }
    }
  })
}

fn expect_refusal(arguments: Str, message: Str) {
  expect run_command(arguments)
    == CommandResult { exit_code: 2, stderr: "geartrain: {message} (see --help)\n" }
}

test "exits with 2 for a mistake in the command" with scenarios {
  with_tool(() => {
    expect_refusal(one_pair, "--beats is needed")
    expect_refusal("{shop} --turns 4:60", "--turns names pair 4, but --pairs is 3")
    expect_refusal("--beats 1 --beats 2 {one_pair}", "--beats was given twice")
    expect_refusal(
      "--beats 18,000 {one_pair}",
      "--beats must be a number such as 18000, 0.15 or 25.4/120",
    )
    expect_refusal(
      "--beats 300 {one_pair} --module 2",
      "--module was given 2 times, but --pairs is 1: give it once, or once for each pair",
    )
  })
}

test "a reader that goes away ends the tool with 141" with scenarios {
  with_tool(() => {
    process = start_command(classic)
    process.close_output()
    expect process.wait_for_exit(1m) == 141
  })
}

// How the limits are laid out on the command line.
type Layout = once | pair_by_pair | option_by_option

fn limit_options(pair: Drawn) -> List<Text> {
  pinions = pair.pinions().map(pinion => "{pinion}").join(",")
  [
    "--wheels {pair.fewest()}-{pair.most()}",
    "--pinions {pinions}",
    "--module {tenths(pair.module)}",
    "--distance {tenths(pair.nearest())}-{tenths(pair.farthest())}",
  ]
}

fn limit_arguments(pairs: [Drawn], layout: Layout) -> Text {
  options = match layout {
    :once => limit_options(pairs[0])
    :pair_by_pair => pairs.flat_map(pair => limit_options(pair))
    :option_by_option => [3, 2, 1, 0].flat_map(at => pairs.map(pair => limit_options(pair)[at]))
  }

  options.join(" ")
}

fn model_row(pairs: [Drawn], train: Train) -> List<Text> {
  var cells = List<Text>()
  for at, pair in pairs {
    (wheel, pinion) = (train.wheels[at], train.pinions[at])
    hundredths = 5 * pair.module * (wheel + pinion)
    distance = "{hundredths / 100}.{(hundredths % 100).zero_pad(2)}"
    cells.append(["{wheel}", "{pinion}", "{distance.without_trailing_zeros()}"])
  }

  cells
}

// This covers what no proof does: that each argument reaches its own option, in the order given.
test "the command agrees with trying every train" (
  drawn: [Drawn; 3],
  count: PairCount,
  escape_teeth: Few,
  layout: Layout,
  extra_beats: model.Slack,
) with scenarios {
  pairs = if layout is :once { List.filled(count, drawn[0]) } else { copy drawn[..count] }
  (sample, below) = model.sample_rate(pairs, escape_teeth)
  above = sample + extra_beats * below
  trains = model.trains_with_rate(above, below, escape_teeth, pairs)
  rate = "--beats {above}/{below} --escape {escape_teeth}"
  with_tool(() => {
    outcome = run_command("{rate} {limit_arguments(pairs, layout)} --pairs {count}")
    if trains.is_empty() {
      expect outcome.exit_code == 1 and outcome.stdout == ""
    } else {
      rows = outcome.stdout.lines()[1..].map(line => line.words().map(word => "{word}"))
      expect rows == trains.map(train => model_row(pairs, train))
      expect outcome.exit_code == 0 and outcome.stderr == "{trains.size.with_noun("train")}\n"
    }
  })
}
