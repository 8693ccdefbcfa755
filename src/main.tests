// These tests run the real main on a simulated machine.
import server/scenarios { CommandResult, run_command, start_command }
import ./model { Drawn, Few, FewPairs, tenths }

fn with_tool(scene: fn()) { scenarios.run(main, autostart: false, scene) }

fn expect_refusal(arguments: Str, message: Str) {
  expect run_command(arguments)
    == CommandResult { exit_code: 2, stderr: "geartrain: {message} (see --help)\n" }
}

const classic = "--beats 18000 --escape 15 --pairs 3 --wheels 60-90 --pinions 7,8,10"
  + " --module 0.2 --distance 9 --module 0.16 --distance 6.8 --module 0.125 --distance 4-6"

const shop = "--beats 18000 --escape 15 --pairs 3 --wheels 60-100 --pinions 6,7,8,10,12"
  + " --module 0.15 --distance 5-8"

const one_pair = "--escape 15 --pairs 1 --wheels 60-90 --pinions 7 --module 1/3 --distance 0-99"

// ---- The full list

test "lists the trains, with their center distances" with scenarios {
  listing = """
    wheel1  pinion1  distance1   wheel2  pinion2  distance2   wheel3  pinion3  distance3
    80      10       9           75      10       6.8         70      7        4.8125
    80      10       9           75      10       6.8         80      8        5.5

    """
  with_tool(() => {
    expect run_command(classic) == CommandResult { stdout: listing, stderr: "2 trains\n" }
  })
}

test "each pair may have its own limits, and trains are in order of their pinions" with scenarios {
  arguments = "--beats 21600 --escape 15 --pairs 3 --wheels 64-80 --wheels 60-75 --wheels 72-84"
    + " --pinions 10,8,10 --pinions 8,10 --pinions 7,6 --module 0.1"
    + " --distance 3.6-4.5 --distance 3.4-4.2 --distance 3.9-4.55"
  listing = """
    wheel1  pinion1  distance1   wheel2  pinion2  distance2   wheel3  pinion3  distance3
    64      8        3.6         60      8        3.4         72      6        3.9
    64      8        3.6         60      8        3.4         84      7        4.55
    64      8        3.6         63      8        3.55        80      7        4.35
    64      8        3.6         70      8        3.9         72      7        3.95
    70      8        3.9         64      8        3.6         72      7        3.95
    64      8        3.6         72      10       4.1         75      6        4.05
    72      8        4           60      10       3.5         80      6        4.3
    72      8        4           64      10       3.7         75      6        4.05
    75      8        4.15        64      10       3.7         72      6        3.9
    80      8        4.4         60      10       3.5         72      6        3.9
    70      8        3.9         72      10       4.1         80      7        4.35
    72      8        4           70      10       4           80      7        4.35
    75      8        4.15        64      10       3.7         84      7        4.55
    80      8        4.4         60      10       3.5         84      7        4.55
    80      8        4.4         63      10       3.65        80      7        4.35
    80      8        4.4         70      10       4           72      7        3.95
    64      10       3.7         72      8        4           75      6        4.05
    64      10       3.7         75      8        4.15        72      6        3.9
    72      10       4.1         60      8        3.4         80      6        4.3
    72      10       4.1         64      8        3.6         75      6        4.05
    75      10       4.25        64      8        3.6         72      6        3.9
    80      10       4.5         60      8        3.4         72      6        3.9
    64      10       3.7         75      8        4.15        84      7        4.55
    70      10       4           72      8        4           80      7        4.35
    72      10       4.1         70      8        3.9         80      7        4.35
    75      10       4.25        64      8        3.6         84      7        4.55
    80      10       4.5         60      8        3.4         84      7        4.55
    80      10       4.5         63      8        3.55        80      7        4.35
    80      10       4.5         70      8        3.9         72      7        3.95
    75      10       4.25        72      10       4.1         80      6        4.3
    80      10       4.5         72      10       4.1         75      6        4.05

    """
  with_tool(() => {
    expect run_command(arguments) == CommandResult { stdout: listing, stderr: "31 trains\n" }
  })
}

test "a wheel may be smaller than its pinion" with scenarios {
  arguments = "--beats 45/4 --escape 15 --pairs 2 --wheels 6-12 --pinions 12,16 --module 1/3"
    + " --distance 0-4"
  listing = """
    wheel1  pinion1  distance1   wheel2  pinion2  distance2
    6       12       3           9       12       3.5
    9       12       3.5         6       12       3
    9       12       3.5         8       16       4
    12      12       4           6       16       11/3
    6       16       11/3        12      12       4
    8       16       4           9       12       3.5

    """
  with_tool(() => {
    expect run_command(arguments) == CommandResult { stdout: listing, stderr: "6 trains\n" }
  })
}

test "a rate or a distance may be a fraction" with scenarios {
  with_tool(() => {
    expect run_command("--beats 1800/7 {one_pair}") == CommandResult {
      stdout: "wheel1  pinion1  distance1\n60      7        67/6\n",
      stderr: "1 train\n",
    }
  })
}

test "exits with 1 if there's no train" with scenarios {
  with_tool(() => {
    expect run_command("--beats 257.142857 {one_pair}") == CommandResult {
      exit_code: 1,
      stderr: "geartrain: no train within these limits gives 257.142857 beats per hour\n",
    }
  })
}

test "a rate that misses by a hair isn't rounded" with scenarios {
  rate = "257.142857142857142857142857"
  limits = "--wheels 60 --pinions 7 --module 0.2 --distance 6.7"
  with_tool(() => {
    expect run_command("--beats {rate} --escape 15 --pairs 1 {limits}") == CommandResult {
      exit_code: 1,
      stderr: "geartrain: no train within these limits gives {rate} beats per hour\n",
    }
  })
}

test "points out a pair that nothing fits" with scenarios {
  message = "geartrain: no wheel and pinion of pair 2 have a center distance of 68-69"
    + " (theirs run from 5.36 to 8)\n"
  with_tool(() => {
    for turns in ["", " --turns 2:60"] {
      expect run_command(classic.replace("6.8", "68-69") + turns)
        == CommandResult { exit_code: 1, stderr: message }
    }
  })
}

test "points out only the first of two pairs that nothing fits" with scenarios {
  message = "geartrain: no wheel and pinion of pair 2 have a center distance of 50-80"
    + " (theirs run from 4.95 to 8.4)\n"
  with_tool(() => {
    expect run_command("{shop} --distance 50-80 --distance 1-2")
      == CommandResult { exit_code: 1, stderr: message }
  })
}

// Each pair has 90 teeth in all, so a wheel of 83 fits only a pinion of 7.
const even_pinions = "--escape 15 --wheels 40-150 --module 0.2 --distance 9"
  + " --pinions 6,8,10,12,14,16,18,20,22,24,26,28,30,32,34,36,38,40"

test "a rate that needs a wheel which fits no pinion is settled at once" with scenarios {
  with_tool(() => {
    expect run_command("--beats 74700 --pairs 7 {even_pinions}") == CommandResult {
      exit_code: 1,
      stderr: "geartrain: no train within these limits gives 74700 beats per hour\n",
    }
  })
}

test "a wheel that fits just one pinion still supplies its prime" with scenarios {
  listing = """
    wheel1  pinion1  distance1   wheel2  pinion2  distance2   wheel3  pinion3  distance3
    83      7        9           80      10       9           50      40       9
    83      7        9           50      40       9           80      10       9
    80      10       9           83      7        9           50      40       9
    80      10       9           50      40       9           83      7        9
    50      40       9           83      7        9           80      10       9
    50      40       9           80      10       9           83      7        9

    """
  with_tool(() => {
    expect run_command("--beats 24900/7 --pairs 3 {even_pinions},7")
      == CommandResult { stdout: listing, stderr: "6 trains\n" }
  })
}

// ---- --turns

test "--turns keeps the trains that have those speeds" with scenarios {
  arguments = "--beats 18000 --escape 15 --pairs 3 --wheels 60-80 --pinions 8,10 --module 0.15"
    + " --distance 5-8 --turns 2:60 --turns 1:15/2"
  listing = """
    wheel1  pinion1  distance1   wheel2  pinion2  distance2   wheel3  pinion3  distance3
    60      8        5.1         64      8        5.4         80      8        6.6
    60      8        5.1         80      10       6.75        80      8        6.6
    75      10       6.375       64      8        5.4         80      8        6.6
    75      10       6.375       80      10       6.75        80      8        6.6

    """
  with_tool(() => {
    expect run_command(arguments) == CommandResult { stdout: listing, stderr: "4 trains\n" }
  })
}

test "a speed that can't be met, or contradicts the beat rate, leaves no train" with scenarios {
  message = "geartrain: no train within these limits gives 18000 beats per hour"
    + " with the speeds that --turns fixes\n"
  with_tool(() => {
    for speed in ["3:60", "3:60 --best 5", "1:1000", "2:103"] {
      expect run_command("{shop} --turns {speed}")
        == CommandResult { exit_code: 1, stderr: message }
    }
  })
}

// ---- --best and --by

test "--best lists the best trains, with their measures" with scenarios {
  arguments = "--beats 28800 --escape 20 --pairs 3 --wheels 60-100 --pinions 7,8,9,10,12"
    + " --module 0.12 --distance 4-6.5 --turns 2:60 --best 5"
  listing = """
    wheel1  pinion1  distance1   wheel2  pinion2  distance2   wheel3  pinion3  distance3   pinion      spread      size
    60      8        4.08        64      8        4.32        96      8        6.24        8           1.6         14.64
    64      8        4.32        60      8        4.08        96      8        6.24        8           1.6         14.64
    60      8        4.08        72      9        4.86        96      8        6.24        8           1.6         15.18
    72      9        4.86        60      8        4.08        96      8        6.24        8           1.6         15.18
    64      8        4.32        75      10       5.1         96      8        6.24        8           1.6         15.66

    """
  with_tool(() => {
    expect run_command(arguments) == CommandResult { stdout: listing, stderr: "5 of 152 trains\n" }
  })
}

test "--by chooses the measures and their order" with scenarios {
  arguments = "{shop} --turns 2:60 --best 3 --by size,spread"
  listing = """
    wheel1  pinion1  distance1   wheel2  pinion2  distance2   wheel3  pinion3  distance3   size        spread
    60      8        5.1         64      8        5.4         70      7        5.775       16.275      4/3
    64      8        5.4         60      8        5.1         70      7        5.775       16.275      4/3
    60      7        5.025       70      10       6           70      7        5.775       16.8        10/7

    """
  with_tool(() => {
    expect run_command(arguments) == CommandResult { stdout: listing, stderr: "3 of 92 trains\n" }
  })
}

test "--best lists every train if there are fewer" with scenarios {
  arguments = "--beats 1800 --escape 15 --pairs 2 --wheels 60-80 --pinions 8,10 --module 25.4/120"
    + " --distance 7-9.6 --by spread --best 100"
  listing = """
    wheel1  pinion1  distance1   wheel2  pinion2  distance2   spread
    60      8        2159/300    64      8        7.62        16/15
    64      8        7.62        60      8        2159/300    16/15
    60      8        2159/300    80      10       9.525       16/15
    64      8        7.62        75      10       2159/240    16/15
    75      10       2159/240    64      8        7.62        16/15
    80      10       9.525       60      8        2159/300    16/15
    75      10       2159/240    80      10       9.525       16/15
    80      10       9.525       75      10       2159/240    16/15
    75      8        10541/1200  64      10       4699/600    1.46484375
    64      10       4699/600    75      8        10541/1200  1.46484375
    80      8        1397/150    60      10       889/120     5/3
    60      10       889/120     80      8        1397/150    5/3

    """
  with_tool(() => {
    expect run_command(arguments) == CommandResult { stdout: listing, stderr: "12 of 12 trains\n" }
  })
}

test "a shortlist of the only train" with scenarios {
  with_tool(() => {
    expect run_command("--beats 1800/7 {one_pair} --best 9223372036854775807 --by size,spread")
      == CommandResult {
        stdout: "wheel1  pinion1  distance1   size        spread\n60      7        67/6        67/6        1\n",
        stderr: "1 of 1 train\n",
      }
  })
}

// ---- --keep

test "--keep finds a lost arbor" with scenarios {
  arguments = "{shop} --keep wheel1=80 --keep pinion2=10 --keep wheel3=70 --keep pinion3=7"
  listing = """
    wheel1  pinion1  distance1   wheel2  pinion2  distance2   wheel3  pinion3  distance3
    80      8        6.6         60      10       5.25        70      7        5.775
    80      10       6.75        75      10       6.375       70      7        5.775
    80      12       6.9         90      10       7.5         70      7        5.775

    """
  with_tool(() => {
    expect run_command(arguments) == CommandResult { stdout: listing, stderr: "3 trains\n" }
  })
}

test "the shortlist and its count cover only trains with the kept parts" with scenarios {
  arguments = "{shop} --keep pinion3=7 --turns 2:60 --best 3"
  listing = """
    wheel1  pinion1  distance1   wheel2  pinion2  distance2   wheel3  pinion3  distance3   pinion      spread      size
    60      8        5.1         64      8        5.4         70      7        5.775       7           4/3         16.275
    64      8        5.4         60      8        5.1         70      7        5.775       7           4/3         16.275
    64      8        5.4         75      10       6.375       70      7        5.775       7           4/3         17.55

    """
  with_tool(() => {
    expect run_command(arguments) == CommandResult { stdout: listing, stderr: "3 of 46 trains\n" }
  })
}

test "a pair's number and a kept part's teeth may have leading zeros" with scenarios {
  arguments = "{shop} --turns 03:600 --keep wheel01=080 --best 2 --by pinion"
  listing = """
    wheel1  pinion1  distance1   wheel2  pinion2  distance2   wheel3  pinion3  distance3   pinion
    80      8        6.6         60      8        5.1         64      8        5.4         8
    80      8        6.6         64      8        5.4         60      8        5.1         8

    """
  with_tool(() => {
    expect run_command(arguments) == CommandResult { stdout: listing, stderr: "2 of 202 trains\n" }
  })
}

test "every part may be kept" with scenarios {
  arguments = "{classic} --keep pinion3=8 --keep wheel3=80 --keep wheel1=80 --keep pinion2=10"
    + " --keep pinion1=10 --keep wheel2=75"
  listing = """
    wheel1  pinion1  distance1   wheel2  pinion2  distance2   wheel3  pinion3  distance3
    80      10       9           75      10       6.8         80      8        5.5

    """
  with_tool(() => {
    expect run_command(arguments) == CommandResult { stdout: listing, stderr: "1 train\n" }
  })
}

// Without the kept parts, this would have over six billion trains.
test "wide limits are quick when most parts are kept" with scenarios {
  arguments = "--beats 1800000 --escape 15 --pairs 5 --wheels 40-150"
    + " --pinions 6,7,8,9,10,11,12,13,14,15,16 --module 0.1 --distance 2-9"
    + " --keep pinion1=12 --keep wheel2=90 --keep wheel3=80 --keep pinion3=8"
    + " --keep wheel4=80 --keep pinion4=8 --keep wheel5=70 --keep pinion5=7"
  listing = """
    wheel1  pinion1  distance1   wheel2  pinion2  distance2   wheel3  pinion3  distance3   wheel4  pinion4  distance4   wheel5  pinion5  distance5
    48      12       3           90      6        4.8         80      8        4.4         80      8        4.4         70      7        3.85
    56      12       3.4         90      7        4.85        80      8        4.4         80      8        4.4         70      7        3.85
    64      12       3.8         90      8        4.9         80      8        4.4         80      8        4.4         70      7        3.85
    72      12       4.2         90      9        4.95        80      8        4.4         80      8        4.4         70      7        3.85
    80      12       4.6         90      10       5           80      8        4.4         80      8        4.4         70      7        3.85
    88      12       5           90      11       5.05        80      8        4.4         80      8        4.4         70      7        3.85
    96      12       5.4         90      12       5.1         80      8        4.4         80      8        4.4         70      7        3.85
    104     12       5.8         90      13       5.15        80      8        4.4         80      8        4.4         70      7        3.85
    112     12       6.2         90      14       5.2         80      8        4.4         80      8        4.4         70      7        3.85
    120     12       6.6         90      15       5.25        80      8        4.4         80      8        4.4         70      7        3.85
    128     12       7           90      16       5.3         80      8        4.4         80      8        4.4         70      7        3.85

    """
  with_tool(() => {
    expect run_command(arguments) == CommandResult { stdout: listing, stderr: "11 trains\n" }
  })
}

test "kept parts that can't give the rate or the speeds leave no train" with scenarios {
  message = "geartrain: no train within these limits gives 18000 beats per hour"
    + " with the parts that --keep names"
  with_tool(() => {
    for best in ["", " --best 3"] {
      expect run_command("{shop} --keep wheel2=73{best}")
        == CommandResult { exit_code: 1, stderr: "{message}\n" }
      expect run_command("{shop} --keep wheel1=80 --keep pinion1=10 --turns 1:10{best}")
        == CommandResult { exit_code: 1, stderr: "{message} and the speeds that --turns fixes\n" }
    }
  })
}

test "a kept part outside the limits leaves no train until they're widened" with scenarios {
  (kept, limit, wider, reason) = each(
    ("wheel1=56", "60-100", "56-100", "wheel1 is outside --wheels"),
    ("pinion1=9", "6,7,8,10,12", "6,7,8,9,10,12", "pinion1 isn't among --pinions"),
  )
  message = "geartrain: nothing fits pair 1, since --keep {reason} {limit}\n"
  with_tool(() => {
    expect run_command("{shop} --keep {kept}") == CommandResult { exit_code: 1, stderr: message }
    expect run_command("{shop.replace(limit, wider)} --keep {kept}").exit_code == 0
  })
}

test "points out a kept pinion that the shop can't cut, in the last pair too" with scenarios {
  message = "geartrain: nothing fits pair 3, since --keep pinion3 isn't among --pinions 6,7,8,10,12"
  with_tool(() => {
    expect run_command("{shop} --keep pinion3=9")
      == CommandResult { exit_code: 1, stderr: "{message}\n" }
  })
}

// ---- Mistakes, and lost output

test "exits with 2 for a mistake in the command" with scenarios {
  with_tool(() => {
    expect_refusal(one_pair, "--beats is needed")
    expect_refusal(shop.replace("--escape 15", "--escape 0"), "--escape: must be 1 or more")
    expect_refusal(
      "{shop} --distance 5-7",
      "--distance was given 2 times, but --pairs is 3: give it once, or once for each pair",
    )
    expect_refusal("{shop} --by size", "--by needs --best")
    expect_refusal("{shop} --best 5 --best 5", "--best was given twice")
    expect_refusal("{shop} --best 5 --by size --by spread", "--by was given twice")
    expect_refusal("{shop} --turns 4:60", "--turns names pair 4, but --pairs is 3")
    expect_refusal("{shop} --keep wheel4=80", "--keep names wheel4, but --pairs is 3")
    expect_refusal("{shop} --keep pinion2=10 --keep pinion2=10", "--keep names pinion2 twice")
    expect_refusal(
      "{shop} --keep distance1=6",
      "--keep must be a wheel or a pinion and its teeth, such as wheel1=80 or pinion3=7",
    )
    expect_refusal("--beats 1 --beats 2 {one_pair}", "--beats was given twice")
    expect_refusal(
      "--beats 18,000 {one_pair}",
      "--beats must be a number such as 18000, 0.15 or 25.4/120",
    )
    expect_refusal(
      "--beats 300 {one_pair} --module 2",
      "--module was given 2 times, but --pairs is 1: give it once, or once for each pair",
    )
  })
}

const eights = "--beats 30 --escape 15 --wheels 8 --pinions 8 --module 0.1 --distance 0-9"
const small_shop = "--escape 15 --wheels 60-100 --pinions 6,7,8 --module 0.15 --distance 5-8"

test "a train may have 100 pairs, and no more" with scenarios {
  with_tool(() => {
    expect run_command("{eights} --pairs 100").stderr == "1 train\n"
    expect run_command("--beats 18000 --pairs 100 {small_shop}") == CommandResult {
      exit_code: 1,
      stderr: "geartrain: no train within these limits gives 18000 beats per hour\n",
    }

    for arguments in ["{eights} --pairs 101", "--beats 6 --pairs 18000000 {small_shop}"] {
      expect_refusal(arguments, "--pairs must be a whole number from 1 to 100")
    }
  })
}

test "a reader that goes away ends the tool with 141" with scenarios {
  with_tool(() => {
    process = start_command(classic)
    process.close_output()
    expect process.wait_for_exit(1m) == 141
  })
}

// ---- Comparisons with the model

// How the limits are laid out on the command line.
type Layout = once | pair_by_pair | option_by_option

fn limit_options(pair: Drawn) -> List<Text> {
  pinions = pair.pinions().map(pinion => "{pinion}").join(",")
  [
    "--wheels {pair.fewest()}-{pair.most()}",
    "--pinions {pinions}",
    "--module {tenths(pair.module)}",
    "--distance {tenths(pair.nearest())}-{tenths(pair.farthest())}",
  ]
}

fn limit_arguments(pairs: [Drawn], layout: Layout) -> Text {
  options = match layout {
    :once => limit_options(pairs[0])
    :pair_by_pair => pairs.flat_map(pair => limit_options(pair))
    :option_by_option => [3, 2, 1, 0].flat_map(at => pairs.map(pair => limit_options(pair)[at]))
  }

  options.join(" ")
}

fn command_for(
  rate: (Int, Int),
  escape_teeth: Few,
  pairs: [Drawn],
  layout: Layout,
  parts: [(Text, Int)] = [],
  speeds: [model.Fixed] = [],
) -> Text {
  var command = "--beats {rate.0}/{rate.1} --escape {escape_teeth}"
    + " {limit_arguments(pairs, layout)} --pairs {pairs.size}"
  for (name, teeth) in parts { command.add(" --keep {name}={teeth}") }
  for speed in speeds {
    command.add(" --turns {speed.pair}:{speed.above}/{speed.below}")
  }

  command
}

fn model_row(pairs: [Drawn], train: Train) -> List<Text> {
  var cells = List<Text>()
  for at, pair in pairs {
    (wheel, pinion) = (train.wheels[at], train.pinions[at])
    hundredths = 5 * pair.module * (wheel + pinion)
    distance = "{hundredths / 100}.{(hundredths % 100).zero_pad(2)}"
    cells.append(["{wheel}", "{pinion}", "{distance.without_trailing_zeros()}"])
  }

  cells
}

fn rows_of(outcome: CommandResult) -> List<List<Text>> {
  outcome.stdout.lines()[1..].map(line => line.words().map(word => "{word}"))
}

// This covers what no proof does: that each argument reaches its own option, in the order given.
test "the command agrees with trying every train" (
  drawn: [Drawn; 3],
  count: FewPairs,
  escape_teeth: Few,
  layout: Layout,
  extra_beats: model.Slack,
) with scenarios {
  pairs = if layout is :once { List.filled(count, drawn[0]) } else { copy drawn[..count] }
  (sample, below) = model.sample_rate(pairs, escape_teeth)
  above = sample + extra_beats * below
  trains = model.trains_with_rate(above, below, escape_teeth, pairs)
  with_tool(() => {
    outcome = run_command(command_for((above, below), escape_teeth, pairs, layout))
    if trains.is_empty() {
      expect outcome.exit_code == 1 and outcome.stdout == ""
    } else {
      expect rows_of(outcome) == trains.map(train => model_row(pairs, train))
      expect outcome.exit_code == 0 and outcome.stderr == "{trains.size.with_noun("train")}\n"
    }
  })
}

test "with kept parts, the command agrees with trying every train" (
  drawn: [Drawn; 3],
  count: FewPairs,
  keepings: [(model.Keeping, model.Keeping); 3],
  first_speed: model.Fixing,
) with scenarios {
  pairs = drawn[..count]
  (above, below) = model.sample_rate(pairs, 1)
  parts = model.kept_parts(pairs, keepings)
  speeds = model.fixed_speeds(pairs, [first_speed, :free, :free])
  trains = model.trains_with_rate(above, below, 1, pairs)
    .filter(train => model.has_parts(train, parts) and model.turns_at(train, speeds))

  arguments = command_for((above, below), 1, pairs, :pair_by_pair, parts, speeds)
  with_tool(() => {
    (listed, ranked) = (run_command(arguments), run_command("{arguments} --best 1 --by size"))
    if model.ranked(trains, ["size"], pairs).first() is some(best) {
      expect listed.exit_code == 0 and ranked.exit_code == 0
      expect rows_of(listed) == trains.map(train => model_row(pairs, train))
      expect rows_of(ranked).map(row => copy row[..3 * count]) == [model_row(pairs, best)]
      expect ranked.stderr == "1 of {trains.size.with_noun("train")}\n"
    } else {
      expect listed.exit_code == 1 and listed.stdout == "" and ranked == listed
    }
  })
}
