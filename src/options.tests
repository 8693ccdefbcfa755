import ./helpers { limits, number, request_for, span }

fn options_of(line: Str) -> Options {
  options = cli.parse<Options>("geartrain", line.words().list())
  mistake.check(options)
  options
}

fn request_of(line: Str) -> Request { options_of(line).request() }

const valid =
  "--beats 18000 --escape 15 --pairs 2 --wheels 60-90 --pinions 8 --module 1 --distance 9"

fn ranking_of(more: Str) -> Ranking? { options_of("{valid} {more}").ranking() }

// Returns the message for the valid command line, with one part of it replaced.
fn refusal(part: Str, replacement: Str) -> Text {
  _ = options_of(valid.replace(part, replacement)) catch e { return "{e}" }
  "accepted"
}

test "an option that's given once serves every pair, and otherwise they go in order" {
  line = "--beats 18000.5 --escape 15 --pairs 2 --pinions 10,8 --distance 5.5-7"
    + " --wheels 60-90 --module 0.15 --wheels 80 --module 1/8"
  pairs = [
    limits(span(60, 90), [10, 8], "0.15", "5.5", "7"),
    limits(span(80, 80), [10, 8], "1/8", "5.5", "7"),
  ]
  expect request_of(line) == request_for("18000.5", 15, pairs)
}

test "each pair may have its own pinions and distances" {
  expect request_of("{valid} --pinions 6,7 --distance 0-1/3").pairs
    == [limits(span(60, 90), [8], "1", "9", "9"), limits(span(60, 90), [6, 7], "1", "0", "1/3")]
}

test "an option that's missing, or given for only some pairs, is refused" {
  expect refusal("--module 1", "") == "--module is needed"
  expect refusal("--pairs 2", "--pairs 3 --wheels 70")
    == "--wheels was given 2 times, but --pairs is 3: give it once, or once for each pair"
  expect refusal("--pairs 2", "--pairs 1 --pinions 7")
    == "--pinions was given 2 times, but --pairs is 1: give it once, or once for each pair"
}

test "nothing may be zero but a distance" {
  expect refusal("--beats 18000", "--beats 0") == "--beats: must be more than 0"
  expect refusal("--escape 15", "--escape 0") == "--escape: must be 1 or more"
  expect refusal("--pairs 2", "--pairs 0") == "--pairs must be a whole number from 1 to 100"
  expect refusal("--module 1", "--module 0.0") == "--module: must be more than 0"
}

test "a bad range or list is refused" {
  expect refusal("60-90", each("90-60", "0-9", "60-", "-60", "6.5", "1-2-3", "9".repeat(19)))
    == "--wheels must be a tooth count such as 80, or a rising range such as 60-90"
  expect refusal("--pinions 8", "--pinions={each("", "0", "7,", "7,,8", "6-8", "7.5")}")
    == "--pinions must be tooth counts with commas between them, such as 7,8,10"
  expect refusal("--distance 9", "--distance={each("7-5.5", "-1-5", "5-", "5,5")}")
    == "--distance must be a distance such as 6.75, or a rising range such as 5.5-7"
}

test "a count of teeth or pairs is plain digits" {
  (option, count, hint) =
    each(("--escape", "15", "such as 3 or 15"), ("--pairs", "2", "from 1 to 100"))
  bad = each("+{count}", "-{count}", "{count}.0", "1e1", "1,000", "", "9223372036854775808")
  expect refusal("{option} {count}", "{option}={bad}") == "{option} must be a whole number {hint}"
}

test "of several mistakes, the same one is always reported" {
  mistakes = [
    ("--turns 3:60", "--turns names"),
    ("--keep wheel3=80", "--keep names"),
    ("--wheels 70 --wheels 80", "--wheels was"),
    ("--pinions 7 --pinions 6", "--pinions was"),
    ("--module 2 --module 3", "--module was"),
    ("--distance 8 --distance 7", "--distance was"),
    ("--by size", "--by needs"),
  ]
  first = each(0..mistakes.size)
  more = mistakes[first..].reversed().map(((option, _)) => "{option}").join(" ")
  expect refusal("--pairs 2", "--pairs 2 {more}").starts_with(mistakes[first].1)
}

test "speeds may be given for several pairs, in any order" {
  expect request_of("{valid} --turns 2:60 --turns 01:15/2").speeds == [
    Speed { pair: 2, turns_per_hour: number("60") },
    Speed { pair: 1, turns_per_hour: number("15/2") },
  ]
}

test "a malformed speed is refused" {
  bad = each(
    "",
    "2",
    "2:",
    ":60",
    "0:60",
    "+2:60",
    "2.0:60",
    "2:0",
    "2:0/3",
    "2:-6",
    "2:1/0",
    "2:6:0",
  )
  expect refusal("--pairs 2", "--pairs 2 --turns={bad}")
    == "--turns must be a pair from 1 up, a colon and a rate above 0, such as 2:60"
}

test "a speed for a pair that's missing, or has one already, is refused" {
  expect refusal("--pairs 2", "--pairs 2 --turns 3:60") == "--turns names pair 3, but --pairs is 2"
  expect refusal("--pairs 2", "--pairs 2 --turns 1:8 --turns 2:60 --turns {each("1:8", "01:9")}")
    == "--turns names pair 1 twice"
}

test "each kept part goes to its own pair, in any order" {
  pairs = request_of("{valid} --keep pinion2=8 --keep wheel01=080 --keep wheel2=75").pairs
  expect pairs.map(pair => pair.kept_wheel) == [80, 75]
  expect pairs.map(pair => pair.kept_pinion) == [none, 8]
}

test "a malformed kept part is refused" {
  bad_parts = ["", "1", "wheel", "Wheel1", "wheels1", "distance1", "wheelpinion1", "wheel1,wheel2"]
  bad_counts = ["", "0", "+1", "-1", "1.0", "1e0", "1,2", "1-2", "1=1", "9223372036854775808"]
  values = bad_parts.map(part => "{part}=8")
    + bad_counts.map(count => "pinion{count}=8")
    + bad_counts.map(count => "wheel1={count}")
  for bad in values + ["", "wheel1", "wheel1:80"] {
    expect refusal("--pairs 2", "--pairs 2 --keep={bad}")
      == "--keep must be a wheel or a pinion and its teeth, such as wheel1=80 or pinion3=7"
  }
}

test "a kept part that's missing, or named twice, is refused" {
  expect refusal("--pairs 2", "--pairs 2 --keep pinion3=8")
    == "--keep names pinion3, but --pairs is 2"
  again = each("wheel1=80", "wheel01=81")
  expect refusal("--pairs 2", "--pairs 2 --keep wheel1=80 --keep pinion1=8 --keep {again}")
    == "--keep names wheel1 twice"
}

test "--best ranks by pinion, spread and size, unless --by says otherwise" {
  expect ranking_of("") is none
  expect ranking_of("--best 5") == Ranking { count: 5, measures: [:pinion, :spread, :size] }
  expect ranking_of("--by size,pinion --best 9223372036854775807")
    == Ranking { count: Int.max_value(), measures: [:size, :pinion] }
}

test "a bad --best is refused" {
  expect refusal("--pairs 2", "--pairs 2 --best 0") == "--best: must be 1 or more"
  expect refusal(
    "--pairs 2",
    "--pairs 2 --best={each("", "+5", "-5", "5.0", "9223372036854775808")}",
  ) == "--best must be a whole number such as 3 or 15"
}

test "an unknown, empty or repeated measure is refused" {
  bad = each("", ",", "size,", ",size", "size,,pinion", "Size", "teeth", "size,spread,size")
  expect refusal("--pairs 2", "--pairs 2 --best 5 --by={bad}")
    == "--by must be one to three of pinion, spread and size, with commas between them and no repeats"
}
