// The command line, and the request that it stands for.
import cli
import ./counts { Count, PairCount }
import ./fraction { Positive }
import ./kept { Kept, Part }
import ./measure { Measures }
import ./mistake { go_together }
import ./pair { Distances, Limits }
import ./ranking { Ranking }
import ./speed { Speed }
import ./teeth { Pinions, Span, Teeth }
import ./train { Request, Train }

// Lists the gear trains that give a watch an exact beat rate.
//
// Give each of --wheels, --pinions, --module and --distance either once, for all the pairs, or once
// for each pair, starting with the wheel that turns once an hour. Ranges include both ends. A rate,
// a module or a distance may be a decimal or a fraction.
//
// --turns keeps only the trains in which that pair's pinion turns exactly RATE times an hour. Give
// it once for each pair whose speed you want to fix.
//
// --keep names a part that you already have, as the table heads it, and only the other parts are
// searched for. Give it once for each such part. A kept part still has to be within its pair's
// --wheels or --pinions, and fit its --distance.
//
// --best prints only the best trains, best first, once the search has ended. --by says what's best,
// as one to three of these measures. The first decides, and each later one only breaks ties.
// - pinion: the teeth of the smallest pinion. More is better.
// - spread: the greatest wheel / pinion ratio divided by the least. Less is better.
// - size: the sum of the center distances. Less is better.
pub data Options {
  beats: Positive,            // beats per hour, such as 18000
  escape: Count,              // the escape wheel's teeth
  pairs: PairCount,           // how many pairs of a wheel and a pinion, from 1 to 100
  wheels: List<Span>,         // a wheel's teeth, such as 60-90
  pinions: List<Pinions>,     // the pinions that the shop can cut, such as 7,8,10
  module: List<Positive>,     // the tooth size, such as 0.15
  distance: List<Distances>,  // between centers, in the module's unit, such as 5.5-7
  turns: List<Speed>,         // a pinion's turns per hour, such as 2:60 for a seconds hand
  keep: List<Kept>,           // a part that you already have, such as wheel1=80 or pinion3=7
  best: Count?,               // print only the N best trains
  measures: Measures?,        // what's best, for --best (default: pinion,spread,size)
}

pub Options is cli.Cli {
  beats as "--beats RATE",
  escape as "--escape TEETH",
  pairs as "--pairs COUNT",
  wheels as "--wheels LOW-HIGH",
  pinions as "--pinions LIST",
  module as "--module SIZE",
  distance as "--distance LOW-HIGH",
  turns as "--turns PAIR:RATE",
  keep as "--keep PART=TEETH",
  best as "--best N",
  measures as "--by LIST"
}

// Whether the request has just what was given, with each pair's limits on that pair.
pub spec fn Options.asks_for(self, request: Request) -> Bool {
  request.beats_per_hour == @beats
    and request.escape_teeth == @escape.value
    and request.speeds == @turns
    and request.pairs.size == @pairs.value
    and every at, limits in request.pairs {
      given_for(at, @wheels) == limits.wheels
        and given_for(at, @pinions)?.counts == limits.pinions
        and given_for(at, @module) == limits.module
        and given_for(at, @distance) == limits.distances
        and @keeps(Part { gear: :wheel, pair: at + 1 }, limits.kept_wheel)
        and @keeps(Part { gear: :pinion, pair: at + 1 }, limits.kept_pinion)
    }
}

// Whether --keep gives the part these teeth, or doesn't name it if they're none.
spec fn Options.keeps(self, part: Part, teeth: Teeth?) -> Bool {
  count = teeth else return every kept in @keep { kept.part != part }
  @keep.has(Kept { part, teeth: count })
}

pub spec fn Options.has_parts_in(self, train: Train) -> Bool {
  every kept in @keep { kept.is_in(train) }
}

// Whether the train would meet the request if no part were kept.
spec fn works_from_scratch(request: Request, train: Train) -> Bool {
  request.is_timed_by(train) and every at, limits in request.pairs {
    limits.wheels.has(train.wheels[at])
      and limits.pinions.has(train.pinions[at])
      and limits.fits_distance(train.wheels[at] + train.pinions[at])
  }
}

// Whether there's a ranking just if --best was given, with the measures of --by or else the
// default.
pub spec fn Options.ranks_by(self, ranking: Ranking?) -> Bool {
  wanted = ranking else return @best is none
  @best?.value == wanted.count
    and if @measures is some(given) {
      wanted.measures == given.list
    } else {
      wanted.measures == [:pinion, :spread, :size]
    }
}

spec fn given_for<T: Exact>(at: Int, values: [T]) -> T? {
  values.get(if values.size == 1 { 0 } else { at })
}

pub fn Options.request(self) -> Request {
  proved require go_together(self)
  claim @asks_for(result)

  // No command can ask for so many pairs that they use up the memory.
  claim 1 <= result.pairs.size <= 100

  // Each train has every kept part. Keeping a part loses no train that has it, and lets in none
  // that breaks a limit.
  claim every train: Train {
    result.is_met_by(train) == (works_from_scratch(result, train) and @has_parts_in(train))
  }

  var pairs = List<Limits>()
  for at in 0..@pairs.value {
    pairs.push(Limits {
      wheels: for_pair(at, @wheels),
      pinions: for_pair(at, @pinions).counts,
      module: for_pair(at, @module),
      distances: for_pair(at, @distance),
      kept_wheel: @kept_teeth(Part { gear: :wheel, pair: at + 1 }),
      kept_pinion: @kept_teeth(Part { gear: :pinion, pair: at + 1 }),
    })
  }

  // allow(slow-guard): it runs once, over at most 100 speeds.
  Request { beats_per_hour: @beats, escape_teeth: @escape.value, pairs, speeds: @turns }
}

// Returns none if every train is to be listed.
pub fn Options.ranking(self) -> Ranking? {
  claim @ranks_by(result)

  best = try @best
  Ranking { count: best.value, measures: @measures?.list else [:pinion, :spread, :size] }
}

fn Options.kept_teeth(self, part: Part) -> Teeth? {
  @keep.first_where(kept => kept.part == part)?.teeth
}

// A limit that was given once serves every pair.
fn for_pair<T: Copy>(at: Size, values: [T]) -> T {
  proved require values.size == 1 or at < values.size

  if values.size == 1 { values[0] } else { values[at] }
}
