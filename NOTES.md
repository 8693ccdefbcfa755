# Notes

## Rules that must always hold
1. Every train that's listed beats at exactly the rate that I asked for, and has exactly each speed
   that I fixed with `--turns`.
2. Every train that's listed can be made: it has my number of pairs, each wheel is in its range,
   each pinion is one that I can cut, and each center distance is in its range.
3. Without `--best`, no train that works is left out.
4. No train is listed twice.
5. My numbers are taken exactly as I wrote them. Nothing is rounded, however large or fine it is.
6. A mistake in my command is refused, and is never passed off as "no train works".
7. A shortlist has N different trains, or all that work, in rank order. No train that's left off it
   ranks ahead of one on it.
8. Every train that's listed has each part that I kept, in its place, with exactly those teeth.
9. A command with more than 100 pairs is refused.
10. Without `--best`, trains are printed as they're found, and memory doesn't grow with the list.

## Other rules
- A wheel that's no larger than its pinion is listed if the limits allow it.
- The same wheels or pinions in another order are another train, since they sit on other arbors.
- A pinion count that's listed twice counts once.
- The rate and the modules must be above 0, and a distance may be 0. A range that runs backward is a
  mistake in the command.
- A tooth count, or the N of `--best`, is a whole number from 1 to 2^63 - 1. Those have no other cap,
  so an absurd one may run silently or use up memory.
- A number has no sign, exponent or thousands separator.
- Giving `--beats`, `--escape`, `--pairs`, `--best` or `--by` twice is a mistake in the command.
- A speed must be above 0, and its pair must be from 1 to `--pairs`. Naming a pair twice is a
  mistake, even with the same rate. A speed that can't be met, or that contradicts the beat rate, is
  no mistake: no train works.
- `--keep` names a part in lowercase, with a number from 1 to `--pairs`. That number and the teeth
  are written like `--escape`, so `wheel01` is `wheel1`. A malformed value, an unknown part, or a part
  named twice, even with the same teeth, is a mistake.
- A train works only if it has all my kept parts, so the shortlist and the count cover just those.
  Kept parts that can't give the rate or the speeds, or that break their pair's limits, are no
  mistake: no train works.
- An unknown, empty or repeated measure is a mistake, and so is `--by` without `--best`. Measures
  are written in lowercase, with no spaces.
- A distance or a measure is printed as its shortest exact decimal, or as a fraction in lowest terms
  if it has none. A measure's column is as wide as a distance's.
- With no train, nothing goes to standard output, not even the heading. If nothing fits some pair,
  given its limits and its kept parts, the message names the first such pair. Otherwise it mentions
  each of `--keep` and `--turns` that was given. There's no count, even with `--best`.
