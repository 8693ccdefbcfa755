# Notes

## Rules that must always hold
1. Every train that's listed works. It beats at exactly the rate that I asked for, and has my number
   of pairs, exactly each speed that I fixed, and each part that I kept, in its place, with exactly
   those teeth. Each wheel is in its range, each pinion is one that I can cut, and each center
   distance is in its range.
2. Without `--best`, every train that works is listed exactly once. Trains are printed as they're
   found, and memory doesn't grow with the list.
3. A shortlist has N different trains, or all that work, in rank order. No train that's left off it
   ranks ahead of one on it.
4. My numbers are taken exactly as I wrote them. Nothing is rounded, however large or fine it is.
5. A mistake in my command, such as more than 100 pairs, is refused, and is never passed off as "no
   train works".

## Other rules
- A wheel that's no larger than its pinion is listed if the limits allow it.
- The same wheels or pinions in another order are another train, since they sit on other arbors.
- A pinion count that's listed twice counts once.
- The rate and the modules must be above 0, and a distance may be 0.
- A tooth count, or the N of `--best`, is a whole number from 1 to 2^63 - 1. Those have no other cap,
  so an absurd one may run silently or use up memory.
- A number has no sign, exponent or thousands separator. It may have leading zeros, so `wheel01` is
  `wheel1`.
- Parts and measures are named in lowercase, with no spaces.
- Naming a pair twice in `--turns`, or a part twice in `--keep`, is a mistake even if the two agree.
- Kept parts that can't give the rate or the speeds are no mistake: no train works.
- A distance or a measure is printed as its shortest exact decimal, or as a fraction in lowest terms
  if it has none. A measure's column is as wide as a distance's. A cell that's too wide pushes the
  later ones along.
- With no train, nothing goes to standard output, not even the heading. If nothing fits some pair,
  given its limits and its kept parts, the message names the first such pair. Otherwise it mentions
  each of `--keep` and `--turns` that was given. There's no count, even with `--best`.
