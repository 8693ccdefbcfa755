# Notes

## Open questions
- **Must a wheel have more teeth than its pinion?** SPEC.md calls wheels large and pinions small,
  but gives only two reasons to reject a pair, and says that no valid combination is missed. So a
  wheel that is no larger than its pinion is listed if the given limits allow it.
- **Does each pair have its own pinion counts?** A shop's cutters depend on the module, so each
  pair may be given its own. One list can also serve them all.
- **Should absurd sizes be refused?** SPEC.md sets no limits, so none is set. But millions of pairs
  can use up memory, and wheels are tried one by one, so a rate of 3 * 10^16 with wheels up to
  2^63 - 1 runs silently. A cap on each would turn those into mistakes in the command.

## Rules that must always hold
1. Every train that's listed beats at exactly the rate that I asked for.
2. Every train that's listed can be made: it has my number of pairs, each wheel is in its range,
   each pinion is one that I can cut, and each center distance is in its range.
3. No train that works is left out.
4. No train is listed twice.
5. My numbers are taken exactly as I wrote them. Nothing is rounded, however large or fine it is.
6. A mistake in my command is refused, and is never passed off as "no train works".

## Other rules
- The same wheels or pinions in another order are another train, since they sit on other arbors.
- A pinion count that's listed twice counts once.
- The rate and the modules must be above 0, and a distance may be 0. A range that runs backward is a
  mistake in the command.
- A tooth count, or the number of pairs, is a whole number from 1 to 2^63 - 1. Only memory limits
  the pairs further. It can grow as the square of their number: 2,000 pairs may take 250 MB.
- A number has no sign, exponent or thousands separator.
- Giving `--beats`, `--escape` or `--pairs` twice is a mistake in the command.
- A distance is printed as its shortest exact decimal, or as a fraction in lowest terms if it has
  none.
- With no train, nothing goes to standard output, not even the heading. If some pair has no wheel and
  pinion that fit its distance, the message names the first such pair.
