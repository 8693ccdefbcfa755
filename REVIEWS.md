# Reviews
Bugs 1 to 3 below have since been fixed, as has the order of `--turns`, and `--pairs` now has a cap.

## 2027-01-06, of 5430738 (after `--keep`)
I found no wrong answer and no panic. There are two bugs, and both are minutes of work where seconds
would do. Times are of `stet build`'s program, with up to four runs at once on four cores.

### Bugs
**1. Keeping the last wheels takes minutes, where keeping the first ones takes seconds.**

    tmp/main --beats 18000000 --escape 15 --pairs 6 --wheels 40-150 \
        --pinions 6,7,8,9,10,11,12,13,14,15,16 --module 0.1 --distance 2-9 \
        --keep wheel4=121 --keep wheel5=143 --keep wheel6=91

- Right: 5,400 trains, in seconds. Every pair has the same limits, so keeping those counts as wheels
  1 to 3 asks for the same trains with their pairs reordered, and that takes 1.9 s. README.md says
  that kept parts aren't searched for, and that it's the lost parts that multiply the work.
- Seen: 5,400 trains, in 159 s.
- Likewise, 77, 78 and 66 take 2.2 s as wheels 1 to 3, and 71 s as wheels 4 to 6. With `--pairs 5
  --beats 1800000`, the limits of the ticket's case 4, 121 and 143 take 0.26 s as wheels 1 and 2,
  and 15 s as wheels 4 and 5.

**2. A rate with a prime that no fitting wheel has can take minutes to rule out.**

    tmp/main --beats 74700 --escape 15 --pairs 7 --wheels 40-150 \
        --pinions 6,8,10,12,14,16,18,20,22,24,26,28,30,32,34,36,38,40 --module 0.2 --distance 9

- Right: exit code 1, at once. The rate is 83 × 900, so it needs a wheel of 83. Each pair has 90
  teeth in all and an even pinion, so only the even wheels from 50 to 84 fit. README.md says that "a
  rate that needs a prime factor which the gears can't supply is settled at once, unless a wheel's
  range spans more than 10,000 teeth". `--beats 80100`, which is 89 × 900, takes 5 ms.
- Seen: exit code 1, after 314 s of silence. With `--pairs 6 --beats 24900`, it's 19 s.

### For the owner to decide
README.md or NOTES.md names each of these gaps.
- **A kept pinion that the shop can't cut gives no train.** README.md's lost arbor, with `--pinions
  6,8,10,12`, exits with 1 because the sound pinion 3 has 7 teeth, though the shop could cut all
  three replacement arbors. The message says why. But the ticket asks to "just add the parts that
  survive", each "used as it is". A kept wheel outside `--wheels` goes the same way. This is the
  open question in NOTES.md.
- **Lost pinions get slow before the seven that README.md warns of,** if the list is long. Take bug
  1's limits with `--beats 1800000`, and keep the wheels 96, 90, 80, 80, 75 and 70. The six pinions
  take 0.3 s with every count from 6 to 16, 78 s up to 30, and didn't end in 150 s up to 40.
- **A very wide `--wheels` loses the shortcut for primes.** `--beats 1800390 --escape 15 --pairs 5
  --module 0.1 --distance 0-9999`, with the pinions 6 to 16, takes 0.05 s with `--wheels 1-10000`.
  With `1-10002` it didn't end in 60 s. Someone could write such a range to mean "any wheel".
- **`--pairs` has no cap.** `--pairs 1000000000` had taken 6 GB when I stopped it after 3 s.

### What I tried
- 8,000 random commands of one to five pairs, against a separate model that tries every train with
  exact fractions. They mixed `--keep`, `--turns`, `--best`, `--by`, limits for each pair, shuffled
  options, counts up to 2^63 - 1, and distances on an end or a hair past it. The rows, their order,
  the counts, the exit codes and what the "no train" messages mention all agreed.
- 6,000 random commands of three to six pairs, with wide limits and most parts kept, some of them
  miscounted. The slowest took 8 s, and had two million trains.
- About 45 odd commands, most with a malformed, repeated, huge or non-UTF-8 value. Each got the right
  exit code.
- A full disk, a limit on a file's size, closed output, a reader that waits 35 s, and a pipe that's
  already full, blocking or not. No row was lost without a failing exit, or held back.

## 2027-01-06, of b6d4f77 (a second look, mostly at `--turns` and `--best`)
I found no wrong answer and no panic. There's one new bug, again of speed. The code hasn't changed,
so bugs 1 and 2 are still open. Times are taken as above, unless they're of a release.

### Bugs
**3. With a fixed speed, two stages that each take under a second can take minutes together.**

    tmp/main --beats 18000 --escape 15 --pairs 6 --wheels 40-150 --pinions $(seq -s, 6 40) \
        --module 0.1 --distance 5-7 --distance 5-7 \
        --distance 5-5.2 --distance 5-5.2 --distance 5-5.2 --distance 5-5.2 --turns 2:12 --best 3

- Right: 3 of 3,321,216 trains, in seconds. Pairs 1 and 2 alone (`--beats 360`) give 744 trains at
  once, and pairs 3 to 6 alone (`--beats 1500`) give 4,464 in 0.5 s. The trains are just each of the
  first with each of the second, which is 5 s of work at README.md's 700,000 a second. Putting the
  four narrow distances first, with `--turns 4:50`, asks for the same trains with their stages
  swapped, and takes 8 s.
- Seen: the right count, after 155 s of silence. A release took 176 s, and 10 s when swapped.
- With `4-7` for both `5-7`, it didn't end in 280 s, and takes 19 s when swapped. The plain list is
  slow too: with `5-6` and no `--best`, it takes 77 s, and 7 s when swapped.

### For the owner to decide
- **The order of the `--turns` options changes the time,** though README.md lets them come in any
  order. Take `--beats 51590808 --escape 15 --pairs 6 --wheels 40-150 --pinions $(seq -s, 6 20)
  --module 0.1 --distance 1-12 --best 3`. With `--turns 4:716539/60 --turns 5:716539/5 --turns
  6:8598468/5`, a release takes 7 s, and with those three reversed, 49 s. I found no case that took
  minutes, so I don't count it as a bug.
- **`--turns` makes an absurdly long train much dearer.** `--beats 30 --escape 15 --pairs 1000
  --wheels 8 --pinions 8 --module 0.1 --distance 0-9` finds its one train in under a second, and in
  122 s with `--turns 1:1`. README.md names the look ahead's stack as a limit, but I didn't reach it:
  10,000 pairs of one tooth, with `--turns 9999:1`, ended well, in 2.3 GB. A cap on `--pairs` would
  settle both.
- **A long fraction pushes the later columns out from under their headings.** Take `--beats 18000
  --escape 15 --pairs 3 --wheels 60-100 --pinions 6,7,8,10,12 --distance 5-9 --best 3 --by
  size,spread`, with the modules `25.4/121`, `25.4/137` and `25.4/163`. A size of 22721189/1228205
  moves the spread five places right. The cells stay apart, as README.md says.

### What I tried
- 3,000 random commands of 6 to 14 pairs, in a release, against a separate model that tries every
  train with exact fractions. Each pair had its own limits, and all but four pairs were kept. They
  had from no speeds to one on every pair, in any order, gears that slow the train, `--option=value`,
  names like `wheel01`, and `--best` up to 2^63 - 1. Each had a train by design. The rows, their
  order, the measures and the counts all agreed.
- 9,500 random commands of three to six pairs, with wide limits and up to three speeds, for their
  time alone. All but one ended, or had printed 60,000 rows, within 5 s. That one had printed 20,000.
- About 80 commands picked to be slow, many compared with their stages or speeds reordered.
- README.md's figures, which held: about 430,000 trains a second listed, 770,000 ranked, and 470
  bytes for each of 500,000 rows. Memory stayed under 1 MB while a reader stalled for 200 s.
- A reader that waits 330 s, with the count in the same pipe; a terminal that's paused, with the
  program stopped and resumed; four runs that append to one file; and standard error closed or full.
  No row was lost or torn. A terminal that hangs up gives 101.
- SIGINT, SIGTERM and SIGHUP while it lists, ranks or waits for a reader. Each ended it at once.
