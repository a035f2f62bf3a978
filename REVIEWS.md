# Reviews

## 2027-01-09, at a36f7b5
I found no wrong answer and no panic. I found one bug, which is about time.

### What I tried
All of it went through a separate program that imports the package, built by `stet build`.
- 900 random jigs, compared with a new exact model in Python: verdicts, margins, forces, usages,
  total efforts, spare picks and 2,700 snaps. They were convex, concave, sheared, mirrored and far
  from the origin, with many ties, repeated pins, empty lists and friction from 0 to 50.
- 42,000 texts for `Fraction.parse` and `to_float`, and 6,000 floats for `from_float`.
- README.md's two examples and the demo, which print what they should.
- About 80 large jigs, timed while changing the load, the number of loads or the outline's digits.
  Up to four ran at once on four cores, so the times are rough.

### Bug: `choose_for_loads` takes minutes when the loads need hundreds of picks
**Input.** The outline is an ellipse, with corner i at (50 cos t, 30 sin t) for t = 2πi/1000, rounded
to three decimals. There are no contacts and no margin, and the general strength is 1. There's a
candidate with friction 3/10 at the middle of each of the 1,000 edges. Load j of ten is one push at
(0, 0), of (w cos u, w sin u) for u = 2πj/10, rounded to three decimals.

**Right answer.** `:borne` for w up to 200, in seconds. A thousand candidates and ten loads is the
size that README.md offers, and a user can't tell beforehand how many picks their loads will take.
At w = 200, balancing all ten loads on all 1,000 pins takes 2.5 s. With an eleventh push of
(0, -4000), the call shows in 1.2 s that the first ten are borne and that one isn't.

**What it did.** It answers `:borne`, but only after this long:

| w | 4 | 15 | 50 | 100 | 200 | 400 |
|-|-|-|-|-|-|-|
| Picks | 13 | 47 | 160 | 328 | 701 | overloaded |
| Time | 0.07 s | 0.6 s | 12 s | 66 s | 276 s | 0.15 s |

With the corners in floats, one push of (0, -370) takes 325 s, for 482 picks. A plain 100 by 60 plate
with 250 such candidates spread along each side takes 79 s, for four loads of 250 along the axes at
its center. Jigs of a few dozen pins aren't affected, so this is most likely to be met on a bed of
many weak pins, or by giving too low a strength.

### Known gaps, for the owner to decide
README.md or NOTES.md names each of these, so I don't count them as bugs.
1. **A well measured pin is refused when it's nearest to a corner** (the open question in NOTES.md).
   That's easy to meet on a round part. On a disc of radius 50 with a corner at every degree, a pin
   at the top, measured at (0, 50.002), is refused at a tolerance of 0.01, but (0, 49.998) is placed.
   So is (50, -0.002) refused on a plate whose bottom edge is listed with a point at (50, 0).
2. **Snapping can reverse a pin, with no warning.** On a strip of 100 by 0.01, a pin underneath that's
   measured at (50, 0.006) lands on top at a tolerance of 0.01. A weight that it bears then gives way.
3. **A wedge from rounding can hold an open jig.** `check` holds the ticket's tilted plate (case 6),
   though one end is open. Even a margin of 1/100 holds (0, 0), (3, 0.5), (2.7, 2.4), (-0.3, 2), a
   rectangle rounded to one decimal, with pins at the quarters of edges 0 and 2 and the middle of
   edge 3, and none on edge 1.
4. **`check_load` takes no margin,** so that wedge bears loads too. On the same tilted plate, a push of
   (0.985, 0.174) at (28, 15), out of the open end, is borne with usage 0.4 by pins of strength 10^6.
5. **Borne counts on squeezing and on ideal sharing.** Two pins of strength 100 and friction 3/10 that
   only touch a plate's sides bear a weight of 10, though it would fall unless they're clamped. Three
   such pins in a row, without friction, bear 300 only if each takes exactly a third.
6. **`check_load` takes minutes on thousands of unlike pins.** With a contact of friction 3/10 on each
   edge and a push of (0, -100), the ellipse above takes 138 s with 4,000 corners in floats. The gear
   in tests/large_jigs.tests, with 10,000 corners, takes 2.4 s at three decimals, but 150 s and 1.2 GB
   at six. README.md says that exact answers get longer, but its slowest example takes 16 s.
7. **A dozen picks beside a hundred contacts can take longer than README.md's 3 s.** Fifteen took 6 s,
   with snapped pins on an ellipse of 360 corners in floats.
