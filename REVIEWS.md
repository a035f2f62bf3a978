# Reviews

## 2027-01-09, at a36f7b5
I found no wrong answer and no panic. I found one bug, which is about time.

### What I tried
All of it went through a separate program that imports the package, built by `stet build`.
- 900 random jigs, compared with a new exact model in Python: verdicts, margins, forces, usages,
  total efforts, spare picks and 2,700 snaps. They were convex, concave, sheared, mirrored and far
  from the origin, with many ties, repeated pins, empty lists and friction from 0 to 50.
- 42,000 texts for `Fraction.parse` and `to_float`, and 6,000 floats for `from_float`.
- README.md's two examples and the demo, which print what they should.
- About 80 large jigs, timed while changing the load, the number of loads or the outline's digits.
  Up to four ran at once on four cores, so the times are rough.

### Bug: `choose_for_loads` takes minutes when the loads need hundreds of picks
**Input.** The outline is an ellipse, with corner i at (50 cos t, 30 sin t) for t = 2πi/1000, rounded
to three decimals. There are no contacts and no margin, and the general strength is 1. There's a
candidate with friction 3/10 at the middle of each of the 1,000 edges. Load j of ten is one push at
(0, 0), of (w cos u, w sin u) for u = 2πj/10, rounded to three decimals.

**Right answer.** `:borne` for w up to 200, in seconds. A thousand candidates and ten loads is the
size that README.md offers, and a user can't tell beforehand how many picks their loads will take.
At w = 200, balancing all ten loads on all 1,000 pins takes 2.5 s. With an eleventh push of
(0, -4000), the call shows in 1.2 s that the first ten are borne and that one isn't.

**What it did.** It answers `:borne`, but only after this long:

| w | 4 | 15 | 50 | 100 | 200 | 400 |
|-|-|-|-|-|-|-|
| Picks | 13 | 47 | 160 | 328 | 701 | overloaded |
| Time | 0.07 s | 0.6 s | 12 s | 66 s | 276 s | 0.15 s |

With the corners in floats, one push of (0, -370) takes 325 s, for 482 picks. A plain 100 by 60 plate
with 250 such candidates spread along each side takes 79 s, for four loads of 250 along the axes at
its center. Jigs of a few dozen pins aren't affected, so this is most likely to be met on a bed of
many weak pins, or by giving too low a strength.

### Known gaps, for the owner to decide
README.md or NOTES.md names each of these, so I don't count them as bugs.
1. **A well measured pin is refused when it's nearest to a corner** (the open question in NOTES.md).
   That's easy to meet on a round part. On a disc of radius 50 with a corner at every degree, a pin
   at the top, measured at (0, 50.002), is refused at a tolerance of 0.01, but (0, 49.998) is placed.
   So is (50, -0.002) refused on a plate whose bottom edge is listed with a point at (50, 0).
2. **Snapping can reverse a pin, with no warning.** On a strip of 100 by 0.01, a pin underneath that's
   measured at (50, 0.006) lands on top at a tolerance of 0.01. A weight that it bears then gives way.
3. **A wedge from rounding can hold an open jig.** `check` holds the ticket's tilted plate (case 6),
   though one end is open. Even a margin of 1/100 holds (0, 0), (3, 0.5), (2.7, 2.4), (-0.3, 2), a
   rectangle rounded to one decimal, with pins at the quarters of edges 0 and 2 and the middle of
   edge 3, and none on edge 1.
4. **`check_load` takes no margin,** so that wedge bears loads too. On the same tilted plate, a push of
   (0.985, 0.174) at (28, 15), out of the open end, is borne with usage 0.4 by pins of strength 10^6.
5. **Borne counts on squeezing and on ideal sharing.** Two pins of strength 100 and friction 3/10 that
   only touch a plate's sides bear a weight of 10, though it would fall unless they're clamped. Three
   such pins in a row, without friction, bear 300 only if each takes exactly a third.
6. **`check_load` takes minutes on thousands of unlike pins.** With a contact of friction 3/10 on each
   edge and a push of (0, -100), the ellipse above takes 138 s with 4,000 corners in floats. The gear
   in tests/large_jigs.tests, with 10,000 corners, takes 2.4 s at three decimals, but 150 s and 1.2 GB
   at six. README.md says that exact answers get longer, but its slowest example takes 16 s.
7. **A dozen picks beside a hundred contacts can take longer than README.md's 3 s.** Fifteen took 6 s,
   with snapped pins on an ellipse of 360 corners in floats.

## 2027-01-09, second review, at fb71407
I looked where the review above didn't. I found no wrong answer and no panic, and one more bug about
time. The bug and the gaps above are still open.

### What I tried
It all went through a separate program that imports the package. Times are rough, as up to four runs
shared four cores.
- 40,000 outlines on small grids, compared with a new exact model in Python. They had unreduced
  fractions, repeated corners, and edges that touch or overlap, and 11,130 were accepted.
- 42,000 calls that check or choose, often with several faults at once, for which refusal comes first.
- 3,000 jigs, comparing one call with another: a margin of 0 with none, an empty list of loads with
  `choose_with_margin`, and picks handed back to checking. Each jig was also moved, rescaled,
  mirrored or turned by a right angle, and listed in another order, which changed no verdict or usage.
- Times for 600 random choices for loads among up to 3,000 candidates (2 s at most), margins close to
  the greatest that holds, thousands of pushes in one load, thousands of loads, a spiral, a star
  and an outline of 100,000 corners.
- The largest and smallest Ints, as fractions, corners and edge numbers.

### Bug: `choose_for_loads` takes minutes on a toolpath, even for a few dozen picks
**Input.** The outline is an ellipse, with corner i at (50 cos t, 30 sin t) for t = 2πi/360. There
are no contacts, the margin is 1/100 and the general strength is 1. There's a candidate with friction
3/10 at the middle of each edge. A cutter goes once around: load j of n is one push of
(-10 sin u, 10 cos u) at (40 cos u, 20 sin u), for u = 2πj/n, rounded to three decimals.

**Right answer.** `:borne`, with about 37 picks, in seconds. README.md sets no limit on the number of
loads, and only warns of hundreds of picks or thousands of contacts. With corners at three decimals
and n = 3,600, choosing for every 36th load takes 3 s, and passing those 37 picks back as contacts
shows in 8 s that they bear all 3,600. So 11 s is enough for a right answer, with no pick spare. With
corners in floats, every 180th load gives one in 26 s.

**What it did.** It answers `:borne`, with 36 or 37 picks each time, but only after this long:

| Loads | 10 | 100 | 1,000 | 3,600 |
|-|-|-|-|-|
| Corners at three decimals | 0.4 s | 4 s | 31 s | 125 s |
| Corners in floats | 0.8 s | 10 s | 96 s | 374 s |

This is milder than the first review's bug, since the time only grows in step with the loads. With
pushes of 4 in place of 10, there are 15 picks, and 1,000 loads take 4 to 7 s.

### More known gaps, for the owner to decide
README.md or NOTES.md allows each of these, so I don't count them as bugs. The plate is 100 by 60.

8. **Choosing for loads can put a second pin in a hole that's taken, and count its strength twice.**
   Say the plate has holes under it at x = 20, 35, 50, 65 and 80, with pins of strength 100 in those
   at 20, 50 and 80. Offer all five holes as candidates, for a push of (0, -400) at (50, 30). It's
   borne with usage 4/5, by picking the holes at 20 and 80, though the two free ones would do as well.
   Built with one pin in each of its three holes, that jig has usage 4/3. NOTES.md lets two contacts
   share a point, but README.md doesn't warn of this.
9. **Pins have no width, so picks crowd together.** With candidates of strength 100 at every unit along
   the plate's bottom, a push of (0, -350) at (50, 30) gets x = 0.5, 1.5, 98.5 and 99.5. Real pins may
   not fit that close.
10. **Snapping can also reverse a pin across a narrow slot, in a thick part.** With a slot in the plate
    from x = 50 to 50.01, a pin on its left wall that's measured at x = 50.006 lands on the right wall,
    at a tolerance of 0.01. README.md's advice on the tolerance only speaks of the part's thickness.
11. **Snapping is slow at the size that README.md offers for checking.** Thirty thousand measured
    contacts on a gear of ten thousand corners take 168 s, and 3,000 on 3,000 take 6 s. The ticket's
    thousand on a thousand take under a second.
12. **`Fraction.parse` returns none for an exponent,** as in "1e-3" or "6.1E-17", which drawing programs
    and spreadsheets often write. README.md doesn't say which texts it reads.
