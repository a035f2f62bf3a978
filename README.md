# pins
Decides whether contacts around a flat shape stop every small slide and turn. You get a motion that escapes, or positive contact forces that balance, or a warning that the grip is too slight for the margin that you gave. Given a load, it says whether the pins bear it, and what each one bears. It can also pick extra pins from a list of candidates, and put measured pins exactly on the outline. It's for designing jigs and grippers, and all of its answers are exact.

Add it to a Stet program with `stet add DIR jigs/pins`, where DIR is this folder.

```stet
import jigs/pins { Contact, Fraction, Load, Point, Push, RatedContact, Shape }

fn pin(x: Int, y: Int) -> Contact { Contact { at: Point.whole(x, y) } }

fn main() {
  square = Shape([(0, 0), (4, 0), (4, 4), (0, 4)].map(((x, y)) => Point.whole(x, y)))
  contacts = [pin(1, 0), pin(3, 4), pin(0, 1)]
  margin = Fraction(1, 100)

  match pins.check_with_margin(square, contacts, margin) {
    :held(forces) => Console.print("held by {forces}")
    :loose(motion) => Console.print("it's loose, and may {motion}")
    :escapes(motion) => Console.print("it can {motion}")  // it can slide along (1, 0)
  }

  match pins.choose_with_margin(square, contacts, [pin(2, 0), pin(4, 1), pin(4, 3)], margin) {
    :held(chosen, _) => Console.print("add candidates {chosen}")  // add candidates [2]
    :loose(motion) => Console.print("even with them all, it's loose, and may {motion}")
    :escapes(motion) => Console.print("even with them all, it can {motion}")
  }

  // With enough friction, two fingers will do.
  fingers = [pin(1, 0), pin(2, 4)].map(finger => Contact { ..finger, friction: Fraction(3, 10) })
  if pins.check_with_margin(square, fingers, margin) is :held(forces) {
    Console.print("held by {forces}")  // held by [(1/4, 1), (-1/4, -1)]
  }

  // Pins with a strength of 10 bear a cut. One could have its own, as in `strength: Fraction(5)`.
  jig = (contacts[..] + [pin(4, 3)]).map(contact => RatedContact { contact })
  cut = Load { pushes: [Push { at: Point.whole(1, 4), x: Fraction(2), y: Fraction(-6) }] }
  match pins.check_load(square, jig, Fraction(10), cut) {
    :borne(balance) => Console.print("usage {balance.usage}, by {balance.forces}")  // usage 3/5
    :overloaded(balance) => Console.print("it needs {balance.usage} times the strength")
    :gives_way(motion) => Console.print("it gives way, and will {motion}")
  }
}
```
demo/main.stet is a longer example, which designs a jig for a bracket and makes it bear a cut.

| Call | What it does |
|-|-|
| `Fraction(3)`, `Fraction(1, 3)`, `Fraction.parse("0.25")`, `Fraction.from_float(x)` | Make an exact number of any size. It has `add`, `sub`, `mul`, `div`, `compare` and `to_float`. |
| `Point(x, y)`, `Point.whole(3, 4)` | Make a point from Fractions or from Ints. |
| `Shape(corners)` | Makes a polygon, convex or not, listed in either direction. It fails with `BadShape` if the outline has fewer than three corners, or crosses or touches itself. |
| `shape.point_on_edge(edge, share)` | Returns a point exactly on an edge. Use it or `snap` for sloping edges, since a rounded point is off the boundary. |
| `Contact { at, friction }` | A pin that can push but not pull. The coefficient of friction is 0 if you leave it out. |
| `check_with_margin(shape, contacts, margin)` | Returns `:held(forces)`, with a force for each contact, or `:loose(motion)`, or `:escapes(motion)`. |
| `choose_with_margin(shape, contacts, candidates, margin)` | Returns `:held(chosen, forces)`, with the picks' positions and forces for the contacts and then the picks. If no picks would do, it returns `:loose(motion)` or `:escapes(motion)`, for the contacts and all the candidates together. |
| `check(shape, contacts)`, `choose(shape, contacts, candidates)` | The same with a margin of 0, so they have no `:loose`. |
| `Push { at, x, y }`, `Load { pushes, torque }` | A force at any point, on the shape or off it, and any number of those that act together with a torque. The torque is 0 if you leave it out. |
| `RatedContact { contact, strength }` | A contact that bears loads. Leave out its strength to use the general one. The calls above take just its `contact`. |
| `check_load(shape, contacts, strength, load)` | Returns `:borne(balance)`, `:overloaded(balance)` or `:gives_way(motion)`. A `Balance` has the `usage`, and `forces` in the load's units and the contacts' order. |
| `choose_for_loads(shape, contacts, candidates, strength, loads, margin)` | Returns `:borne(chosen, balances)`, with the picks' positions and a balance for each load, whose forces are for the contacts and then the picks. The margin can be left out. It passes over a candidate whose hole is taken (see "Loads"). If no picks would do, it answers for the contacts and all the other candidates together: `:escapes(motion)` or `:loose(motion)` if there's a margin that they don't hold by, or else `:gives_way(position, motion)` or `:overloaded(position, usage)` for the first load that isn't borne. |
| `snap(shape, contacts, tolerance)`, `snap_rated(shape, contacts, tolerance)` | Return the same contacts in the same order, each moved to the nearest point of the outline. The second is for `RatedContact`s. See "Measured pins" below. |

A negative margin fails with `BadMargin`, before any contact is looked at. All six calls that check or choose fail with `BadContact` for a contact or candidate that's off the boundary, is exactly on a corner or has negative friction. After those, a strength of 0 or less fails with `BadStrength`, which is `:general`, `:contact(position)` or `:candidate(position)`, in that order. A `Force` has `x`, `y` and `torque`. A `Motion` has `x`, `y` and `turn`, and `center()` and `velocity_at(point)`. Torques and turns are counterclockwise, with y pointing up.

## Numbers in text
`Fraction.parse` reads these exactly, each with an optional `+` or `-` in front:
- A whole number, such as "12", or a decimal, such as "0.25", ".5" or "12.".
- Either of those with an exponent, which is `e` or `E`, an optional sign and one or more digits, as in "1e-3" or "6.1E-17".
- A ratio of two whole numbers, such as "1/3". The second can't be 0 or have a sign, and neither can have an exponent.

It returns none for anything else, including spaces and commas, and for a number with more than 5,000 digits, unless you pass another `max_digits`. A number with an exponent also has to be within that limit when it's written out, so "1e999999999" is turned down at once.

## Measured pins
A pin that's measured on a sloping edge is almost never exactly on it, so checking refuses it. Snap it first, with a tolerance for how far it may move.

```stet
import jigs/pins { Contact, Fraction, Point, RatedContact, Shape }

fn decimal(text: Str) -> Fraction { Fraction.parse(text) else panic("that's a number") }

fn main() {
  triangle = Shape([(0, 0), (30, 0), (0, 10)].map(((x, y)) => Point.whole(x, y)))
  measured = [("10", "6.667"), ("20", "-0.004")].map(((x, y)) => Contact {
    at: Point(decimal(x), decimal(y)),
  })

  contacts = pins.snap(triangle, measured, decimal("0.01"))
  Console.print("{contacts.map(contact => contact.at)}")  // [(99999/10000, 66667/10000), (20, 0)]
  if pins.check_with_margin(triangle, contacts, Fraction(1, 100)) is :escapes(motion) {
    Console.print("it can {motion}")  // it can slide along (-1, 1/3)
  }

  // Contacts with strengths snap the same way. The second of these is 0.004 from the outline.
  rated = measured.map(contact => RatedContact { contact, strength: Fraction(50) })
  _ = pins.snap_rated(triangle, rated, decimal("0.001")) catch refusal {
    Console.print("{refusal}")  // contact 1 is farther from the outline than the tolerance
  }
}
```
Nearest is by true straight-line distance, from inside the shape or outside it, and the new points are exact. Of equally near points, you get the one on the lowest-numbered edge. A contact may move by exactly the tolerance, which may be 0, and one that's already inside an edge comes back unchanged. Friction and strength are kept as given, for checking to judge.

A negative tolerance fails with `BadTolerance`. Otherwise the first contact that can't be placed fails with `BadSnap`, which has its `position` and a `fault`. That's `:too_far` if it's farther from the outline than the tolerance, or else `:nearest_to_corner` if it would land exactly on a corner, where checking would refuse it.

**Answers are then about the moved contacts,** and not about where you measured them. A move is slight, but it can decide a grip that only just holds, so check with a margin.

**On a thin part, a badly measured pin can land on the wrong face,** and then pushes the opposite way. Close to a corner, it can land on the neighboring edge too. Keep the tolerance well under half of the part's thickness, so that such a pin is more likely to be refused.

**In a narrow slot or gap, it can land on the opposite wall,** however thick the part is. In a slot from x = 50 to 50.01, a pin on the left wall that's measured at 50.006 is nearer to the right one. A tolerance of 0.01 puts it there, and 0.003 refuses it. So also keep the tolerance well under half of the width of the narrowest slot or gap. A pin that's measured within the tolerance of the wrong wall still lands there, so the measurements have to be that good too.

Every contact is tried on every edge. A thousand contacts on a thousand corners take about 1 to 2 s, whatever the tolerance.

## The margin
If a tilted rectangle's corners are rounded, to floats or to decimals, its sides are no longer quite parallel. Taken exactly, that slight wedge holds it, so a jig with an open end passes, though a real part would slide out. A margin says how slight is too slight. **Try 1/100.** The shape is then only held if every motion presses into some contact by more than a hundredth of the speed of its fastest corner.

- The *size* of (x, y) is the larger of |x| and |y|. A motion's *speed* is the greatest size of any corner's velocity.
- Its *press* on a contact is v·n + friction × |v·t|. Here v is the shape's velocity at the contact, n is the edge's outward normal and t is the edge's direction, with n and t scaled to size 1.
- A motion *slips* if it isn't zero and no press exceeds margin × speed. A tie slips.

The shape **escapes** if some motion has no press above 0, whatever the margin. It's **loose** if nothing escapes but some motion slips. That motion does press into a contact, so it's no escape, but a real part may well go that way. Otherwise the shape is **held**.

**Sizes follow the axes,** which keeps them exact. So the same jig, drawn at another angle, can be held by a somewhat different margin. Moving or enlarging the drawing changes no verdict.

**Rounding that's coarser than the margin can still mislead.** If it tilts an edge by about the margin or more, the wedge can count as held. Short edges tilt most, so give more digits or a larger margin.

## Loads
- A force's *effort* is |x| + |y|.
- A *balance* has a force at each contact, which is zero or pushes into the shape within its friction. With the load, the forces and torques add up to exactly zero.
- A balance's *usage* is its greatest effort ÷ strength, or 0 with no contacts.
- A load *drives* a motion if the sum of each push · the velocity at its point, plus torque × turn, is above 0.

A load is **borne** if the least usage of any balance is at most 1, and **overloaded** if it's more. Either way you get a balance with that usage, and of those, one with the least total effort, so pins don't squeeze needlessly. If there's no balance, the load **gives way**, by an escape that it drives. Of those, you get a slide if there's one, or else a turn that's clear of every contact if there's one.

**Effort follows the axes,** which keeps it exact. It never understates a force's true length, and overstates it by up to 41% on a diagonal. So the same jig and load, drawn at another angle, can have a different usage.

**Usage is a best case.** Real pins may share a load less well, or not squeeze, so leave some strength to spare.

**Borne doesn't mean held.** A plate can bear its weight on pins that it could be lifted off. When choosing, the loads act one at a time, and the picks only have to hold the shape if you give a margin, which may be 0.

**A pick for loads never goes in a hole that's taken.** `choose_for_loads` passes over any candidate that's at exactly the same point as a contact or an earlier candidate, whatever its friction or strength, so list the pin that you prefer first. Such a candidate is never picked, and doesn't count when you're told that no picks would do. It keeps its position in your list, and is still refused if it's bad. `choose` and `choose_with_margin` pass over nothing.

**Your own contacts at one point each still count,** so two of them there bear twice as much as one. List each real pin once.

**Pins have no width,** so picks may sit closer to each other, or to a contact, than real pins would fit. Only offer candidates that are far enough apart.

Checking a load on a hundred contacts takes up to about 0.1 s, and so does choosing a dozen picks from a thousand candidates for ten loads. Fifty picks, or a dozen beside a hundred contacts, take up to about 3 s. Exact answers get longer with each unlike pin that shares a load. So thirty thousand contacts on a rectangle take about 2 s, but a thousand on an outline that's drawn in floats take 4 to 16 s.

Choosing for many loads takes little longer than checking each of them on the picks. With corners at three decimals, 37 picks of 360 candidates for a toolpath of 3,600 loads take about 8 to 12 s, and 701 picks of 1,000 for ten loads take about 3 to 4 s. A first load that's too great for all of those 1,000 is found in under half a second.

**What's still slow** is mostly the exact balances, since there's one for every load:
- With the corners in floats, that toolpath takes about half a minute, and those 700 picks about a minute. So round the corners if you can.
- The time grows in step with the loads, and faster than that with the pins. Two thousand picks for ten loads take about 12 s. Hundreds of picks for thousands of loads take minutes, and so does checking one load on thousands of contacts around a finely drawn curve.
- Floats guide the search for picks, and exact arithmetic then decides. If a load only just fails, by less than about one part in ten million, choosing can take several times as long. With numbers that are far too large or small to multiply in floats, such as forces of 10^100, large jigs take minutes.

## What the answers mean
- **Only a motion's first instant counts.** Pins at the middles of a square's edges don't hold it, since it can start to turn about its center, though a real square would jam at once. So a shape needs at least four pins without friction, or two with it.
- **An escape is a plain slide if there's one.** If not, it's a turn that moves away from every contact, if there's one, though it may not clear them by much. Only when there's neither do you get a turn that grazes a pin. When choosing, the candidates count as contacts here, unless they're passed over.
- **Without a margin, held may mean only just held.** `check` can pass a rounded part in a jig with an open end, and `choose` often picks one.
- **With friction, held assumes that the pins can squeeze** as hard as they need to. A motion only escapes if no contact can resist it, by pushing or by dragging.
- **A held verdict's forces are one balance out of many,** with no outside load. Only their proportions matter, and they can be very uneven even in a firm grip, so size pins by `check_load` instead.
- **None of the chosen pins is spare,** but a different set of candidates may be smaller, or much firmer. There are at most six without a margin or loads, and there may be more with those.
- **Every point that you list is a corner,** even if the outline runs straight through it, so a contact there is refused.

Thirty thousand contacts on ten thousand corners take about 0.3 s, or 0.5 s with a margin, and making the shape takes less. Choosing among that many is about as quick. It has taken up to 8 s where half of them were already contacts, and the margin was within a millionth of the most that they could all hold by. The other slow case is a comb of thousands of long edges stacked above each other: with ten thousand, making the shape takes about 13 s, and placing those contacts about 4 s.

## What's proved
These hold for every call that returns or is refused. They're about the exact numbers that you gave, so the warnings above on rounding, squeezing and snapping still apply. The claims on snapping, checking and choosing, with and without margins and loads, are in pins.stet and proved.stet, and each of the others is beside its code. Most of their terms are defined in meaning.stet, outline.stet and plane.stet.

**Verdicts without a load**
- An escape motion isn't zero, and presses into no contact at its first instant. Nor can any contact's friction resist it.
- It's a plain slide if any slide escapes. Otherwise it moves away from every contact, if any escape does.
- If the verdict is held, no motion escapes. Every contact has a force that pushes into the shape and stays within its friction, and the forces and their torques add up to exactly zero.
- Adding contacts never frees a held shape.
- A call is refused exactly when its margin is negative, or one of its contacts or candidates is a corner, is inside no edge or has negative friction. A negative margin comes first. Otherwise the refusal names the first bad contact, or if there's none, the first bad candidate, and says what's wrong with it.
- Your contacts and the chosen pins together hold the shape, by the margin if there's one, with forces as above. They wouldn't without any one pick, and the picks' positions are in rising order.
- If choosing returns an escape or a loose motion instead, it gets past the contacts and all the candidates together.
- The largest x or y among the forces is 1 or -1. So is a motion's turn, or for a plain slide, the larger of its x and y.

**Margins**
- If a shape is held by a margin, no motion slips. If it's loose, the motion that's shown slips, and none escapes.
- Adding contacts or lowering the margin never loses a hold.
- `check_with_margin` finds an escape just when `check` does, and at a margin of 0 it never says loose.

**Loads**
- A balance that's returned cancels the load exactly. No pin pulls or drags beyond its friction, and no effort is above the usage times that pin's strength. The usage is at most 1 if the load is borne, and more if it's overloaded.
- No balance has a lower usage, and none with the same usage has less total effort.
- Adding a contact never raises the usage, or makes a load give way.
- A load only gives way if it has no balance, and by an escape that it drives, so never on a held shape. Of those escapes, you get a slide if there's one, or else a turn that moves away from every contact if there's one.
- Your contacts and the chosen pins together bear each load, with balances as above, and hold the shape by the margin if there's one. They wouldn't do all of that without any one pick, and the picks' positions are in rising order.
- No pick is at the same point as a contact, another pick or an earlier candidate.
- If choosing says that no picks would do, the motion or usage that it shows is for the contacts together with all the candidates that aren't passed over. If it names a load, that's the first one that they don't bear, and they do hold by any margin that you gave.
- Margins and contacts are refused as without loads. Otherwise a call is refused exactly when a strength is 0 or less, and the refusal names the first.

**Measured pins**
- The contacts come back in order, with the same friction and strength. Each is exactly on the outline and within the tolerance of where it was measured, and no point of the outline is nearer. Of equally near points, it's the one on the lowest-numbered edge.
- Checking and choosing never refuse a snapped contact as off the boundary or on a corner.
- Snapping never moves or refuses a contact that checking accepts.
- A call is refused exactly when its tolerance is negative, or a contact has no point of the outline within the tolerance, or would land on a corner. A negative tolerance comes first. Otherwise the refusal names the first such contact, and says which it is, with too far coming first.

**Shapes**
- An outline is accepted exactly when it has three corners or more, no two are in one place, and its edges share no point but the corners between neighbors. A repeat of the first corner at the end doesn't count. A corner or a pair of edges that a refusal names really is at fault.
- The side of each edge that contacts push toward is the inside, as judged by whether a ray from there crosses the outline an odd number of times. `is_clockwise` is true just when that side is on the right.
- `point_on_edge` returns a point for every edge and every share that's strictly between 0 and 1. The point is exactly that share of the way along, and is inside the edge and on no corner.

**Reading an answer**
- `velocity_at` gives the velocity under the motion that's proved to escape or slip. `center` gives the point that stays still, and is none just for a plain slide.
- A turn's text has that center and the right direction, and a slide's has its x and y.
- The `add`, `sub`, `mul`, `div`, `neg`, `sign` and `compare` of fractions are exact, and a fraction prints as its numerator and denominator.

The eight calls that snap, check and choose are also proved to finish, though not how soon. They can only panic in two ways: by failing the first check below, or by running out of memory or stack on huge numbers. All of the proofs take the claims of Stet's own `big`, `random` and standard library as given.

## What's checked on every call
Each of these panics if it fails, and no test has made one fail.
- Reducing a fraction or a force, or putting forces over a common denominator, leaves no remainder. The greatest common divisor comes from `big`, which only tests it.
- Sorting an outline's corners leaves them in order.

## What's only tested
- That without a margin or loads, the picks number at most six.
- That a margin of 0 gives the same picks as `choose`, and that `check_with_margin` gives the same forces as `check`.
- That large jigs are answered quickly. test/timing.sh times choosing for loads, and "Loads" above says what's still slow.
- That `choose` blocks each escape with the candidate that the shape would move into fastest, and `choose_with_margin` each slip with the one that has the greatest press. The searches for those candidates are proved, but not that they're the ones used.
- Which candidate `choose_for_loads` tries first, and that its guesses in floats are good. What's proved above holds whatever they say.
- That fractions are in their lowest terms, so that `==` finds equal fractions and points equal. Three things above rely on that: seeing that a candidate's hole is taken, accepting an outline that ends on its first corner, and refusing a contact on a corner as `:on_corner` and not as `:off_boundary`.
- The text of points (so also of a turn's center), forces and refusals, and the parsing and float conversions of fractions.
- That calls other than those eight finish without a panic.
- That the claims' terms mean what they should. Outlines, verdicts and kinds of escape are compared with a plain model that shares no code with them, on thousands of random shapes, some with up to sixty corners. On hundreds more, so is the exact margin at which a hold is lost. Usages, total efforts and picks for loads are compared with a textbook simplex method on over a thousand more, which shares only the package's fractions. Snapping is compared with the plain model on ten thousand random points.
