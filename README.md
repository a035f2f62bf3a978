# pins
This package is for designing jigs and grippers. It tells you whether the pins that touch a flat shape stop every small slide and turn, and whether they bear a load. It can also pick more pins from a list of candidates. All of its answers are exact.

## A first example
Add the package to a Stet program with `stet add DIR jigs/pins`, where DIR is this folder. Then put this in the program's src/main.stet, and run it with `stet run`.

```stet
import jigs/pins { Contact, Point, Shape }

fn main() {
  square = Shape([(0, 0), (4, 0), (4, 4), (0, 4)].map(((x, y)) => Point.whole(x, y)))
  contacts = [(1, 0), (3, 4), (0, 1), (4, 3)].map(((x, y)) => Contact { at: Point.whole(x, y) })

  for count in [3, 4] {
    match pins.check(square, contacts[..count]) {
      :escapes(motion) => Console.print("With {count} pins, it can {motion}.")
      :held(forces) => Console.print("With {count} pins, it's held by {forces}.")
    }
  }
}
```
```text
With 3 pins, it can slide along (1, 0).
With 4 pins, it's held by [(0, 1), (0, -1), (1, 0), (-1, 0)].
```
For a real part, whose corners are rounded off to a few digits, read "The margin" before you trust a hold. demo/main.stet is a longer example, which picks pins for a bracket and makes them bear a cut.

## Shapes and contacts
Numbers are exact fractions of any size. Make one with `Fraction(3)`, `Fraction(1, 3)`, `Fraction.parse("0.25")` or `Fraction.from_float(x)`. It has `add`, `sub`, `mul`, `div`, `compare` and `to_float`. `Point(x, y)` takes two fractions, and `Point.whole` takes Ints. Positions in lists count from 0, y points up, and turns and torques are counterclockwise.

`Shape(corners)` makes a polygon, convex or not, listed in either direction. The list may end by repeating its first corner. It fails with `BadShape` if the outline has fewer than three corners, repeats any other, or crosses or touches itself. **Every point that you list is a corner,** even if the outline runs straight through it.

`Contact { at, friction }` is a pin that can push but not pull. Its coefficient of friction is 0 if you leave it out. It has to be exactly on an edge, and not on a corner. A rounded point misses a sloping edge, so use `shape.point_on_edge(edge, share)`, or see "Measured pins".

`Fraction.parse` reads whole numbers, decimals such as "0.25", ".5" or "12.", either of those with an exponent, as in "6.1E-17", and ratios such as "1/3". Each may have a sign in front. A ratio's numbers are whole and have no exponents, and the second can't be 0 or have a sign. It returns none for anything else, including spaces and commas, and for more than 5,000 digits, unless you pass another `max_digits`. That limit also applies to the number written out without its exponent.

## Holding a shape
`check(shape, contacts)` returns `:held(forces)`, with a force for each contact, or `:escapes(motion)`. A `Force` has `x`, `y` and `torque`. A `Motion` has `x`, `y`, `turn`, `center()` and `velocity_at(point)`.

`choose(shape, contacts, candidates)` returns `:held(chosen, forces)`, with the picks' positions, and forces for the contacts and then the picks. If no picks would do, it returns `:escapes(motion)`, for the contacts and all the candidates together.

- **Only a motion's first instant counts.** Pins at the middles of a square's edges don't hold it, since it can start to turn, though a real square would jam at once. So a shape needs at least four pins without friction, or two with it.
- **An escape is a plain slide if there's one.** If not, it's a turn that moves away from every contact, though perhaps not by much. Only when there's neither do you get a turn that grazes a pin. Its turn is scaled to 1 or -1, and for a slide, so is the larger of its x and y.
- **With friction, held assumes that the pins can squeeze** as hard as they need to. A motion only escapes if no contact can resist it, by pushing or by dragging.
- **The forces are one balance out of many,** scaled so that the largest x or y is 1 or -1. Only their proportions matter, and they can be very uneven even in a firm grip, so size pins by `check_load` instead.
- **No pick is spare, but other candidates may be fewer, or much firmer.** There are at most six picks, unless there's a margin or loads.
- **Pins have no width,** so picks may sit closer to each other, or to a contact, than real pins would fit. Only offer candidates that are far enough apart.

## The margin
**Without a margin, held may mean only just held.** If a tilted rectangle's corners are rounded, its sides are no longer quite parallel. That slight wedge holds it, so `check` can pass a jig with an open end, and `choose` often picks one, though a real part would slide out.

`check_with_margin` and `choose_with_margin` take a margin as their last argument. **Try 1/100.** The shape is then only held if every motion presses into some contact by more than a hundredth of the speed of its fastest corner. They return `:loose(motion)` if nothing escapes but some motion slips, and a real part may well go that way.

- The *size* of (x, y) is the larger of |x| and |y|. A motion's *speed* is the greatest size of any corner's velocity.
- Its *press* on a contact is v·n + friction × |v·t|. Here v is the shape's velocity at the contact, n is the edge's outward normal and t is the edge's direction, with n and t scaled to size 1.
- A motion that isn't zero *escapes* if no press is above 0, and *slips* if none is above margin × speed.

**Sizes follow the axes,** so the same jig, drawn at another angle, can be held by a somewhat different margin. Moving or enlarging the drawing changes no verdict.

**Rounding that's coarser than the margin can still mislead.** If it tilts an edge by about the margin or more, the wedge can count as held. Short edges tilt most, so give more digits or a larger margin.

## Loads
A `Load { pushes, torque }` has any number of `Push { at, x, y }`, on the shape or off it, and a torque that's 0 if you leave it out. A pin that bears it is a `RatedContact { contact, strength }`. If you leave out its strength, it has the general one that you pass to the call. The calls above take just its `contact`.

- A force's *effort* is |x| + |y|.
- A *balance* has a force at each contact, which is zero or pushes into the shape within its friction. With the load, the forces and torques add up to exactly zero.
- A balance's *usage* is its greatest effort ÷ strength, or 0 with no contacts.
- A load *drives* a motion if the sum of each push · the velocity at its point, plus torque × turn, is above 0.

`check_load(shape, contacts, strength, load)` finds a balance with the least usage, and of those, the least total effort. It returns `:borne(balance)` if that usage is at most 1, and `:overloaded(balance)` if it's more. A `Balance` has the `usage`, and `forces` in the load's units and the contacts' order. If there's no balance, it returns `:gives_way(motion)`, with an escape that the load drives.

`choose_for_loads(shape, contacts, candidates, strength, loads, margin)` picks pins that bear each load, one at a time. It returns `:borne(chosen, balances)`, with a balance for each load, whose forces are for the contacts and then the picks. If no picks would do, it returns `:escapes(motion)` or `:loose(motion)` for a margin that can't be met, or else `:gives_way(position, motion)` or `:overloaded(position, usage)` for the first load that can't be borne.

- **Borne doesn't mean held.** A plate can bear its weight on pins that it could be lifted off. The picks only have to hold the shape if you give the optional margin, which may be 0.
- **`check_load` takes no margin,** so a wedge that's only due to rounding can bear a load. Check the contacts with a margin too.
- **Usage is a best case.** Real pins may share a load less well, or not squeeze, so leave some strength to spare.
- **Effort follows the axes.** It never understates a force's length, and overstates it by up to 41% on a diagonal. So the same jig and load, drawn at another angle, can have a different usage.
- **A candidate at the same point as a contact or an earlier candidate is passed over,** whatever its friction or strength, so list the pin that you prefer first. It keeps its position in your list, but is never picked, and doesn't count when no picks would do. Only `choose_for_loads` does this.
- **Your own contacts at one point each still count,** so two there bear twice as much as one. List each real pin once.

## Measured pins
A measured pin is almost never exactly on its edge, so snap it before you check it. `snap(shape, contacts, tolerance)` moves each contact in a straight line to the nearest point of the outline, by at most the tolerance, which may be 0. The contacts keep their order and friction, and `snap_rated` keeps their strengths too. Of equally near points, you get the one on the lowest-numbered edge.

- **Answers are then about the moved contacts.** A slight move can decide a grip that only just holds, so check with a margin.
- **On a thin part, a badly measured pin can land on the wrong face,** and then pushes the opposite way. Close to a corner, it can land on the neighboring edge too. Keep the tolerance well under half of the part's thickness.
- **In a narrow slot or gap, it can land on the opposite wall,** however thick the part is. So also keep the tolerance well under half of the narrowest gap. A pin that's measured within the tolerance of the wrong wall still lands there, so the measurements have to be that good too.
- **On a round outline, a well measured pin just outside a corner is refused,** since that corner is its nearest point. On a disc of radius 50 with a corner at every degree, (0, 50.002) is refused, though (0, 49.998) is placed.

## Refusals
A call that checks or chooses fails with the first of these that applies. A bad candidate is refused even if it wouldn't be needed, or would be passed over.
1. `BadMargin` means that the margin is negative.
2. `BadContact` names the first contact, or else the first candidate, that's off the boundary, is exactly on a corner or has negative friction.
3. `BadStrength` names a strength of 0 or less. It's `:general`, `:contact(position)` or `:candidate(position)`, in that order.

Snapping fails with `BadTolerance` if the tolerance is negative, or else with `BadSnap` for the first contact that it can't place. That has a `position` and a `fault`, which is `:too_far` beyond the tolerance, or else `:nearest_to_corner`. Snapping leaves friction and strength for checking to judge.

## How long it takes
These times are rough. Exact answers get longer with each unlike pin that shares a load, so round the corners to a few decimals if you can.

| Job | Size | Time |
|-|-|-|
| Checking or choosing | 30,000 contacts or candidates on 10,000 corners | 0.3 s, or 0.5 s with a margin |
| | The same, choosing when half are contacts and the margin is within a millionth of the most that all could hold by | up to 8 s |
| Making a shape | 10,000 corners | under 0.3 s |
| | A comb of 10,000 long edges, stacked above each other | 13 s, and 4 s to place 30,000 contacts |
| Checking a load | 100 contacts | up to 0.1 s |
| | 30,000 contacts on a rectangle | 2 s |
| | 1,000 contacts on corners in floats | 4 to 16 s |
| Choosing for ten loads | 12 picks from 1,000 candidates | up to 0.1 s |
| | 50 picks, or 12 beside 100 contacts | up to 3 s |
| | 700 picks from 1,000 candidates | 3 to 4 s, or a minute with corners in floats |
| | The same, if the first load is too great for them all | under 0.5 s |
| | 2,000 picks | 12 s |
| Choosing for 3,600 loads | 37 picks from 360 candidates | 8 to 12 s, or 30 s with corners in floats |
| Snapping | 1,000 contacts on 1,000 corners, at any tolerance | 1 to 2 s |

Choosing for many loads takes little longer than checking each on the picks, so it grows in step with the loads, and faster than that with the pins. If a load fails by less than about one part in ten million, it can take several times as long. **These jobs take minutes:**
- Snapping tens of thousands of contacts on ten thousand corners, since every contact is tried on every edge.
- Checking one load on thousands of contacts around a finely drawn curve.
- Choosing hundreds of picks for thousands of loads.
- Choosing on a large jig whose numbers are far too large or small to multiply in floats, such as forces of 10^100. Floats guide that search, though exact arithmetic decides.

## What's proved
These hold for every call that returns or is refused. They're about the exact numbers that you gave, so the warnings above still apply.

- **Escapes.** An escape isn't zero, and no contact resists its first instant, by pushing or by friction. It's a slide if any slide escapes, or else moves away from every contact if any escape does.
- **Holds.** If a shape is held, no motion escapes, and none slips within any margin that you gave. Each force pushes into the shape within its friction, and the forces and their torques add up to exactly zero. Forces and motions are scaled as described.
- **Margins.** A loose motion slips, and none escapes. `check_with_margin` finds an escape just when `check` does, and never says loose at a margin of 0.
- **Loads.** The forces cancel the load exactly. No pin pulls or drags beyond its friction, and no effort is above the usage times that pin's strength. The load is borne just if the usage is at most 1. No balance has a lower usage, or the same usage and less total effort. A load only gives way if it has no balance, so never on a held shape, and by an escape that it drives, with slides and then clear turns first.
- **More contacts.** Adding one never loses a hold, raises a usage or makes a load give way, and lowering the margin never loses a hold.
- **Picks.** Your contacts and the picks do all that you asked, with forces or balances as above, and wouldn't without any one pick. The positions are in rising order. No pick for loads shares a point with a contact, another pick or an earlier candidate.
- **No picks would do.** The motion or usage that you're shown is for the contacts and all the candidates that aren't passed over. If it names a load, that's the first that they don't bear, and they hold by any margin that you gave.
- **Snapping.** Each contact lands exactly on the outline and within the tolerance, and is otherwise the same. No point of the outline is nearer, or as near and on a lower-numbered edge. A snapped contact is never refused for where it is. One that checking accepts is never moved or refused.
- **Refusals.** Calls are refused exactly as "Refusals" says.
- **Shapes.** An outline is accepted exactly as described, and a corner or a pair of edges that a refusal names is at fault. Contacts push toward the inside, as judged by counting a ray's crossings, and `is_clockwise` is true just when that's on the right. For a share strictly between 0 and 1, `point_on_edge` gives the point exactly that far along, which is on no corner.
- **Reading an answer.** `velocity_at` gives the motion's velocity, and `center` gives the point that stays still, or none just for a slide. A turn's text has that center and the right direction, and a slide's has its x and y.
- **Fractions.** Their `add`, `sub`, `mul`, `div`, `neg`, `sign` and `compare` are exact, and they print as their numerator and denominator.

The eight calls that snap, check and choose are also proved to finish, though not how soon. They can only panic by running out of memory or stack on huge numbers, or by failing the first check below. All of the proofs take the claims of Stet's own `big`, `random` and standard library as given.

Two things are checked on every call instead, with a panic that no test has set off. One is that dividing by a common divisor leaves no remainder, since `big` only tests its greatest common divisor. The other is that sorting an outline's corners leaves them in order.

## What's only tested
- There are at most six picks without a margin or loads. A margin of 0 gives the same picks as `choose`, and `check_with_margin` gives the same forces as `check`.
- Candidates are tried in the order that NOTES.md gives, and the guesses in floats are good. What's proved holds whatever they say.
- Fractions are in their lowest terms, so `==` finds equal points equal. Three things above rely on that: passing over a candidate, accepting an outline that ends on its first corner, and refusing a contact on a corner as `:on_corner` and not as `:off_boundary`.
- Fractions are parsed and converted to and from floats correctly, and points (so also a turn's center), forces and refusals have the right text.
- Large jigs are answered quickly, and calls other than those eight finish without a panic.
- The claims' terms mean what they should. Outlines, verdicts, escapes and snaps are compared with a plain model on thousands of random jigs, and margins on hundreds. That model shares no code with the package. Loads are compared with a textbook simplex method on over a thousand, which shares only its fractions.

## Where things are
| Place | What's there |
|-|-|
| pins.stet | It has every public call, with its claims. Start reading here. |
| The other .stet files | Each opens with a comment on its job. A hold is decided in verdict.stet and slip.stet, and a load in bearing.stet. Picks come from choice.stet, slip.stet and load_choice.stet, which all end with spares.stet. |
| meaning.stet, outline.stet, plane.stet | They define the claims' terms. Keep them, and the tests' models, apart from the code that they check. |
| proved.stet, proofs/ | The first has the laws about several calls, and the second has each module's lemmas. Stet writes proofs/found/. |
| NAME.tests | These test the module of the same name. |
| tests/ | These test the package as a user calls it. tests/helpers/ has no tests, just the two models and the helpers that tests share. |
| test/, timing/ | Stet runs the scripts in test/. The only one builds the program in timing/ with optimization, and fails if choosing for loads is slow. |
| NOTES.md | It lists the rules that must always hold, and finer ones such as how ties are broken. |

To check a change, run `stet prove --thorough` and then `stet test --thorough --scripts`.
