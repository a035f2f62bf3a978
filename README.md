# pins
Decides whether contacts around a flat shape stop every small slide and turn. You get a motion that escapes, or positive contact forces that balance, or a warning that the grip is too slight for the margin that you gave. It can also pick extra pins from a list of candidates. It's for designing jigs and grippers, and all of its arithmetic is exact.

Add it to a Stet program with `stet add DIR jigs/pins`, where DIR is this folder.

```stet
import jigs/pins { Contact, Fraction, Point, Shape }

fn pin(x: Int, y: Int) -> Contact { Contact { at: Point.whole(x, y) } }

fn main() {
  square = Shape([(0, 0), (4, 0), (4, 4), (0, 4)].map(((x, y)) => Point.whole(x, y)))
  contacts = [pin(1, 0), pin(3, 4), pin(0, 1)]
  margin = Fraction(1, 100)

  match pins.check_with_margin(square, contacts, margin) {
    :held(forces) => Console.print("held by {forces}")
    :loose(motion) => Console.print("it's loose, and may {motion}")
    :escapes(motion) => Console.print("it can {motion}")  // it can slide along (1, 0)
  }

  match pins.choose_with_margin(square, contacts, [pin(2, 0), pin(4, 1), pin(4, 3)], margin) {
    :held(chosen, _) => Console.print("add candidates {chosen}")  // add candidates [2]
    :loose(motion) => Console.print("even with them all, it's loose, and may {motion}")
    :escapes(motion) => Console.print("even with them all, it can {motion}")
  }

  // With enough friction, two fingers will do.
  fingers = [pin(1, 0), pin(2, 4)].map(finger => Contact { ..finger, friction: Fraction(3, 10) })
  if pins.check_with_margin(square, fingers, margin) is :held(forces) {
    Console.print("held by {forces}")  // held by [(1/4, 1), (-1/4, -1)]
  }
}
```
demo/main.stet is a longer example, which designs a jig for a bracket.

| Call | What it does |
|-|-|
| `Fraction(3)`, `Fraction(1, 3)`, `Fraction.parse("0.25")`, `Fraction.from_float(x)` | Make an exact number of any size. It has `add`, `sub`, `mul`, `div`, `compare` and `to_float`. |
| `Point(x, y)`, `Point.whole(3, 4)` | Make a point from Fractions or from Ints. |
| `Shape(corners)` | Makes a polygon, convex or not, listed in either direction. It fails with `BadShape` if the outline has fewer than three corners, or crosses or touches itself. |
| `shape.point_on_edge(edge, share)` | Returns a point exactly on an edge. Use it for sloping edges, since a rounded point is off the boundary. |
| `Contact { at, friction }` | A pin that can push but not pull. The coefficient of friction is 0 if you leave it out. |
| `check_with_margin(shape, contacts, margin)` | Returns `:held(forces)`, with a force for each contact, or `:loose(motion)`, or `:escapes(motion)`. |
| `choose_with_margin(shape, contacts, candidates, margin)` | Returns `:held(chosen, forces)`, with the picks' positions and forces for the contacts and then the picks. If no picks would do, it returns `:loose(motion)` or `:escapes(motion)`, for the contacts and all the candidates together. |
| `check(shape, contacts)`, `choose(shape, contacts, candidates)` | The same with a margin of 0, so they have no `:loose`. |

A negative margin fails with `BadMargin`, before any contact is looked at. All four calls fail with `BadContact` for a contact or candidate that's off the boundary, is exactly on a corner or has negative friction. A `Force` has `x`, `y` and `torque`. A `Motion` has `x`, `y` and `turn`, and `center()` and `velocity_at(point)`. Torques and turns are counterclockwise, with y pointing up.

## The margin
If a tilted rectangle's corners are rounded, to floats or to decimals, its sides are no longer quite parallel. Taken exactly, that slight wedge holds it, so a jig with an open end passes, though a real part would slide out. A margin says how slight is too slight. **Try 1/100.** The shape is then only held if every motion presses into some contact by more than a hundredth of the speed of its fastest corner.

- The *size* of (x, y) is the larger of |x| and |y|. A motion's *speed* is the greatest size of any corner's velocity.
- Its *press* on a contact is v·n + friction × |v·t|. Here v is the shape's velocity at the contact, n is the edge's outward normal and t is the edge's direction, with n and t scaled to size 1.
- A motion *slips* if it isn't zero and no press exceeds margin × speed. A tie slips.

The shape **escapes** if some motion has no press above 0, whatever the margin. It's **loose** if nothing escapes but some motion slips. That motion does press into a contact, so it's no escape, but a real part may well go that way. Otherwise the shape is **held**.

**Sizes follow the axes,** which keeps them exact. So the same jig, drawn at another angle, can be held by a somewhat different margin. Moving or enlarging the drawing changes no verdict.

**Rounding that's coarser than the margin can still mislead.** If it tilts an edge by about the margin or more, the wedge can count as held. Short edges tilt most, so give more digits or a larger margin.

## What the answers mean
- **Only a motion's first instant counts.** Pins at the middles of a square's edges don't hold it, since it can start to turn about its center, though a real square would jam at once. So a shape needs at least four pins without friction, or two with it.
- **An escape is a plain slide if there's one.** If not, it's a turn that moves away from every contact, if there's one, though it may not clear them by much. Only when there's neither do you get a turn that grazes a pin. When choosing, the candidates count as contacts here.
- **Without a margin, held may mean only just held.** `check` can pass a rounded part in a jig with an open end, and `choose` often picks one.
- **With friction, held assumes that the pins can squeeze** as hard as they need to. A motion only escapes if no contact can resist it, by pushing or by dragging.
- **The forces are one balance out of many,** with no outside load. Only their proportions matter, and they can be very uneven even in a firm grip, so don't size pins by them.
- **None of the chosen pins is spare,** but a different set of candidates may be smaller, or much firmer. There are at most six without a margin, and there may be more with one.
- **Every point that you list is a corner,** even if the outline runs straight through it, so a contact there is refused.

Thirty thousand contacts on ten thousand corners take about 0.3 s, or 0.5 s with a margin, and making the shape takes less. Choosing among that many is about as quick. It has taken up to 8 s where half of them were already contacts, and the margin was within a millionth of the most that they could all hold by. The other slow case is a comb of thousands of long edges stacked above each other: with ten thousand, making the shape takes about 13 s, and placing those contacts about 4 s.

## What's proved
These hold for every call that returns. The claims on checking and choosing, with and without a margin, are in pins.stet and proved.stet, and each of the others is beside its code. Most of their terms are defined in meaning.stet, outline.stet and plane.stet.

**Verdicts**
- An escape motion isn't zero, and presses into no contact at its first instant. Nor can any contact's friction resist it.
- It's a plain slide if any slide escapes. Otherwise it moves away from every contact, if any escape does.
- If the verdict is held, no motion escapes. Every contact has a force that pushes into the shape and stays within its friction, and the forces and their torques add up to exactly zero.
- Adding contacts never frees a held shape.
- A call is refused exactly when its margin is negative, or one of its contacts or candidates is a corner, is inside no edge or has negative friction. A negative margin comes first. Otherwise the refusal names the first bad contact, or if there's none, the first bad candidate, and says what's wrong with it.
- The chosen pins hold the shape, by the margin if there's one, with forces as above, and wouldn't without any one of them. Their positions are in rising order. An escape or a loose motion that's returned instead is one for all the contacts and candidates together.
- The largest x or y among the forces is 1 or -1. So is a motion's turn, or for a plain slide, the larger of its x and y.

**Margins**
- If a shape is held by a margin, no motion slips. If it's loose, the motion that's shown slips, and none escapes.
- Adding contacts or lowering the margin never loses a hold.
- `check_with_margin` finds an escape just when `check` does, and at a margin of 0 it never says loose.

**Shapes**
- An outline is accepted exactly when it has three corners or more, no two are in one place, and its edges share no point but the corners between neighbors. A corner or a pair of edges that a refusal names really is at fault.
- The side of each edge that contacts push toward is the inside, as judged by whether a ray from there crosses the outline an odd number of times. `is_clockwise` is true just when that side is on the right.
- `point_on_edge` returns a point for every edge and every share that's strictly between 0 and 1. The point is exactly that share of the way along, and is inside the edge and on no corner.

**Reading an answer**
- `velocity_at` gives the velocity under the motion that's proved to escape or slip. `center` gives the point that stays still, and is none just for a plain slide.
- A turn's text has that center and the right direction, and a slide's has its x and y.
- The `add`, `sub`, `mul`, `div`, `neg`, `sign` and `compare` of fractions are exact, and a fraction prints as its numerator and denominator.

The four calls that check and choose are also proved to finish, though not how soon, and to finish without a panic, with two exceptions. One is the check on reducing a fraction, below. The other is running out of memory or stack on huge numbers. All of the proofs take the claims of Stet's own `big`, `random` and standard library as given.

## What's checked on every call
Each of these panics if it fails, and no test has made one fail.
- Reducing a fraction leaves no remainder. The greatest common divisor comes from `big`, which only tests it.
- Sorting an outline's corners leaves them in order.

## What's only tested
- That without a margin, the picks number at most six.
- That a margin of 0 gives the same picks as `choose`, and that `check_with_margin` gives the same forces as `check`.
- That large jigs are answered quickly.
- That `choose` blocks each escape with the candidate that the shape would move into fastest, and `choose_with_margin` each slip with the one that has the greatest press. The searches for those candidates are proved, but not that they're the ones used.
- That fractions are in their lowest terms, which `==` on fractions and points relies on. Without it, an outline that ends on its first corner could be refused, and a contact on a corner would still be refused, but could be called off the boundary.
- The text of points (so also of a turn's center), forces and refusals, and the parsing and float conversions of fractions.
- That calls other than those four finish without a panic.
- That the claims' terms mean what they should. Outlines, verdicts and kinds of escape are compared with a plain model that shares no code with them, on thousands of random shapes, some with up to sixty corners. On hundreds more, so is the exact margin at which a hold is lost.
