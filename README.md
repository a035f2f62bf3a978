# pins
Decides whether contacts around a flat shape stop every small slide and turn. You get either a motion that escapes, or positive contact forces that balance. It can also pick extra pins from a list of candidates. It's for designing jigs and grippers, and all of its arithmetic is exact.

Add it to a Stet program with `stet add DIR jigs/pins`, where DIR is this folder.

```stet
import jigs/pins { Contact, Fraction, Point, Shape }

fn pin(x: Int, y: Int) -> Contact { Contact { at: Point.whole(x, y) } }

fn main() {
  square = Shape([(0, 0), (4, 0), (4, 4), (0, 4)].map(((x, y)) => Point.whole(x, y)))
  contacts = [pin(1, 0), pin(3, 4), pin(0, 1)]

  match pins.check(square, contacts) {
    :held(forces) => Console.print("held by {forces}")
    :escapes(motion) => Console.print("it can {motion}")  // it can slide along (1, 0)
  }

  match pins.choose(square, contacts, [pin(2, 0), pin(4, 1), pin(4, 3)]) {
    :held(chosen, _) => Console.print("add candidates {chosen}")  // add candidates [2]
    :escapes(motion) => Console.print("even with them all, it can {motion}")
  }

  // With enough friction, two fingers will do.
  fingers = [pin(1, 0), pin(2, 4)].map(finger => Contact { ..finger, friction: Fraction(3, 10) })
  if pins.check(square, fingers) is :held(forces) {
    Console.print("held by {forces}")  // held by [(1/4, 1), (-1/4, -1)]
  }
}
```
demo/main.stet is a longer example, which designs a jig for a bracket.

| Call | What it does |
|-|-|
| `Fraction(3)`, `Fraction(1, 3)`, `Fraction.parse("0.25")`, `Fraction.from_float(x)` | Make an exact number of any size. It has `add`, `sub`, `mul`, `div`, `compare` and `to_float`. |
| `Point(x, y)`, `Point.whole(3, 4)` | Make a point from Fractions or from Ints. |
| `Shape(corners)` | Makes a polygon, convex or not, listed in either direction. It fails with `BadShape` if the outline has fewer than three corners, or crosses or touches itself. |
| `shape.point_on_edge(edge, share)` | Returns a point exactly on an edge. Use it for sloping edges, since a rounded point is off the boundary. |
| `Contact { at, friction }` | A pin that can push but not pull. The coefficient of friction is 0 if you leave it out. |
| `check(shape, contacts)` | Returns `:held(forces)`, with a force for each contact, or `:escapes(motion)`. |
| `choose(shape, contacts, candidates)` | Returns `:held(chosen, forces)`, with the picks' positions and forces for the contacts and then the picks. Or it returns `:escapes(motion)` if all the candidates together wouldn't hold. |

Both calls fail with `BadContact` for a contact or candidate that's off the boundary, is exactly on a corner or has negative friction. A `Force` has `x`, `y` and `torque`. A `Motion` has `x`, `y` and `turn`, and `center()` and `velocity_at(point)`. Torques and turns are counterclockwise, with y pointing up.

## What the answers mean
- **Only a motion's first instant counts.** Pins at the middles of a square's edges don't hold it, since it can start to turn about its center, though a real square would jam at once. So a shape needs at least four pins without friction, or two with it.
- **With friction, held assumes that the pins can squeeze** as hard as they need to. A motion only escapes if no contact can resist it, by pushing or by dragging.
- **The forces are one balance out of many,** with no outside load. Only their proportions matter.
- **None of the chosen pins is spare,** but a different set of candidates may be smaller.

A thousand contacts on a thousand corners take about 0.1 s, and ten thousand of each about 8 s, nearly all of it in finding each contact's edge. Making a shape usually takes milliseconds, but ten thousand long edges stacked above each other take about 20 s.

## What's proved
These hold for every call that returns. The claims are in pins.stet and proved.stet, and most of their terms are defined in meaning.stet.
- An escape motion isn't zero, and presses into no contact at its first instant. Nor can any contact's friction resist it.
- If the verdict is held, no such motion exists. Every contact has a force that pushes into the shape and stays within its friction, and the forces and their torques add up to exactly zero.
- Adding contacts never frees a held shape.
- A call is refused exactly when one of its contacts or candidates is a corner, is inside no edge or has negative friction.
- The chosen pins hold the shape, with forces as above, and wouldn't without any one of them. If `choose` returns a motion, it escapes every contact and every candidate.

The proofs take the shape's word for which side of its outline is the inside. Working that out is only tested.

## What's only tested
- Which side is the inside, and that an outline that crosses or touches itself is refused. These and the verdicts are compared with a plain model, on thousands of random shapes.
- That every call finishes, and doesn't panic.
- That the picks are in rising order and number at most six, and that a refusal names the first bad contact.
- `point_on_edge`, `center`, `velocity_at`, printing, and the arithmetic, parsing and float conversions of fractions.
- That fractions are in their lowest terms, which `==` on points relies on. That reducing one leaves no remainder is checked on every call.
