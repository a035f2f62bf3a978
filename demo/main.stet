// Designs a jig for an L-shaped bracket, and then tries holding it with two fingers instead.

import pins { Contact, Fraction, Point, Shape }

// With this margin, a grip that only holds by a slight wedge is called loose.
const margin = Fraction(1, 100)

fn main() {
  outline = [(0, 0), (60, 0), (60, 20), (20, 20), (20, 40), (0, 40)]
  bracket = Shape(outline.map(((x, y)) => Point.whole(x, y)))

  // The bracket rests on two pins, and against a third.
  locators = [(10, 0), (50, 0), (0, 30)].map(((x, y)) => Contact { at: Point.whole(x, y) })
  report("Three locating pins", bracket, locators)

  // A clamp could go a quarter, a half or three quarters of the way along any edge.
  var candidates = List<Contact>()
  for edge in 0..bracket.corners.size {
    for quarters in 1..=3 {
      at = bracket.point_on_edge(edge, Fraction(quarters, 4)) else panic("that's inside an edge")
      candidates.push(Contact { at })
    }
  }

  match pins.choose_with_margin(bracket, locators, candidates, margin) {
    :held(chosen, _) => {
      clamps = chosen.map(position => candidates[position])
      report("With {clamps.size.with_noun("clamp", "clamps")}", bracket, locators + clamps)
    }
    :loose(motion) => Console.print("Whatever is clamped, it's loose, and may {motion}")
    :escapes(motion) => Console.print("Whatever is clamped, it can {motion}")
  }

  for friction in [Fraction(1, 5), Fraction(13, 50), Fraction(3, 10)] {
    fingers = [(35, 0), (40, 20)].map(((x, y)) => Contact { at: Point.whole(x, y), friction })
    report("Two fingers with friction {friction}", bracket, fingers)
  }

  _ = pins.check_with_margin(bracket, [Contact { at: Point.whole(20, 20) }], margin) catch refusal {
    Console.print("A pin in the crook: refused, since {refusal}")
  }
}

fn report(title: Str, shape: Shape, contacts: [Contact]) {
  match pins.check_with_margin(shape, contacts, margin) {
    :escapes(motion) => Console.print("{title}: it can {motion}")
    :loose(motion) => Console.print("{title}: it's loose, and may {motion}")
    :held(forces) => {
      Console.print("{title}: held")
      for position, force in forces {
        Console.print("  the contact at {contacts[position].at} pushes with {force}")
      }
    }
  }
}
