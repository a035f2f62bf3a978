// Designs a jig for an L-shaped bracket, tries holding it with two fingers instead, and then makes
// the jig bear a cut.

import pins { Contact, Fraction, Load, Point, Push, RatedContact, Shape }

// With this margin, a grip that only holds by a slight wedge is called loose.
const margin = Fraction(1, 100)

// The greatest effort that a pin can take, in the same units as the loads.
const strength = Fraction(100)

fn main() {
  outline = [(0, 0), (60, 0), (60, 20), (20, 20), (20, 40), (0, 40)]
  bracket = Shape(outline.map(((x, y)) => Point.whole(x, y)))

  // The bracket rests on two pins, and against a third.
  locators = [(10, 0), (50, 0), (0, 30)].map(((x, y)) => Contact { at: Point.whole(x, y) })
  report("Three locating pins", bracket, locators)

  // A clamp could go a quarter, a half or three quarters of the way along any edge.
  var candidates = List<Contact>()
  for edge in 0..bracket.corners.size {
    for quarters in 1..=3 {
      at = bracket.point_on_edge(edge, Fraction(quarters, 4)) else panic("that's inside an edge")
      candidates.push(Contact { at })
    }
  }

  match pins.choose_with_margin(bracket, locators, candidates, margin) {
    :held(chosen, _) => {
      clamps = chosen.map(position => candidates[position])
      report("With {clamps.size.with_noun("clamp", "clamps")}", bracket, locators + clamps)
    }
    :loose(motion) => Console.print("Whatever is clamped, it's loose, and may {motion}")
    :escapes(motion) => Console.print("Whatever is clamped, it can {motion}")
  }

  for friction in [Fraction(1, 5), Fraction(13, 50), Fraction(3, 10)] {
    fingers = [(35, 0), (40, 20)].map(((x, y)) => Contact { at: Point.whole(x, y), friction })
    report("Two fingers with friction {friction}", bracket, fingers)
  }

  _ = pins.check_with_margin(bracket, [Contact { at: Point.whole(20, 20) }], margin) catch refusal {
    Console.print("A pin in the crook: refused, since {refusal}")
  }

  bear_loads(
    bracket,
    locators.map(contact => RatedContact { contact }),
    candidates.map(contact => RatedContact { contact }),
  )
}

fn bear_loads(bracket: Shape, locators: [RatedContact], candidates: [RatedContact]) {
  seating = Push { at: Point.whole(30, 20), x: Fraction(-20), y: Fraction(-80) }
  cutter = Push { at: Point.whole(10, 40), x: Fraction(60), y: Fraction(-150) }
  (seated, cutting) = (Load { pushes: [seating] }, Load { pushes: [seating, cutter] })
  report_load("Seated on the locators", bracket, locators, seated)
  report_load("Cut on the locators", bracket, locators, cutting)

  match pins.choose_for_loads(bracket, locators, candidates, strength, [seated, cutting], margin) {
    :borne(chosen, _) => {
      all = locators + chosen.map(position => candidates[position])
      report_load(
        "Cut with {chosen.size.with_noun("more pin", "more pins")}",
        bracket,
        all,
        cutting,
      )
    }
    :escapes(motion) => Console.print("Whatever is added, it can {motion}")
    :loose(motion) => Console.print("Whatever is added, it's loose, and may {motion}")
    :gives_way(load, motion) => Console.print("Whatever is added, load {load} makes it {motion}")
    :overloaded(load, usage) => Console.print("Whatever is added, load {load} has usage {usage}")
  }
}

fn report_load(title: Str, shape: Shape, contacts: [RatedContact], load: Load) {
  match pins.check_load(shape, contacts, strength, load) {
    :gives_way(motion) => Console.print("{title}: it gives way, and will {motion}")
    :overloaded(balance) => Console.print("{title}: overloaded, with usage {balance.usage}")
    :borne(balance) => {
      Console.print("{title}: borne, with usage {balance.usage}")
      for position, force in balance.forces {
        Console.print("  the contact at {contacts[position].contact.at} pushes with {force}")
      }
    }
  }
}

fn report(title: Str, shape: Shape, contacts: [Contact]) {
  match pins.check_with_margin(shape, contacts, margin) {
    :escapes(motion) => Console.print("{title}: it can {motion}")
    :loose(motion) => Console.print("{title}: it's loose, and may {motion}")
    :held(forces) => {
      Console.print("{title}: held")
      for position, force in forces {
        Console.print("  the contact at {contacts[position].at} pushes with {force}")
      }
    }
  }
}
