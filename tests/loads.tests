// Tries loads on jigs whose answers were worked out by hand.

import pins {
  BadContact, BadMargin, BadStrength, Balance, Contact, Fraction, Load, Point, Push, RatedContact,
  Shape,
}
import ./helpers/jigs {
  as_rated, number, percent, plate, polygon, push, pushing, quarters, rated_at, square,
  tilted_plate,
}

fn locators() -> List<RatedContact> { rated_at([(20, 0), (80, 0), (0, 30)]) }

fn clamps() -> List<RatedContact> { rated_at([(50, 0), (100, 30), (50, 60)]) }

fn weight() -> Load { pushing((0, -100), (50, 30)) }

fn text_of(balance: Balance) -> Text { "{balance.usage} by {balance.forces}" }

fn outcome(shape: Shape, contacts: [RatedContact], strength: Int, load: Load) -> Text {
  match pins.check_load(shape, contacts, Fraction(strength), load) {
    :borne(balance) => "borne at {text_of(balance)}"
    :overloaded(balance) => "overloaded at {text_of(balance)}"
    :gives_way(motion) => "{motion}"
  }
}

fn is_less(a: Fraction, b: Fraction) -> Bool { a.compare(b) < 0 }

test "a clamp seats a plate on its locators, if they're strong enough" {
  load = Load { pushes: [push((0, -200), (50, 30)), push((-100, 0), (100, 60))] }
  forces = "[(0, 150), (0, 50), (100, 0)]"
  expect outcome(plate(), locators(), 200, load) == "borne at 3/4 by {forces}"
  expect outcome(plate(), locators(), 150, load) == "borne at 1 by {forces}"
  expect outcome(plate(), locators(), 100, load) == "overloaded at 3/2 by {forces}"
}

test "a push beyond the locators tips the plate clear of them" {
  :gives_way(motion) = pins.check_load(
    plate(),
    locators(),
    Fraction(100),
    pushing((0, -100), (90, 60)),
  ) else panic("nothing is under the push")
  expect motion.turn == Fraction(-1)
  expect motion.center() is some(center)
    and is_less(Fraction(80), center.x())
    and is_less(center.x(), Fraction(90))
    and is_less(center.y(), Fraction(30))
}

test "a push away from the side locator slides the plate" {
  :gives_way(motion) = pins.check_load(
    plate(),
    locators(),
    Fraction(100),
    pushing((10, -100), (50, 30)),
  ) else panic("nothing is on the right")
  expect motion.turn == Fraction(0) and motion.x == Fraction(1)
  expect motion.y.sign() >= 0 and is_less(motion.y, Fraction(1, 10))
}

test "pins share a weight by their strengths, and don't squeeze needlessly" {
  var contacts = locators() + clamps()
  expect outcome(plate(), contacts, 100, weight())
    == "borne at 1/3 by [(0, 100/3), (0, 100/3), (0, 0), (0, 100/3), (0, 0), (0, 0)]"
  contacts[0].strength = Fraction(50)
  expect outcome(plate(), contacts, 100, weight())
    == "borne at 1/2 by [(0, 25), (0, 25), (0, 0), (0, 50), (0, 0), (0, 0)]"
}

test "fingers have to squeeze to bear a weight by friction" {
  load = pushing((0, -10), (2, 2))
  expect outcome(square(), rated_at([(0, 2), (4, 2)], Fraction(3, 10)), 20, load)
    == "overloaded at 13/12 by [(50/3, 5), (-50/3, 5)]"
  expect outcome(square(), rated_at([(0, 2), (4, 2)]), 20, load) == "slide along (0, -1)"
}

test "effort follows the axes" {
  wedge = polygon([(0, 0), (40, 40), (-40, 40)])
  expect outcome(wedge, rated_at([(20, 20), (-20, 20)]), 100, pushing((0, -100), (0, 30)))
    == "borne at 1 by [(-50, 50), (50, 50)]"
}

test "a torque gives way by a turn, though a slide escapes too" {
  :gives_way(motion) = pins.check_load(square(), rated_at([(2, 0), (2, 4)]), Fraction(1), Load {
    torque: Fraction(5),
  }) else panic("the pins are in line")

  expect motion.turn == Fraction(1) and motion.center()?.x() == Fraction(2)
}

test "a load that comes to nothing is borne, even with no contacts" {
  expect outcome(square(), [], 1, Load {}) == "borne at 0 by []"
  couple = Load { pushes: [push((0, 1), (9, 0)), push((0, -1), (7, 5))], torque: Fraction(-2) }
  expect outcome(square(), rated_at([(2, 0)]), 1, couple) == "borne at 0 by [(0, 0)]"
}

test "a slight wedge is overloaded by a light push" {
  tilted = tilted_plate()
  contacts = [(0, 3), (2, 1), (2, 3), (3, 1)].map(((edge, quarters)) => {
    at = tilted.point_on_edge(edge, Fraction(quarters, 4)) else panic("that's inside an edge")
    RatedContact { contact: Contact { at } }
  })

  expect pins.check_load(tilted, contacts, Fraction(100), pushing((10, 0), (28, 15)))
      is :overloaded(balance)
    and balance.usage == Fraction(1_369_033_041, 34_730)
}

test "a check refuses a bad contact, then the general strength, and then a contact's own" {
  var contacts = locators()
  contacts[1].strength = Fraction(0)
  expect outcome(plate(), contacts, 50, weight()) fails BadStrength.contact(1)
  expect outcome(plate(), contacts, 0, weight()) fails BadStrength.general
  expect outcome(plate(), contacts + rated_at([(0, 0)]), 0, weight()) fails BadContact {
    role: :contact,
    position: 3,
    fault: :on_corner,
  }
}

test "the general strength is refused even if every contact has its own" {
  var contacts = rated_at([(50, 0)])
  contacts[0].strength = Fraction(200)
  expect outcome(plate(), contacts, 0, weight()) fails BadStrength.general
  expect outcome(plate(), contacts, 1, weight()) == "borne at 1/2 by [(0, 100)]"
}

fn picks(
  contacts: [RatedContact],
  candidates: [RatedContact],
  strength: Int,
  margin: Fraction? = none,
) -> Text {
  loads = [weight(), pushing((30, -60), (50, 30))]
  match pins.choose_for_loads(plate(), contacts, candidates, Fraction(strength), loads, margin) {
    :borne(chosen, balances) => "{chosen} at {balances.map(balance => balance.usage)}"
    :escapes(motion) => "it can {motion}"
    :loose(_) => "it's loose"
    :gives_way(load, motion) =>
      "load {load} gives way by a {if motion.center() is none { "slide" } else { "turn" }}"
    :overloaded(load, usage) => "load {load} is overloaded at {usage}"
  }
}

test "one pick bears both loads, though it doesn't hold the plate" {
  loads = [weight(), pushing((30, -60), (50, 30))]
  :borne(chosen, balances) = pins.choose_for_loads(
    plate(),
    locators(),
    clamps(),
    Fraction(50),
    loads,
  ) else panic("a side clamp will do")
  expect chosen == [1]
  expect balances.map(text_of)
    == ["1 by [(0, 50), (0, 50), (0, 0), (0, 0)]", "3/5 by [(0, 30), (0, 30), (0, 0), (-30, 0)]"]
}

test "weaker pins take more picks, until none would do" {
  expect picks(locators(), clamps(), 40) == "[0, 1] at [5/6, 3/4]"
  expect picks(locators(), clamps(), 30) == "load 0 is overloaded at 10/9"
}

test "a pick that's only needed for the margin isn't spare" {
  expect picks(locators(), clamps(), 50, each(percent, Fraction(0))) == "[1, 2] at [1, 3/5]"
}

test "an escape or a loose grip comes before a load that isn't borne" {
  expect picks(locators(), clamps()[..2], each(50, 30), percent) == "it can slide along (0, 1)"
  expect picks(locators(), clamps(), each(50, 30), Fraction(1, 2)) == "it's loose"
}

test "the first load that isn't borne is named, however it fails" {
  candidates = [clamps()[0], clamps()[2]]
  expect picks(locators(), candidates, 50) == "load 1 gives way by a slide"
  expect picks(locators(), candidates, 30) == "load 0 is overloaded at 10/9"
}

test "with no loads, the only picks are those for a margin" {
  expect pins.choose_for_loads(plate(), locators(), clamps(), Fraction(50), []) is :borne([], [])
  expect pins.choose_for_loads(plate(), locators(), clamps(), Fraction(50), [], percent)
    is :borne([1, 2], [])
}

test "the pick is the candidate that could resist hardest, or the earliest of those that tie" {
  var candidates = rated_at([(50, 60), (100, 30), (100, 31), (100, 29)])
  expect picks(locators(), candidates, 50) == "[1] at [1, 3/5]"
  candidates[3].strength = Fraction(51)
  expect picks(locators(), candidates, 50) == "[3] at [1, 61/100]"
}

test "a load that takes many weak pins gets just enough of them" {
  // They fan out from the middle, to each side in turn, so that the first 99 balance.
  candidates = List.filled_by(120, at => {
    offset = Fraction(if at % 2 == 0 { -at } else { at + 1 }, 4)
    RatedContact { contact: Contact { at: Point(Fraction(50).add(offset), Fraction(0)) } }
  })

  expect pins.choose_for_loads(plate(), [], candidates, Fraction(1), [weight()])
      is :borne(chosen, _)
    and chosen.size == 100
  expect pins.choose_for_loads(plate(), [], candidates[..99], Fraction(1), [weight()])
      is :overloaded(0, usage)
    and usage == Fraction(100, 99)
}

test "a load that's too great by less than a float can tell still gets another pick" {
  excess = number(each("1e-12", "1e-30"))
  down = Push { at: Point.whole(50, 30), x: Fraction(0), y: Fraction(-100).sub(excess) }
  loads = [weight(), Load { pushes: [down] }]
  expect pins.choose_for_loads(plate(), locators(), clamps(), Fraction(50), loads) is :borne([0], _)
  expect pins.choose_for_loads(plate(), locators(), clamps()[1..], Fraction(50), loads)
    is :overloaded(1, _)
}

test "a push that leans by less than a float can tell still gets a pick at the side" {
  lean = number("6.1E-17")
  loads = [weight(), Load { pushes: [Push { ..weight().pushes[0], x: lean }] }]
  expect pins.choose_for_loads(plate(), locators(), clamps(), Fraction(50), loads) is :borne([1], _)
  expect pins.choose_for_loads(plate(), locators(), clamps()[..1], Fraction(50), loads)
    is :gives_way(1, _)
}

// Chooses pins of strength 100 for the plate, and shows the first load's balance.
fn picks_for(
  contacts: [RatedContact],
  candidates: [RatedContact],
  loads: [Load],
  margin: Fraction? = none,
) -> Text {
  match pins.choose_for_loads(plate(), contacts, candidates, Fraction(100), loads, margin) {
    :borne(chosen, balances) => "{chosen} at {text_of(balances[0])}"
    :overloaded(load, usage) => "load {load} is overloaded at {usage}"
    :gives_way(load, motion) => "load {load} makes it {motion}"
    :escapes(motion) => "it can {motion}"
    :loose(motion) => "it's loose, and may {motion}"
  }
}

fn picks_for_push(contacts: [RatedContact], candidates: [RatedContact], downward: Int) -> Text {
  picks_for(contacts, candidates, [pushing((0, -downward), (50, 30))])
}

test "a torque gets the pair of pins that opposes it" {
  candidates = rated_at([(20, 0), (80, 0), (20, 60), (80, 60)])
  expect picks_for([], candidates, [Load { torque: Fraction(3_000) }])
    == "[0, 3] at 1/2 by [(0, 50), (0, -50)]"
  expect picks_for([], candidates, [Load { torque: Fraction(-3_000) }])
    == "[1, 2] at 1/2 by [(0, 50), (0, -50)]"
}

test "picks for loads that only just fail can make an earlier pick spare" {
  var candidates = rated_at([(50, 0), (40, 0), (60, 0)])
  candidates[0].strength = Fraction(300)
  expect picks_for([], candidates, [weight()]) == "[0] at 1/3 by [(0, 100)]"
  shifted = [number("1e-12"), number("-1e-12")].map(shift => Load {
    pushes: [Push { ..weight().pushes[0], at: Point(Fraction(50).add(shift), Fraction(30)) }],
  })

  expect picks_for([], candidates, [weight()] + shifted) == "[1, 2] at 1/2 by [(0, 50), (0, 50)]"
}

test "with no pins at all, only a load of nothing is borne, and only without a margin" {
  expect picks_for([], [], [Load {}]) == "[] at 0 by []"
  expect picks_for([], [], [Load {}], Fraction(0)) == "it can slide along (1, 0)"
  expect picks_for([], [], [Load {}, pushing((0, -1), (50, 30))])
    == "load 1 makes it slide along (0, -1)"
}

test "a margin and two loads get seven of a plate's twelve candidates" {
  loads = [pushing((0, -250), (50, 30)), pushing((150, 0), (50, 30))]
  expect pins.choose_for_loads(
    plate(),
    [],
    as_rated(quarters(plate())),
    Fraction(100),
    loads,
    percent,
  ) is :borne(chosen, balances)
    and chosen == [0, 1, 2, 3, 5, 8, 9]
    and balances.map(balance => balance.usage) == [Fraction(5, 6), Fraction(3, 4)]
}

test "a hole that has a contact in it is passed over" {
  contacts = rated_at([(20, 0), (50, 0), (80, 0)])
  holes = rated_at([(20, 0), (35, 0), (50, 0), (65, 0), (80, 0)])
  expect picks_for_push(contacts, holes, 400)
    == "[1, 3] at 4/5 by [(0, 80), (0, 80), (0, 80), (0, 80), (0, 80)]"
  expect picks_for_push(contacts, holes, 600) == "load 0 is overloaded at 6/5"
  expect picks_for_push(contacts, contacts, 400) == "load 0 is overloaded at 4/3"
}

test "a bad candidate is refused, though it would be passed over" {
  contacts = rated_at([(20, 0), (50, 0), (80, 0)])
  weak = RatedContact { ..contacts[0], strength: Fraction(0) }
  expect picks_for_push(contacts, [weak], 400) fails BadStrength.candidate(0)
  expect picks_for_push(contacts, contacts + [weak], 400) fails BadStrength.candidate(3)
  expect picks_for_push(
    contacts,
    contacts + rated_at([(20, 0)], Fraction(-1)),
    400,
  ) fails BadContact { role: :candidate, position: 3, fault: :negative_friction }
}

test "of two candidates at one point, only the earlier counts, but two contacts both do" {
  plain = rated_at([(50, 0)])[0]
  strong = RatedContact { ..plain, strength: Fraction(200) }
  expect picks_for_push([], [plain, strong], 150) == "load 0 is overloaded at 3/2"
  expect picks_for_push([], [strong, plain], 150) == "[0] at 3/4 by [(0, 150)]"
  expect picks_for_push([plain, plain], [], 150) == "[] at 3/4 by [(0, 75), (0, 75)]"
  expect outcome(plate(), [plain, plain], 100, pushing((0, -150), (50, 30)))
    == "borne at 3/4 by [(0, 75), (0, 75)]"
}

test "a rough candidate is passed over for a smooth one that's listed before it" {
  (smooth, rough) = (rated_at([(50, 0)]), rated_at([(50, 0)], Fraction(1)))
  loads = [pushing((10, -40), (50, 0))]
  expect picks_for([], smooth + rough, loads) == "load 0 makes it slide along (1, 0)"
  expect picks_for([], rough + smooth, loads) == "[0] at 1/2 by [(-10, 40)]"
}

test "a point is the same however its numbers were come by" {
  along = plate().point_on_edge(0, Fraction(101, 200)) else panic("that's inside an edge")
  measured = Contact { at: Point(Fraction(505, 10), Fraction(1, 300)) }
  again = each(along, pins.snap(plate(), [measured], percent)[0].at)
  contact = RatedContact { contact: Contact { at: Point(Fraction(-202, -4), Fraction(0, 7)) } }
  candidate = RatedContact { contact: Contact { at: again } }
  load = Load { pushes: [Push { at: along, x: Fraction(0), y: Fraction(-150) }] }
  expect pins.choose_for_loads(plate(), [contact], [candidate], Fraction(100), [load])
    is :overloaded(0, _)
}

test "a taken hole is passed over for a margin too, but not when choosing without loads" {
  smooth = rated_at([(0, 30), (100, 30)])
  rough = rated_at([(0, 30), (100, 30)], Fraction(3, 10))
  expect pins.choose_for_loads(plate(), smooth, rough, Fraction(100), [], percent)
      is :escapes(motion)
    and motion.turn == Fraction(0)
    and motion.x == Fraction(0)
  (fixed, offered) = (smooth.map(rated => rated.contact), rough.map(rated => rated.contact))
  expect pins.choose_with_margin(plate(), fixed, offered, percent) is :held([0, 1], _)
}

test "strengths are refused last: the general one, then contacts, then candidates" {
  var contacts = locators(), candidates = clamps()
  candidates[2].strength = Fraction(0)
  expect picks(contacts, candidates, 50) fails BadStrength.candidate(2)
  expect picks(contacts, candidates, -1) fails BadStrength.general
  cornered = contacts + rated_at([(0, 0)])
  expect picks(cornered, candidates, -1) fails BadContact {
    role: :contact,
    position: 3,
    fault: :on_corner,
  }

  expect picks(contacts, candidates + rated_at([(1, 1)]), -1) fails BadContact {
    role: :candidate,
    position: 3,
    fault: :off_boundary,
  }

  expect picks(cornered, candidates, -1, percent.neg()) fails BadMargin.negative
  contacts[1].strength = Fraction(-3)
  expect picks(contacts, candidates, 50) fails BadStrength.contact(1)
}

test "choosing without loads takes no account of strengths" {
  var candidates = clamps()
  candidates[2].strength = each(none, Fraction(0), Fraction(7))
  (fixed, offered) =
    (locators().map(rated => rated.contact), candidates.map(rated => rated.contact))
  expect pins.choose(plate(), fixed, offered) is :held([1, 2], forces)
    and "{forces}" == "[(0, 1/2), (0, 1/2), (3/10, 0), (-3/10, 0), (0, -1)]"
}

// A field that was added to Contact would stop this compiling.
test "a program can still take a contact apart" {
  Contact { at, friction } = locators()[0].contact
  expect at == Point.whole(20, 0) and friction == Fraction(0)
}
