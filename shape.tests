import random
import ./tests/helpers/jigs { polygon }
import ./tests/helpers/model { Pair }

fn try_polygon(outline: [Pair]) -> Shape? {
  polygon(outline) catch _ { return none }
}

test "the corners may go either way around" {
  expect not polygon([(0, 0), (4, 0), (0, 3)]).is_clockwise
  expect polygon([(0, 0), (0, 3), (4, 0)]).is_clockwise
}

test "an outline may end on its first corner" {
  expect polygon([(0, 0), (4, 0), (0, 3), (0, 0)]).corners.size == 3
}

test "an outline with no clear inside is refused" {
  expect polygon([]) fails :too_few_corners
  expect polygon([(0, 0), (1, 0), (0, 0)]) fails :too_few_corners
  expect polygon([(0, 0), (4, 0), (4, 0), (0, 3)]) fails :repeated_corner(2)
  expect polygon([(0, 0), (2, 2), (2, 0), (0, 2)]) fails :edges_meet(0, 2)
  expect polygon([(0, 0), (1, 0), (2, 0)]) fails :edges_meet(0, 2)
  expect polygon([(0, 0), (4, 0), (4, 2), (2, 0), (0, 2)]) fails :edges_meet(0, 3)
}

test "outlines are accepted and oriented as the model says" {
  var rng = random.new(2), accepted = 0
  for _ in 0..10_000 {
    outline = model.random_outline(edit rng)
    corners = outline[..outline.size - if outline[0] == outline[outline.size - 1] { 1 } else { 0 }]
    shape = try_polygon(outline)
    expect (shape is not none) == model.is_simple(corners)
    if shape is some(simple) {
      expect simple.is_clockwise == (model.double_area(corners) < 0)
      accepted += 1
    }
  }

  expect accepted > 2_000
}

test "winding outlines of up to sixty corners are accepted and oriented as the model says" {
  var rng = random.new(7), refused = 0
  for _ in 0..12 {
    var corners: List<Pair> = [(0, 0), (6, 0), (0, 6)]
    while corners.size < 60 {
      // The list may start at any corner, and go around in either direction.
      start = rng.below(corners.size)
      var outline = model.with_random_corner(edit rng, corners[start..] + corners[..start])
      if rng.below(2) == 0 { outline.reverse() }
      if outline[0] == outline[outline.size - 1] { continue }

      shape = try_polygon(outline)
      expect (shape is not none) == model.is_simple(outline)
      if shape is some(simple) {
        expect simple.is_clockwise == (model.double_area(outline) < 0)
        corners = outline
      } else {
        refused += 1
      }
    }
  }

  expect refused > 1_000
}

test "each refusal of an outline says what's wrong" {
  expect "{BadShape.too_few_corners}" == "a shape needs at least three corners"
  expect "{BadShape.repeated_corner(2)}" == "corner 2 repeats an earlier corner"
  expect "{BadShape.edges_meet(0, 3)}" == "edges 0 and 3 cross, touch or overlap"
}

test "a point can be placed exactly on an edge" {
  triangle = polygon([(0, 0), (4, 0), (0, 3)])
  expect triangle.point_on_edge(1, Fraction(1, 3)) == Point(Fraction(8, 3), Fraction(1))
  expect triangle.point_on_edge(2, Fraction(1, 3)) == Point.whole(0, 2)
  expect triangle.point_on_edge(each(-1, 3), Fraction(1, 2)) is none
  expect triangle.point_on_edge(0, Fraction(each(-1, 0, 1, 2))) is none
}

// `check` would get over a miss, but only by trying every edge.
test "the quick search finds the edge of every point that's inside one" {
  var rng = random.new(11)
  for _ in 0..1_000 {
    corners = model.random_polygon(edit rng)
    touches = model.random_touches(edit rng, corners, 16)
    points = (touches.map(touch => touch.at) + corners).map(((x, y)) => Point.whole(x, y))
    for at, found in polygon(corners).find_edges(points) { expect found == touches.get(at)?.edge }
  }
}
