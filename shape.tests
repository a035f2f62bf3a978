import random
import ./model { Pair }

fn shape_of(outline: [Pair]) -> Shape { Shape(outline.map(((x, y)) => Point.whole(x, y))) }

fn try_shape_of(outline: [Pair]) -> Shape? {
  shape_of(outline) catch _ { return none }
}

test "the corners may go either way around" {
  expect not shape_of([(0, 0), (4, 0), (0, 3)]).is_clockwise
  expect shape_of([(0, 0), (0, 3), (4, 0)]).is_clockwise
}

test "an outline may end on its first corner" {
  expect shape_of([(0, 0), (4, 0), (0, 3), (0, 0)]).corners.size == 3
}

test "an outline with no clear inside is refused" {
  expect shape_of([]) fails :too_few_corners
  expect shape_of([(0, 0), (1, 0), (0, 0)]) fails :too_few_corners
  expect shape_of([(0, 0), (4, 0), (4, 0), (0, 3)]) fails :repeated_corner(2)
  expect shape_of([(0, 0), (2, 2), (2, 0), (0, 2)]) fails :edges_meet(0, 2)
  expect shape_of([(0, 0), (1, 0), (2, 0)]) fails :edges_meet(0, 2)
  expect shape_of([(0, 0), (4, 0), (4, 2), (2, 0), (0, 2)]) fails :edges_meet(0, 3)
}

test "outlines are accepted and oriented as the model says" {
  var rng = random.new(2), accepted = 0
  for _ in 0..10_000 {
    outline = model.random_outline(edit rng)
    corners = outline[..outline.size - if outline[0] == outline[outline.size - 1] { 1 } else { 0 }]
    shape = try_shape_of(outline)
    expect (shape is not none) == model.is_simple(corners)
    if shape is some(simple) {
      expect simple.is_clockwise == (model.double_area(corners) < 0)
      accepted += 1
    }
  }

  expect accepted > 2_000
}

test "a point can be placed exactly on an edge" {
  triangle = shape_of([(0, 0), (4, 0), (0, 3)])
  expect triangle.point_on_edge(1, Fraction(1, 3)) == Point(Fraction(8, 3), Fraction(1))
  expect triangle.point_on_edge(2, Fraction(1, 3)) == Point.whole(0, 2)
  expect triangle.point_on_edge(each(-1, 3), Fraction(1, 2)) is none
  expect triangle.point_on_edge(0, Fraction(each(-1, 0, 1, 2))) is none
}
