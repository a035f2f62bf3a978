type Denominator = u8 where it > 0

fn edge(x1: Int, y1: Int, x2: Int, y2: Int) -> Edge {
  Edge(Point.whole(x1, y1), Point.whole(x2, y2))
}

expect "{Point(Fraction(1, 2), Fraction(-4, 6))}" == "(1/2, -2/3)"

test "a point keeps its coordinates" (a: Int, b: Denominator, c: Int, d: Denominator) {
  point = Point(Fraction(a, b), Fraction(c, d))
  expect point.x() == Fraction(a, b) and point.y() == Fraction(c, d)
}

test "points are ordered by x and then by y" {
  (a, b, c, d) = (each(-1..=1), each(-1..=1), each(-1..=1), each(-1..=1))
  first = Point(Fraction(a, 2), Fraction(b, 3))
  second = Point(Fraction(c, 2), Fraction(d, 3))
  expect first.is_before(second) == ((a, b) < (c, d))
}

test "only the points between an edge's ends are inside it" {
  slope = edge(0, 0, 3, 1)
  expect slope.has_inside(Point(Fraction(1), Fraction(1, 3)))
  expect not slope.has_inside(Point(Fraction(1), Fraction(333_333_333_333, 1_000_000_000_000)))
  (x, y) = each((0, 0), (3, 1), (6, 2), (-3, -1))
  expect not slope.has_inside(Point.whole(x, y))
}

test "edges meet if they cross, touch or overlap, but not if they only share an end" {
  base = edge(0, 0, 4, 0)
  expect base.meets(each(edge(2, -1, 2, 1), edge(2, 0, 2, 1), edge(4, -1, 4, 1), edge(4, 0, 1, 0)))
  expect not base.meets(
    each(edge(4, 0, 4, 1), edge(4, 0, 6, 0), edge(5, -1, 5, 1), edge(0, 1, 4, 1))
  )
}
