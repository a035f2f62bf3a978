// Why the pivots come to an end.
//
// Of the two limits that a pivot swaps, take the one that's later in the search order. It can't
// move again until an even later one has. So the limits that have moved are the ones of a binary
// number, which gets larger at each pivot.

part of solver

// Where a limit comes in the search order.
spec fn rank(order: [Size], at: Size) -> Int {
  claim result >= 0
  claim if order.has(at) { result < order.size and order[result] == at }

  order.find(at) else 0
}

// What stays the same from one pivot to the next.
spec data Search { limits: [Triple], total: Vector, order: [Size] }

spec fn Search.share(self, basis: Basis) -> Int {
  opaque
  if basis.is_within(@limits) { @total.dot(basis.normal_value(@limits)) } else { 0 }
}

// The work that a limit does against the motion that's at right angles to a basis's last two.
spec fn Search.work(self, basis: Basis, at: Size) -> Int {
  opaque
  if basis.is_within(@limits) and at < @limits.size {
    @limits[at].value().dot(basis.normal_value(@limits))
  } else {
    0
  }
}

// Whether the basis's first limit is the earliest that has to leave.
spec fn Search.is_leaving(self, basis: Basis) -> Bool {
  basis.is_within(@limits)
    and @work(basis, basis.a) > 0
    and @share(basis) > 0
    and (@share(basis.rotated()) <= 0 or rank(@order, basis.a) <= rank(@order, basis.b))
    and (@share(basis.rotated().rotated()) <= 0 or rank(@order, basis.a) <= rank(@order, basis.c))
}

// Whether this is the earliest limit that can take the place of the basis's first.
spec fn Search.is_entering(self, basis: Basis, entering: Size) -> Bool {
  opaque
  entering < @limits.size and @work(basis, entering) < 0 and every at: Size {
    @work(basis, at) >= 0 or rank(@order, entering) <= rank(@order, at)
  }
}

spec fn Basis.rotated(self) -> Basis { Basis { a: @b, b: @c, c: @a } }

spec fn Basis.has(self, at: Size) -> Bool { @a == at or @b == at or @c == at }

// Whether two bases have the same limits after this place in the order.
spec fn agree_after(order: [Size], one: Basis, other: Basis, place: Int) -> Bool {
  every at: Size { rank(order, at) <= place or one.has(at) == other.has(at) }
}

// Whether a pivot from `earlier` would be the one that last moved this limit.
spec fn Search.moved_from(self, earlier: Basis, basis: Basis, at: Size) -> Bool {
  opaque
  @is_leaving(earlier)
    and agree_after(@order, earlier, basis, rank(@order, at))
    and if basis.has(at) {
      @is_entering(earlier, at) and rank(@order, earlier.a) < rank(@order, at)
    } else {
      earlier.a == at
    }
}

spec fn Search.has_moved(self, basis: Basis, at: Size) -> Bool {
  opaque
  any earlier: Basis { @moved_from(earlier, basis, at) }
}

// A binary number with a one for each limit, from this place in the order on, that hasn't moved.
spec fn Search.pivots_left(self, basis: Basis, place: Int) -> Int {
  decreases @order.size - place
  claim result >= 0

  if not 0 <= place < @order.size { return 0 }
  at = @order[place]
  is_done = rank(@order, at) != place or @has_moved(basis, at)
  2 * @pivots_left(basis, place + 1) + if is_done { 0 } else { 1 }
}

proof fn works_of_a_basis(search: Search, basis: Basis) {
  claim search.work(basis, basis.b) == 0 and search.work(basis, basis.c) == 0
}

// Cramer's rule, for the total's work against the motion of another basis.
proof fn shares_add_up(search: Search, basis: Basis, other: Basis) {
  require basis.is_within(search.limits), other.is_within(search.limits)
  claim search.share(other) * search.work(basis, basis.a)
    == search.share(basis) * search.work(other, basis.a)
      + search.share(basis.rotated()) * search.work(other, basis.b)
      + search.share(basis.rotated().rotated()) * search.work(other, basis.c)

  (a, b, c) =
    (search.limits[basis.a].value(), search.limits[basis.b].value(), search.limits[basis.c].value())
  motion = other.normal_value(search.limits)
  work_by_cramers_rule(a, b, c, search.total, motion)
}

proof fn work_by_cramers_rule(a: Vector, b: Vector, c: Vector, total: Vector, motion: Vector) {
  claim total.dot(motion) * a.dot(b.cross(c))
    == total.dot(b.cross(c)) * a.dot(motion)
      + total.dot(c.cross(a)) * b.dot(motion)
      + total.dot(a.cross(b)) * c.dot(motion)
}

// A limit can't both leave and enter while all the later ones stay as they are.
proof fn no_round_trip(search: Search, left: Basis, entered: Basis) {
  require is_search_order(search.order, search.limits.size)
  require search.is_leaving(left), search.is_leaving(entered)
  require agree_after(search.order, left, entered, rank(search.order, left.a))
  require rank(search.order, entered.a) < rank(search.order, left.a)
  claim not search.is_entering(entered, left.a)

  if search.is_entering(entered, left.a) {
    works_of_a_basis(search, left)
    works_of_a_basis(search, entered)
    shares_add_up(search, left, entered)

    // That sum is positive, but by the order of the two choices, none of its terms is.
    prove search.share(left) * search.work(entered, left.a) < 0
    prove search.share(left.rotated()) * search.work(entered, left.b) <= 0
    prove search.share(left.rotated().rotated()) * search.work(entered, left.c) <= 0
  }
}

// Whether a pivot from `basis`, rotated to `leaving`, gives `next`.
spec fn Search.is_pivot(self, basis: Basis, leaving: Basis, next: Basis) -> Bool {
  is_search_order(@order, @limits.size)
    and (leaving == basis or leaving == basis.rotated() or leaving == basis.rotated().rotated())
    and @is_leaving(leaving)
    and @is_entering(leaving, next.a)
    and next.b == leaving.c
    and next.c == leaving.b
}

// The later of the two limits that a pivot swaps.
spec fn later_of(order: [Size], leaving: Basis, next: Basis) -> Size {
  if rank(order, leaving.a) < rank(order, next.a) { next.a } else { leaving.a }
}

proof fn later_limit_moves(search: Search, basis: Basis, leaving: Basis, next: Basis) {
  require search.is_pivot(basis, leaving, next)

  spec later = later_of(search.order, leaving, next)
  claim search.order.has(later)
    and agree_after(search.order, basis, next, rank(search.order, later))
  claim search.has_moved(next, later) and not search.has_moved(basis, later)

  works_of_a_basis(search, leaving)
  prove every earlier: Basis { not search.moved_from(earlier, basis, later) } by {
    if search.moved_from(earlier, basis, later) {
      if later == next.a {
        no_round_trip(search, earlier, leaving)
      } else {
        no_round_trip(search, leaving, earlier)
      }
    }
  }
}

proof fn even_later_limits_stay(search: Search, basis: Basis, next: Basis, at: Size, place: Int) {
  require agree_after(search.order, basis, next, place), place < rank(search.order, at)
  claim search.has_moved(basis, at) == search.has_moved(next, at)
}

proof fn fewer_pivots_left(search: Search, basis: Basis, leaving: Basis, next: Basis, place: Int) {
  decreases search.order.size - place
  require search.is_pivot(basis, leaving, next), 0 <= place <= search.order.size

  spec moved = rank(search.order, later_of(search.order, leaving, next))
  claim if place <= moved {
    search.pivots_left(next, place) < search.pivots_left(basis, place)
  } else {
    search.pivots_left(next, place) == search.pivots_left(basis, place)
  }

  later_limit_moves(search, basis, leaving, next)
  if place < search.order.size {
    fewer_pivots_left(search, basis, leaving, next, place + 1)
    if moved < rank(search.order, search.order[place]) {
      even_later_limits_stay(search, basis, next, search.order[place], moved)
    }
  }
}
