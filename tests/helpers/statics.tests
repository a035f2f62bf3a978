// A slow, plain way to balance a load, for tests to compare the package with. It writes out the
// rules for a balance as one table for the textbook simplex method, and only shares Fraction.

import ../../fraction { Fraction }
import ./model { Pair, Pull, Touch }

// A contact with its strength.
pub data Rated { touch: Touch, strength: Fraction }

pub data Least { usage: Fraction, effort: Fraction }

// Each force is made of amounts along these four directions, and its effort is at most their sum.
const axes = [(1, 0), (-1, 0), (0, 1), (0, -1)]

// Returns the least usage of any balance and then its least total effort, or none if there's none.
pub fn least(corners: [Pair], contacts: [Rated], pull: Pull) -> Least? {
  // The columns are the forces' amounts, the usage, a slack for each row, and the right-hand side.
  usage = 4 * contacts.size
  height = 3 + 4 * contacts.size
  last = usage + 1 + height
  blank = List.filled(last + 1, Fraction(0))
  var rows = List.filled(height, blank), costs = List.filled(3, blank)

  // The first three rows cancel the load. Their slacks are what's left of it, and cost the most.
  (x, y, torque) = pull.total()
  sums = [x, y, torque]
  signs = sums.map(sum => if sum > 0 { -1 } else { 1 })
  for position, Rated { touch, strength } in contacts {
    normal = model.inward(corners, touch)
    first = 3 + 4 * position
    for offset, axis in axes {
      column = 4 * position + offset
      for row, part in [axis.0, axis.1, model.cross(touch.at, axis)] {
        rows[row][column] = Fraction(part * signs[row])
      }

      // Each of these rows is at most 0: no pulling, no drag beyond friction, and the usage.
      (push, drag) = (model.dot(normal, axis), model.cross(normal, axis))
      rows[first][column] = Fraction(-push)
      rows[first + 1][column] = Fraction(4 * drag - touch.quarters * push)
      rows[first + 2][column] = Fraction(-4 * drag - touch.quarters * push)
      rows[first + 3][column] = Fraction(1)
      costs[2][column] = Fraction(1)
    }

    rows[first + 3][usage] = strength.neg()
  }

  costs[1][usage] = Fraction(1)
  var basis = List.filled_by(height, row => usage + 1 + row)
  for row, slack in basis { rows[row][slack] = Fraction(1) }
  for row, sum in sums {
    rows[row][last] = Fraction(sum.abs())
    costs[0][basis[row]] = Fraction(1)
    eliminate(edit costs[0], rows[row], basis[row])
  }

  while first_to_save(costs) is some(column) {
    row = first_to_run_out(rows, basis, column)
    pivot = rows[row].map(entry => quotient(entry, rows[row][column]))
    for edit other in rows { eliminate(edit other, pivot, column) }
    for edit cost in costs { eliminate(edit cost, pivot, column) }
    rows[row] = pivot
    basis[row] = column
  }

  if costs[0][last].sign() != 0 { return none }
  Least { usage: costs[1][last].neg(), effort: costs[2][last].neg() }
}

// Each row of costs only breaks ties in the ones before it.
fn first_to_save(costs: [List<Fraction>]) -> Size? {
  for column in 0..costs[0].size - 1 {
    if costs.map(cost => cost[column].sign()) < [0, 0, 0] { return column }
  }

  none
}

// A tie goes to the earliest column in the basis (Bland's rule).
fn first_to_run_out(rows: [List<Fraction>], basis: [Int], column: Int) -> Size {
  var first: (Size, Fraction)? = none
  for at, row in rows {
    if row[column].sign() <= 0 { continue }
    room = quotient(row[row.size - 1], row[column])
    if first is some((best, least)) and (room.compare(least), basis[at]) > (0, basis[best]) {
      continue
    }

    first = (at, room)
  }

  (first else panic("no cost falls below 0")).0
}

fn eliminate(edit row: List<Fraction>, pivot: [Fraction], column: Int) {
  factor = row[column]
  if factor.sign() == 0 { return }
  for at, entry in pivot {
    if entry.sign() != 0 { row[at] = row[at].sub(entry.mul(factor)) }
  }
}

pub fn quotient(above: Fraction, below: Fraction) -> Fraction {
  above.div(below) else panic("it isn't zero")
}
