// Finds the candidates that have a hole to themselves. A second pin in one hole couldn't be fitted,
// so its strength mustn't count toward a load.

import ./meaning
import ./picks
import ./support { RatedContact }
import ./triple { Triple }

// The positions of the candidates that aren't passed over, in rising order.
internal fn open_positions(contacts: [RatedContact], candidates: [RatedContact]) -> List<Size> {
  claim are_open(contacts, candidates, result)

  var taken = Set.of(contacts.map(rated => rated.contact.at.scaled)), open = List<Size>()
  for at, rated in candidates {
    invariant are_open(contacts, candidates[..at], open)
    invariant every point: Triple {
      taken.has(point)
        == ((any other in contacts { other.contact.at.scaled == point })
          or any earlier in 0..at { candidates[earlier].contact.at.scaled == point })
    }

    prove taken.has(rated.contact.at.scaled) == meaning.is_passed_over(contacts, candidates, at)
    if not taken.has(rated.contact.at.scaled) { open.push(at) }
    taken.add(rated.contact.at.scaled)
  }

  open
}

internal spec fn are_open(
  contacts: [RatedContact],
  candidates: [RatedContact],
  open: [Size],
) -> Bool {
  picks.are_positions(open, candidates.size)
    and picks.are_rising(open)
    and open.map(at => candidates[at]) == meaning.not_passed_over(contacts, candidates)
    and every at in open { not meaning.is_passed_over(contacts, candidates, at) }
}
