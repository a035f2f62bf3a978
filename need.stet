// Shows that pins are needed for a load, without sharing it.
//
// In any motion, a balance resists just as much work as the load does. So a pin is needed if the
// others can't resist that much at full strength. One motion can show that of hundreds of pins.

part proofs/need

import big { Integer }
import ./load { Resultant }
import ./meaning { Amount, Trial }
import ./plan
import ./sharing
import ./support as supporting { Support }
import ./triple { Triple, Vector }

// For each pin, whether the motion shows that the load isn't borne without it.
internal fn shown_by(motion: Triple, supports: [Support], load: Resultant) -> List<Bool> {
  claim result.size == supports.size and every at, is_needed in result {
    if is_needed {
      not meaning.bears(supporting.bearers_of(supports.without(at)), load.load)
    }
  }

  limits = supports.map(support => plan.most_resisted(support, motion))
  var total = Integer.from_int(0)
  for at, limit in limits {
    invariant total.value() == values_of(limits)[..at].sum()

    total = total.add(limit)
  }

  work = load.total.scaled.dot(motion)
  proof others_fall_short(supports, values_of(limits), load, motion.value())
  limits.map(limit => total.sub(limit).mul(load.total.unit).compare(work) < 0)
}
