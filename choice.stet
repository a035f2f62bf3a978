// Picks extra pins from a list of candidates.

import big { Integer }
import ./contact { Pin }
import ./solver
import ./triple { Triple, Vector }
import ./verdict { Force, Motion }

// `held` has the positions of the chosen candidates, in rising order, and then forces that balance:
// one for each contact, followed by one for each chosen candidate. `escapes` has a motion that gets
// past the contacts and all of the candidates together.
pub type Choice = held(List<Size>, List<Force>) | escapes(Motion)

// Blocks one escape after another until there's none left, and then drops the picks that later ones
// made spare. A pick resists a motion that all the earlier ones allow, so none is picked twice.
internal fn pick(fixed: [Pin], candidates: [Pin]) -> Choice {
  limits = contact.limits_of(candidates)
  var chosen = List<Size>()
  while escape_from(with_chosen(fixed, candidates, chosen)) is some(motion) {
    limit = firmest_against(limits, motion) else return :escapes(Motion.from_scaled(motion))
    chosen.push(limit / 2)
  }

  chosen.sort()
  while find_spare(fixed, candidates, chosen) is some(spare) { _ = chosen.remove(spare) }

  :held(forces) = verdict.judge(with_chosen(fixed, candidates, chosen))
    else panic("no motion escapes the chosen pins")
  :held(chosen, forces)
}

fn with_chosen(fixed: [Pin], candidates: [Pin], chosen: [Size]) -> List<Pin> {
  fixed + chosen.map(at => candidates[at])
}

fn escape_from(pins: [Pin]) -> Triple? {
  if solver.solve(contact.limits_of(pins)) is :free(motion) { motion } else { none }
}

// Finds the limit that the motion runs into fastest, or the earliest of those that tie. Taking just
// any that resists would creep around the shape, and end on a grip that only barely holds.
fn firmest_against(limits: [Triple], motion: Triple) -> Size? {
  var firmest: (Size, Speed)? = none
  for at, limit in limits {
    if limit.side(motion) >= 0 { continue }
    speed = Speed(limit, motion)
    if firmest is some((_, best)) and not speed.exceeds(best) { continue }
    firmest = (at, speed)
  }

  (try firmest).0
}

// How fast a contact point moves along a limit's force. It's squared to keep it exact.
data Speed { work_squared: Integer, force_squared: Integer }

fn Speed.new(limit: Triple, motion: Triple) -> Speed {
  Speed {
    work_squared: limit.dot(motion).pow(2),
    force_squared: limit.x.pow(2).add(limit.y.pow(2)),
  }
}

fn Speed.exceeds(self, other: Speed) -> Bool {
  @work_squared.mul(other.force_squared).compare(other.work_squared.mul(@force_squared)) > 0
}

// Returns a position in `chosen` whose pin the shape is held without.
fn find_spare(fixed: [Pin], candidates: [Pin], chosen: [Size]) -> Size? {
  for position in 0..chosen.size {
    var others = copy chosen
    _ = others.remove(position)
    if escape_from(with_chosen(fixed, candidates, others)) is none { return position }
  }

  none
}
