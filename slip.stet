// Decides whether some pins hold a shape by a margin.

import ./choice
import ./contact { Contact }
import ./fraction { Fraction }
import ./meaning
import ./shape { Shape }
import ./verdict { Force, Motion }

// `held` and `escapes` are as in a Verdict. `loose` has a motion that slips, where none escapes.
// That motion presses into some contact, but only within the margin.
pub type MarginVerdict = held(List<Force>) | loose(Motion) | escapes(Motion)

// `held` and `escapes` are as in a Choice. `loose` has a motion that slips past the contacts and
// all of the candidates together, where none escapes them.
pub type MarginChoice = held(List<Size>, List<Force>) | loose(Motion) | escapes(Motion)

// Why a margin is refused.
pub type BadMargin = negative

pub BadMargin is Shown {
  fn text(self) -> Text { "the margin is negative" }
}

// Whether the shape is held by the margin with the chosen candidates, and isn't if any one of them
// is left out.
internal spec fn just_holds_by(
  shape: Shape,
  contacts: [Contact],
  candidates: [Contact],
  chosen: [Size],
  margin: Fraction,
) -> Bool {
  choice.are_positions(chosen, candidates.size)
    and meaning.holds_by(shape, choice.joined(contacts, candidates, chosen), margin)
    and every position in 0..chosen.size {
      not meaning.holds_by(
        shape,
        choice.joined(contacts, candidates, chosen.without(position)),
        margin,
      )
    }
}
