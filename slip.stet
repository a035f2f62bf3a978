// Decides whether some pins hold a shape by a margin.

import ./verdict { Force, Motion }

// `held` and `escapes` are as in a Verdict. `loose` has a motion that slips, where none escapes.
// That motion presses into some contact, but only within the margin.
pub type MarginVerdict = held(List<Force>) | loose(Motion) | escapes(Motion)

// `held` and `escapes` are as in a Choice. `loose` has a motion that slips past the contacts and
// all of the candidates together, where none escapes them.
pub type MarginChoice = held(List<Size>, List<Force>) | loose(Motion) | escapes(Motion)

// Why a margin is refused.
pub type BadMargin = negative

pub BadMargin is Shown {
  fn text(self) -> Text { "the margin is negative" }
}
