// Picks extra pins to bear some loads.

import ./bearing { Attempt, Balance }
import ./choice
import ./fraction { Fraction }
import ./load { Resultant }
import ./margin as margins { Allowance }
import ./plan { Prices }
import ./slip
import ./support as supporting { Support }
import ./verdict { Motion }

// `borne` has the positions of the chosen candidates, in rising order, and a balance for each load.
// Its forces are for the contacts, followed by the chosen candidates.
//
// The other cases are for the contacts and all of the candidates together. `escapes` and `loose`
// are as in a MarginChoice, and only come with a margin. `gives_way` and `overloaded` have the
// position of the first load that isn't borne, and then its motion or its usage.
pub type LoadChoice =
  | borne(List<Size>, List<Balance>)
  | escapes(Motion)
  | loose(Motion)
  | gives_way(Size, Motion)
  | overloaded(Size, Fraction)

// Starts from the picks that hold by the margin, if there's one. Then it adds more for each load in
// turn, since more picks never undo what's borne, and drops those that later ones made spare.
internal fn pick(
  fixed: [Support],
  candidates: [Support],
  loads: [Resultant],
  allowances: [Allowance],
) -> LoadChoice {
  var chosen = List<Size>()
  if not allowances.is_empty() {
    chosen = match slip.pick(
      supporting.pins_of(fixed),
      supporting.pins_of(candidates),
      allowances,
    ) {
      :escapes(motion) => return :escapes(motion)
      :loose(motion) => return :loose(motion)
      :held(positions, _) => positions
    }
  }

  for position, load in loads {
    match add_picks(fixed, candidates, load, edit chosen) {
      :borne(_) => {}
      :overloaded(sharing) => return :overloaded(position, sharing.usage())
      :gives_way(motion) =>
        return :gives_way(position, bearing.best_escape(fixed + candidates, load, motion))
    }
  }

  drop_spares(fixed, candidates, loads, allowances, edit chosen)
  supports = choice.with_chosen(fixed, candidates, chosen)
  var balances = List<Balance>()
  for load in loads {
    :borne(balance) = bearing.judge(supports, load) else panic("the chosen pins bear every load")
    balances.push(balance)
  }

  :borne(chosen, balances)
}

// Adds picks until they bear the load or there are no more, and returns the last attempt.
fn add_picks(
  fixed: [Support],
  candidates: [Support],
  load: Resultant,
  edit chosen: List<Size>,
) -> Attempt {
  var unpicked = all_but(chosen, candidates.size)
  loop {
    decreases unpicked.size

    attempt = bearing.attempt(choice.with_chosen(fixed, candidates, chosen), load)
    prices = match attempt {
      :borne(_) => return attempt
      :overloaded(sharing) => sharing.prices
      :gives_way(motion) => Prices.against(motion)
    }

    if unpicked.is_empty() { return attempt }
    take_best(candidates, prices, edit unpicked)
    chosen = all_but(unpicked, candidates.size)
  }
}

// Takes the candidate that could make the most profit, or the earliest of those that tie.
//
// A load that's too much for them all would then be shared a thousand times over, once for each
// candidate. So it takes one for every eight picks so far, or all of them if none helps. Larger
// batches are slower, since they're mostly neighbors that have to be dropped again.
fn take_best(candidates: [Support], prices: Prices, edit unpicked: List<Size>) {
  offers = candidates.map(support => prices.best_offer(support))
  unpicked.sort()
  unpicked.sort_with((a, b) => offers[a].beats(offers[b]))
  if offers[unpicked[0]].profit.is_zero() {
    unpicked.clear()
  } else {
    unpicked.remove_range(0, ((candidates.size - unpicked.size) / 8).clamp(1, unpicked.size))
  }
}

// The positions below `count` that aren't among these, in rising order.
fn all_but(excluded: [Size], count: Size) -> List<Size> {
  skipped = Set.of(excluded)
  var rest = List<Size>()
  for at in 0..count {
    if not skipped.has(at) { rest.push(at) }
  }

  rest
}

// A pick that's needed is still needed once others have gone, so each is only tried once.
fn drop_spares(
  fixed: [Support],
  candidates: [Support],
  loads: [Resultant],
  allowances: [Allowance],
  edit chosen: List<Size>,
) {
  var kept = 0
  while kept < chosen.size {
    decreases chosen.size - kept

    var others = copy chosen
    _ = others.remove(kept)
    if will_do(choice.with_chosen(fixed, candidates, others), loads, allowances) {
      chosen = others
    } else {
      kept += 1
    }
  }
}

fn will_do(supports: [Support], loads: [Resultant], allowances: [Allowance]) -> Bool {
  slip.slip_from(supporting.pins_of(supports), allowances) is none
    and loads.all(load => bearing.attempt(supports, load) is :borne(_))
}
