// Searches among the layouts that meet the signed deals, once the shop has been searched as if
// nothing were signed.
import random { Rng }
import ./attempts { meet_required }
import ./candidates { follow_leads, reverse_each }
import ./findings { Findings }
import ./needs { Needs }
import ./rows
import ./search
import ./tuning

// Looks for a layout that meets every signed deal, and if there's one, weighs each deal again.
pub fn honor(edit found: Findings, needs: Needs, edit rng: Rng) {
  proved require found.are_for(needs)
  claim found.include(old found) and found.are_for(needs)

  // There's always a search, and it keeps the staples.
  claim any search.improve(_, asked, _, _) returned _ {
    asked.demands == needs.demands and asked.staples == needs.staples
  }

  // They're added one at a time, so that the one that's stuck can be named.
  signed = found.best.shop.signed_deals()
  for at, deal in signed {
    invariant found.include(old found)

    if not meet_beside(edit found, needs, signed[..at], deal, edit rng) { return }
  }

  found.hold(signed)
  _ = found.keep(search.improve(found.best, needs.holding(signed), :thorough, edit rng), needs)
  reverse_each(edit found, needs, tuning.max_rounds, edit rng)
  follow_leads(edit found, needs, edit rng)

  // A lone signed deal has already been weighed with nothing else held.
  if signed.size == 1 { return }
  best = found.leads.best_with(signed)
  for deal in signed { release(edit found, needs, deal, edit rng) }

  found.hold(signed)
  if found.leads.best_with(signed) != best { reverse_each(edit found, needs, 1, edit rng) }
}

// Makes sure of a layout that meets this deal and the earlier ones, which one meets already.
// Returns false if none can be found.
fn meet_beside(
  edit found: Findings,
  needs: Needs,
  earlier: [Int],
  deal: Int,
  edit rng: Rng,
) -> Bool {
  proved require found.are_for(needs)
  claim found.include(old found)
  claim result
    or any search.improve(_, asked, _, _) returned _ { asked == needs.holding(earlier + [deal]) }

  wanted = earlier + [deal]
  if found.leads.best_with(wanted) is not none { return true }

  found.hold(earlier)
  required = needs.holding(wanted)
  for tries in 0..tuning.tries_per_signed_deal {
    invariant tries == 0 or any search.improve(_, asked, _, _) returned _ { asked == required }

    other = meet_required(found.best, required, edit rng) else continue
    if required.shortfall_mm(other) == 0 {
      _ = found.keep(other, needs)
      return true
    }

    found.add_short_of_staples(rows.full(other))
  }

  false
}

// For a signed deal's cost, searches as if it alone weren't signed, since its space might then go
// to offers that it now rules out.
fn release(edit found: Findings, needs: Needs, deal: Int, edit rng: Rng) {
  proved require found.are_for(needs)
  claim found.include(old found)

  others = found.best.shop.signed_deals().filter(other => other != deal)
  found.hold(others)
  for other in others { found.give_up_on(other) }
  reverse_each(edit found, needs, 1, edit rng)
  follow_leads(edit found, needs, edit rng)
}
