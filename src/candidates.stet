// Decides which searches to run for the layouts that the planner chooses among: the best that it
// can find, for each deal the best that treats that deal the other way, and those that meet several
// deals together.
import random { Rng }
import ./attempts { add_staples, meet_required, meet_without_rules, reverse_decision }
import ./conditions
import ./draft { Draft }
import ./findings { Findings }
import ./needs { Needs }
import ./rows
import ./search
import ./spare { deals_agree, finish }
import ./tuning

// Whatever a search that reversed a decision came back with is among the findings.
spec fn keeps_every_reversal(found: Findings, needs: Needs) -> Bool {
  every reverse_decision(_, _, _, _) returned reversed {
    if reversed is some(other) {
      other.shop == found.best.shop
        and (found.layouts.has(finish(other, needs))
          or found.short_of_staples.has(rows.full(other)))
    }
  }
}

// Searches as if no deal were signed. `packed` has every staple's minimum.
pub fn find(packed: Draft, needs: Needs, edit rng: Rng) -> Findings {
  proved require needs.is_for(packed.shop) and packed.shop.has_distinct_products()
  claim result.are_for(needs)

  // Every deal gets a search of its own, and no layout from those is thrown away.
  claim every deal in 0..packed.shop.deals.size { reverse_decision(_, _, deal, _) called }
  claim result.best.shop == packed.shop and keeps_every_reversal(result, needs)

  // No such search is held to another deal, even a signed one.
  claim before reverse_decision(_, asked, _, _) { asked == needs }

  // Some layout meets each deal, unless the search for one gave up.
  claim every deal in 0..packed.shop.deals.size {
    result.meet(packed.shop, deal) or reverse_decision(_, _, deal, _) returned none
  }

  // If it did, a layout meets the deal against the placing rules, unless that search gave up too.
  claim every deal in 0..packed.shop.deals.size {
    result.has_way(deal) or meet_without_rules(_, _, deal) returned none
  }

  plain = search.improve(packed, needs.ignoring_deals(), :thorough, edit rng)
  var found = Findings(plain)
  _ = found.keep(plain, needs)
  if packed.shop.deals.is_empty() { return found }

  _ = found.keep(search.improve(plain, needs, :thorough, edit rng), needs)
  reverse_each(edit found, needs, tuning.max_rounds, edit rng)
  follow_leads(edit found, needs, edit rng)
  try_each_without_rules(edit found, needs, edit rng)
  found
}

// A deal's cost is read from the difference between two layouts, so they should differ in little
// else. When one turns out to be better, every deal is therefore tried again from that one.
pub fn reverse_each(edit found: Findings, needs: Needs, rounds: Int, edit rng: Rng) {
  proved require found.are_for(needs) and rounds > 0
  claim found.include(old found)
  claim keeps_every_reversal(found, needs)

  spec is_first = (old found).show_best(needs) and not (old found).is_hopeless.has(true)
  claim if is_first {
    every deal in 0..found.is_hopeless.size {
      reverse_decision(_, _, deal, _) called
        and (found.meet(found.best.shop, deal) or reverse_decision(_, _, deal, _) returned none)
    }
  }

  deal_count = found.is_hopeless.size
  var tries_since_better = 0
  for turn in 0..rounds * deal_count {
    invariant if is_first { found.show_best(needs) }
    invariant if is_first {
      every at in 0..min(turn, deal_count) {
        found.meet(found.best.shop, at) or reverse_decision(_, _, at, _) returned none
      }
    }

    invariant if is_first {
      every at in turn..deal_count { not found.is_hopeless[at] }
    }

    invariant if is_first {
      every at in 0..min(turn, deal_count) { reverse_decision(_, _, at, _) called }
    }

    if tries_since_better == deal_count { break }
    tries_since_better += 1
    deal = turn % deal_count
    if found.is_hopeless[deal] { continue }
    other = reverse_decision(found.best, needs.holding(found.held), deal, edit rng) else {
      found.give_up_on(deal)
      continue
    }

    if needs.shortfall_mm(other) > 0 {
      found.give_up_on(deal)
      layout = rows.full(other)
      proof deals_agree(needs, other, layout, deal)
      found.add_short_of_staples(layout)
      continue
    }

    if found.keep(other, needs) { tries_since_better = 0 }
  }
}

// Gives a short search to each set of deals that could change the plan or a cost by much.
pub fn follow_leads(edit found: Findings, needs: Needs, edit rng: Rng) {
  proved require found.are_for(needs)
  claim found.include(old found)
  claim keeps_every_reversal(found, needs)

  var has_new_best = false
  loop {
    if found.next_lead() is some(lead) {
      required = needs.requiring(lead.has_deal)
      packed = search.pack(Draft.empty(found.best.shop), required, edit rng, :lead)
      if required.shortfall_mm(packed) > 0 {
        found.add_missed_lead(lead)
      } else if found.keep(search.improve(packed, required, :gentle, edit rng), needs) {
        has_new_best = true
      }
    } else if has_new_best {
      has_new_best = false
      reverse_each(edit found, needs, 1, edit rng)
    } else {
      return
    }
  }
}

fn try_each_without_rules(edit found: Findings, needs: Needs, edit rng: Rng) {
  proved require found.are_for(needs)
  claim found.include(old found)
  claim every deal in 0..found.best.shop.deals.size {
    found.has_way(deal) or meet_without_rules(_, _, deal) returned none
  }

  claim keeps_every_reversal(found, needs)

  for deal in 0..found.best.shop.deals.size { try_without_rules(edit found, needs, deal, edit rng) }
}

// If nothing that's been found meets this deal, finds out whether the placing rules are in its way.
fn try_without_rules(edit found: Findings, needs: Needs, deal: Int, edit rng: Rng) {
  proved require found.are_for(needs) and 0 <= deal < found.best.shop.deals.size
  claim found.include(old found)
  claim found.has_way(deal) or meet_without_rules(_, _, deal) returned none
  claim keeps_every_reversal(found, needs)

  offer = found.best.shop.deals[deal]
  if (found.layouts + found.short_of_staples).any(
    each => conditions.are_met(found.best.shop, each, offer)
  ) {
    return
  }

  layout = meet_without_rules(found.best.shop, needs, deal) else return
  allowed = Draft.allowed_part(found.best.shop, layout)
  if not needs.met_deals(allowed).has(deal) {
    found.add_against_rules(layout)
    return
  }

  // The rules aren't to blame, since that search happened on a way that the others had missed.
  required = needs.with_stance(deal, :required)
  other = add_staples(allowed, required, edit rng)
  if required.shortfall_mm(other) > 0 {
    short = rows.trimmed(other)
    proof deals_agree(needs, other, short, deal)
    found.add_short_of_staples(short)
  } else if found.keep(search.improve(other, required, :thorough, edit rng), needs) {
    reverse_each(edit found, needs, 1, edit rng)
  }
}

// Looks for a way to meet all the wanted deals, just as for one deal with all their conditions.
pub fn try_together(edit found: Findings, needs: Needs, is_wanted: [Bool], edit rng: Rng) {
  proved require found.are_for(needs)
  claim found.include(old found) and found.are_for(needs)

  // If the search meets them all and keeps the staples, its layout is kept.
  claim any meet_required(_, asked, _) returned met {
    asked.asks_for(needs, is_wanted)
      and if met is some(other) {
        other.shop == found.best.shop
          and (not asked.are_provided(other) or found.layouts.has(finish(other, needs)))
      }
  }

  claim any search.improve(_, asked, _, _) returned _ { asked.asks_for(needs, is_wanted) }

  required = needs.requiring(is_wanted)
  other = meet_required(found.best, required, edit rng) else return
  if required.shortfall_mm(other) > 0 { return }
  if found.keep(other, needs) { reverse_each(edit found, needs, 1, edit rng) }
  follow_leads(edit found, needs, edit rng)
}
