// Finds the layouts that the planner chooses among: the best that it can, for each deal the best
// that treats that deal the other way, and those that meet several deals together. It does that
// first as if no deal were signed, and then again among the layouts that meet the signed ones.
import random { Rng }
import ./attempts { add_staples, meet_required, meet_without_rules, reverse_decision }
import ./conditions { all_hold }
import ./draft { Draft }
import ./layout { Layout }
import ./leads { Leads, Mix }
import ./needs { Needs }
import ./rows
import ./sales { Money }
import ./search
import ./shop { Shop }
import ./spare { deals_agree, finish }
import ./trim { Trimmer }

// On a large shop, almost any further search finds a few cents, so the rounds need an end.
const max_rounds = 3

// Most leads come to nothing, and most that fit do so within a few hundred steps.
const lead_steps_per_shelf = 500

// A search can miss a tight fit, and missing one for the signed deals leaves the owner with no
// plan.
const tries_per_signed_deal = 4

// Each of `layouts` has every staple's minimum. Each of `short_of_staples` meets a deal and any
// held ones, for which no way was found that keeps the staples too. All those keep the placing
// rules. Each of `against_rules` meets a deal, for which no way was found that keeps them.
pub type Findings {
  pub readonly layouts: List<Layout>,
  pub readonly short_of_staples: List<Layout> = [],
  pub readonly against_rules: List<Layout> = [],
  best: Draft,              // Where each further search starts.
  held: List<Int> = [],     // The deals that `best` has to meet, whatever they pay.
  is_hopeless: List<Bool>,  // For each deal, whether it's no use trying it the other way.
  leads: Leads,             // It's told of each of `layouts`, in order.
}
  claim @is_hopeless.size == @best.shop.deals.size

spec fn any_meets(layouts: [Layout], shop: Shop, deal: Int) -> Bool {
  shop.deals.get(deal) is some(offer) and any layout in layouts { all_hold(shop, layout, offer) }
}

spec fn Findings.meet(self, shop: Shop, deal: Int) -> Bool {
  any_meets(@layouts, shop, deal) or any_meets(@short_of_staples, shop, deal)
}

spec fn Findings.has_way(self, deal: Int) -> Bool {
  @meet(@best.shop, deal) or any_meets(@against_rules, @best.shop, deal)
}

pub spec fn Findings.are_for(self, needs: Needs) -> Bool {
  needs.is_for(@best.shop) and @best.shop.has_distinct_products()
}

// They're for the same shop, and no layout has been thrown away.
pub spec fn Findings.include(self, earlier: Findings) -> Bool {
  @best.shop == earlier.best.shop
    and (every layout in earlier.layouts { @layouts.has(layout) })
    and (every layout in earlier.short_of_staples { @short_of_staples.has(layout) })
    and every layout in earlier.against_rules { @against_rules.has(layout) }
}

spec fn Findings.show_best(self, needs: Needs) -> Bool {
  every deal in 0..@is_hopeless.size {
    not needs.meets(@best, deal) or any_meets(@layouts, @best.shop, deal)
  }
}

// Whatever a search that reversed a decision came back with is among the findings.
spec fn keeps_every_reversal(found: Findings, needs: Needs) -> Bool {
  every reverse_decision(_, _, _, _) returned reversed {
    if reversed is some(other) {
      other.shop == found.best.shop
        and (found.layouts.has(finish(other, needs))
          or found.short_of_staples.has(rows.full(other)))
    }
  }
}

// `packed` has every staple's minimum.
pub fn find(packed: Draft, needs: Needs, edit rng: Rng) -> Findings {
  proved require needs.is_for(packed.shop) and packed.shop.has_distinct_products()
  claim result.are_for(needs)

  // Every deal gets a search of its own, and no layout from those is thrown away.
  claim every deal in 0..packed.shop.deals.size { reverse_decision(_, _, deal, _) called }
  claim result.best.shop == packed.shop and keeps_every_reversal(result, needs)

  // No such search is held to another deal, even a signed one.
  claim before reverse_decision(_, asked, _, _) { asked == needs }

  // Some layout meets each deal, unless the search for one gave up.
  claim every deal in 0..packed.shop.deals.size {
    result.meet(packed.shop, deal) or reverse_decision(_, _, deal, _) returned none
  }

  // If it did, a layout meets the deal against the placing rules, unless that search gave up too.
  claim every deal in 0..packed.shop.deals.size {
    result.has_way(deal) or meet_without_rules(_, _, deal) returned none
  }

  deal_count = packed.shop.deals.size
  plain = search.improve(packed, needs.ignoring_deals(), :thorough, edit rng)
  var found = Findings {
    layouts: [],
    best: plain,
    is_hopeless: List.filled(deal_count, false),
    leads: Leads(packed.shop.deals.map(offer => offer.period_payment())),
  }

  _ = found.keep(plain, needs)
  if deal_count == 0 { return found }

  _ = found.keep(search.improve(plain, needs, :thorough, edit rng), needs)
  found.reverse_each(needs, max_rounds, edit rng)
  found.follow_leads(needs, edit rng)
  found.try_each_without_rules(needs, edit rng)
  found
}

fn Findings.try_each_without_rules(edit self, needs: Needs, edit rng: Rng) {
  proved require @are_for(needs)
  claim @include(old self)
  claim every deal in 0..@best.shop.deals.size {
    @has_way(deal) or meet_without_rules(_, _, deal) returned none
  }

  claim keeps_every_reversal(self, needs)

  for deal in 0..@best.shop.deals.size {
    invariant @include(old self)
    invariant every at in 0..deal { @has_way(at) or meet_without_rules(_, _, at) returned none }

    @try_without_rules(needs, deal, edit rng)
  }
}

// If nothing that's been found meets this deal, finds out whether the placing rules are in its way.
fn Findings.try_without_rules(edit self, needs: Needs, deal: Int, edit rng: Rng) {
  proved require @are_for(needs) and 0 <= deal < @best.shop.deals.size
  claim @include(old self)
  claim @has_way(deal) or meet_without_rules(_, _, deal) returned none
  claim keeps_every_reversal(self, needs)

  offer = @best.shop.deals[deal]
  if (@layouts + @short_of_staples).any(found => conditions.are_met(@best.shop, found, offer)) {
    return
  }

  layout = meet_without_rules(@best.shop, needs, deal) else return
  allowed = Draft.allowed_part(@best.shop, layout)
  if not needs.met_deals(allowed).has(deal) {
    @against_rules.push(layout)
    return
  }

  // The rules aren't to blame, since that search happened on a way that the others had missed.
  required = needs.with_stance(deal, :required)
  other = add_staples(allowed, required, edit rng)
  if required.shortfall_mm(other) > 0 {
    short = rows.trimmed(other)
    proof deals_agree(needs, other, short, deal)
    @short_of_staples.push(short)
  } else if @keep(search.improve(other, required, :thorough, edit rng), needs) {
    @reverse_each(needs, 1, edit rng)
  }
}

// Searches again, among the layouts that meet every signed deal, if one can be found.
pub fn Findings.honor_signed(edit self, needs: Needs, edit rng: Rng) {
  proved require @are_for(needs)
  claim @include(old self) and @are_for(needs)

  // There's always a search, and it keeps the staples.
  claim any search.improve(_, asked, _, _) returned _ {
    asked.demands == needs.demands and asked.staples == needs.staples
  }

  // They're added one at a time, so that the one that's stuck can be named.
  signed = @best.shop.signed_deals()
  for at, deal in signed {
    invariant @include(old self)

    if not @meet_beside(needs, signed[..at], deal, edit rng) { return }
  }

  @hold(signed)
  _ = @keep(search.improve(@best, needs.holding(signed), :thorough, edit rng), needs)
  @reverse_each(needs, max_rounds, edit rng)
  @follow_leads(needs, edit rng)

  // A lone signed deal has already been weighed with nothing else held.
  if signed.size == 1 { return }
  best = @leads.best_with(signed)
  for deal in signed { @release(needs, deal, edit rng) }

  @hold(signed)
  if @leads.best_with(signed) != best { @reverse_each(needs, 1, edit rng) }
}

// Makes sure of a layout that meets this deal and the earlier ones, which one meets already.
// Returns false if none can be found.
fn Findings.meet_beside(edit self, needs: Needs, earlier: [Int], deal: Int, edit rng: Rng) -> Bool {
  proved require @are_for(needs)
  claim @include(old self)
  claim result
    or any search.improve(_, asked, _, _) returned _ { asked == needs.holding(earlier + [deal]) }

  wanted = earlier + [deal]
  if @leads.best_with(wanted) is not none { return true }

  @hold(earlier)
  required = needs.holding(wanted)
  for tries in 0..tries_per_signed_deal {
    invariant tries == 0 or any search.improve(_, asked, _, _) returned _ { asked == required }

    other = meet_required(@best, required, edit rng) else continue
    if required.shortfall_mm(other) == 0 {
      _ = @keep(other, needs)
      return true
    }

    @short_of_staples.push(rows.full(other))
  }

  false
}

// For a signed deal's cost, searches as if it alone weren't signed, since its space might then go
// to offers that it now rules out.
fn Findings.release(edit self, needs: Needs, deal: Int, edit rng: Rng) {
  proved require @are_for(needs)
  claim @include(old self)

  others = @best.shop.signed_deals().filter(other => other != deal)
  @hold(others)
  for other in others { @is_hopeless[other] = true }
  @reverse_each(needs, 1, edit rng)
  @follow_leads(needs, edit rng)
}

// From now on, searches start from the best layout that meets these deals, and keep them met.
fn Findings.hold(edit self, deals: [Int]) {
  claim @include(old self)

  start = @leads.best_with(deals) else panic("a layout has been found that meets them")
  @best = Draft.allowed_part(copy @best.shop, @layouts[start])
  @held = copy deals
  @is_hopeless = List.filled_by(@is_hopeless.size, deal => not @leads.has_met(deal))
  @leads.hold(deals)
}

// Looks for a way to meet all the wanted deals, just as for one deal with all their conditions.
pub fn Findings.try_together(edit self, needs: Needs, is_wanted: [Bool], edit rng: Rng) {
  proved require @are_for(needs)
  claim @include(old self) and @are_for(needs)

  // If the search meets them all and keeps the staples, its layout is kept.
  claim any meet_required(_, asked, _) returned found {
    asked.asks_for(needs, is_wanted)
      and if found is some(other) {
        other.shop == @best.shop
          and (not asked.are_provided(other) or @layouts.has(finish(other, needs)))
      }
  }

  claim any search.improve(_, asked, _, _) returned _ { asked.asks_for(needs, is_wanted) }

  required = needs.requiring(is_wanted)
  other = meet_required(@best, required, edit rng) else return
  if required.shortfall_mm(other) > 0 { return }
  if @keep(other, needs) { @reverse_each(needs, 1, edit rng) }
  @follow_leads(needs, edit rng)
}

// Gives a short search to each set of deals that could change the plan or a cost by much.
fn Findings.follow_leads(edit self, needs: Needs, edit rng: Rng) {
  proved require @are_for(needs)
  claim @include(old self)
  claim keeps_every_reversal(self, needs)

  var has_new_best = false
  loop {
    invariant @include(old self)

    if @leads.next() is some(lead) {
      required = needs.requiring(lead.has_deal)
      packed = search.pack(Draft.empty(@best.shop), required, edit rng, lead_steps_per_shelf)
      if required.shortfall_mm(packed) > 0 {
        @leads.add_missed(lead)
      } else if @keep(search.improve(packed, required, :gentle, edit rng), needs) {
        has_new_best = true
      }
    } else if has_new_best {
      has_new_best = false
      @reverse_each(needs, 1, edit rng)
    } else {
      return
    }
  }
}

// A deal's cost is read from the difference between two layouts, so they should differ in little
// else. When one turns out to be better, every deal is therefore tried again from that one.
fn Findings.reverse_each(edit self, needs: Needs, rounds: Int, edit rng: Rng) {
  proved require @are_for(needs) and rounds > 0
  claim @include(old self)
  claim keeps_every_reversal(self, needs)

  spec is_first = (old self).show_best(needs) and not (old @is_hopeless).has(true)
  claim if is_first {
    every deal in 0..@is_hopeless.size {
      reverse_decision(_, _, deal, _) called
        and (@meet(@best.shop, deal) or reverse_decision(_, _, deal, _) returned none)
    }
  }

  deal_count = @is_hopeless.size
  var tries_since_better = 0
  for turn in 0..rounds * deal_count {
    invariant @include(old self)
    invariant if is_first { @show_best(needs) }
    invariant if is_first {
      every at in 0..min(turn, deal_count) {
        @meet(@best.shop, at) or reverse_decision(_, _, at, _) returned none
      }
    }

    invariant if is_first {
      every at in turn..deal_count { not @is_hopeless[at] }
    }

    invariant if is_first {
      every at in 0..min(turn, deal_count) { reverse_decision(_, _, at, _) called }
    }

    if tries_since_better == deal_count { break }
    tries_since_better += 1
    deal = turn % deal_count
    if @is_hopeless[deal] { continue }
    other = reverse_decision(@best, needs.holding(@held), deal, edit rng) else {
      @is_hopeless[deal] = true
      continue
    }

    if needs.shortfall_mm(other) > 0 {
      @is_hopeless[deal] = true
      layout = rows.full(other)
      proof deals_agree(needs, other, layout, deal)
      @short_of_staples.push(layout)
      continue
    }

    if @keep(other, needs) { tries_since_better = 0 }
  }
}

// Returns whether this draft is the new best.
fn Findings.keep(edit self, draft: Draft, needs: Needs) -> Bool {
  proved require @are_for(needs) and draft.shop == @best.shop
  claim @layouts == old @layouts + [finish(draft, needs)]
  claim @short_of_staples == old @short_of_staples and @is_hopeless == old @is_hopeless
  claim @against_rules == old @against_rules and @held == old @held
  claim @best == draft or @best == old @best

  @layouts.push(finish(draft, needs))
  met = needs.met_deals(draft)
  earned = total(draft, needs)
  @leads.add_found(Mix {
    has_deal: List.filled_by(needs.stances.size, deal => met.has(deal)),
    total: earned,
  })

  is_better = @held.all(deal => met.has(deal)) and earned > total(@best, needs)
  if is_better { @best = draft }
  is_better
}

fn total(draft: Draft, needs: Needs) -> Money {
  var trimmer = Trimmer(draft.shop)
  trimmer.earnings(draft) + draft.payments(needs.met_deals(draft))
}
