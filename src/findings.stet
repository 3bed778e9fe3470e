// The record of what the searches have found, and of where the next one starts. Nothing here
// searches.
import ./conditions { all_hold }
import ./draft { Draft }
import ./layout { Layout }
import ./leads { Leads, DealSet }
import ./needs { Needs }
import ./sales { Money }
import ./shop { Shop }
import ./spare { finish }
import ./trim { Trimmer }

// Each of `layouts` has every staple's minimum. Each of `short_of_staples` meets a deal and any
// held ones, for which no way was found that keeps the staples too. All those keep the placing
// rules. Each of `against_rules` meets a deal, for which no way was found that keeps them.
pub type Findings {
  pub readonly layouts: List<Layout>,
  pub readonly short_of_staples: List<Layout> = [],
  pub readonly against_rules: List<Layout> = [],
  pub readonly best: Draft,              // Where each further search starts.
  pub readonly held: List<Int> = [],     // The deals that `best` has to meet.
  pub readonly is_hopeless: List<Bool>,  // By deal, if it's no use trying it the other way.
  pub readonly leads: Leads,             // It's told of each of `layouts`, in order.
}
  claim @is_hopeless.size == @best.shop.deals.size

pub spec fn any_meets(layouts: [Layout], shop: Shop, deal: Int) -> Bool {
  shop.deals.get(deal) is some(offer) and any layout in layouts { all_hold(shop, layout, offer) }
}

pub spec fn Findings.meet(self, shop: Shop, deal: Int) -> Bool {
  any_meets(@layouts, shop, deal) or any_meets(@short_of_staples, shop, deal)
}

pub spec fn Findings.has_way(self, deal: Int) -> Bool {
  @meet(@best.shop, deal) or any_meets(@against_rules, @best.shop, deal)
}

pub spec fn Findings.are_for(self, needs: Needs) -> Bool {
  needs.is_for(@best.shop) and @best.shop.has_distinct_products()
}

// They're for the same shop, and no layout has been thrown away.
pub spec fn Findings.include(self, earlier: Findings) -> Bool {
  @best.shop == earlier.best.shop
    and (every layout in earlier.layouts { @layouts.has(layout) })
    and (every layout in earlier.short_of_staples { @short_of_staples.has(layout) })
    and every layout in earlier.against_rules { @against_rules.has(layout) }
}

pub spec fn Findings.show_best(self, needs: Needs) -> Bool {
  every deal in 0..@is_hopeless.size {
    not needs.meets(@best, deal) or any_meets(@layouts, @best.shop, deal)
  }
}

// Searches will start from this draft. It isn't among the layouts until it's kept.
pub fn Findings.new(take start: Draft) -> Findings {
  payments = start.shop.deals.map(offer => offer.period_payment())
  is_hopeless = List.filled(payments.size, false)
  Findings { layouts: [], best: start, is_hopeless, leads: Leads(payments) }
}

// Returns whether this draft is the new best.
pub fn Findings.keep(edit self, draft: Draft, needs: Needs) -> Bool {
  proved require @are_for(needs) and draft.shop == @best.shop
  claim @layouts == old @layouts + [finish(draft, needs)]
  claim @short_of_staples == old @short_of_staples and @is_hopeless == old @is_hopeless
  claim @against_rules == old @against_rules and @held == old @held
  claim @best == draft or @best == old @best

  @layouts.push(finish(draft, needs))
  met = needs.met_deals(draft)
  earned = total(draft, needs)
  @leads.add_found(DealSet {
    has_deal: List.filled_by(needs.stances.size, deal => met.has(deal)),
    total: earned,
  })

  is_better = @held.all(deal => met.has(deal)) and earned > total(@best, needs)
  if is_better { @best = draft }
  is_better
}

fn total(draft: Draft, needs: Needs) -> Money {
  var trimmer = Trimmer(draft.shop)
  trimmer.earnings(draft) + draft.payments(needs.met_deals(draft))
}

pub fn Findings.add_short_of_staples(edit self, take layout: Layout) {
  @short_of_staples.push(layout)
}

pub fn Findings.add_against_rules(edit self, take layout: Layout) { @against_rules.push(layout) }

// The decision on this deal isn't to be reversed again, until other deals are held.
pub fn Findings.give_up_on(edit self, deal: Int) { @is_hopeless[deal] = true }

pub fn Findings.next_lead(edit self) -> DealSet? { @leads.next() }

pub fn Findings.add_missed_lead(edit self, take lead: DealSet) { @leads.add_missed(lead) }

// From now on, searches start from the best layout that meets these deals, and keep them met.
pub fn Findings.hold(edit self, deals: [Int]) {
  claim @include(old self)

  start = @leads.best_with(deals) else panic("a layout has been found that meets them")
  @best = Draft.allowed_part(copy @best.shop, @layouts[start])
  @held = copy deals
  @is_hopeless = List.filled_by(@is_hopeless.size, deal => not @leads.has_met(deal))
  @leads.hold(deals)
}
