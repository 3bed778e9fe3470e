// The library's entry point: from a shop to its plan.
import random { Rng }
import ./candidates
import ./conditions { all_hold }
import ./deal { Deal }
import ./draft { Draft }
import ./findings { Findings }
import ./layout { Layout, all_fit, protects_staples }
import ./misplaced { keeps_placing }
import ./needs { Needs }
import ./plan { Plan, keeps_contracts }
import ./sales { Money }
import ./search
import ./shop { Shop }
import ./signed_deals
import ./tradeoff { Tradeoff }
import ./tuning

// No layout was found with every staple's minimum. `missing` has the packs that the closest lacked.
pub data StaplesDoNotFit { missing: List<(Text, Int)> }

pub StaplesDoNotFit is Shown {
  fn text(self) -> Text {
    lacks = @missing.map(((name, packs)) => "{packs.with_noun("pack", "packs")} of \"{name}\"")
    "found no room for every staple's minimum. The closest layout lacks {lacks.join(", ")}"
  }
}

// What stands in the way of a deal. The words are for a signed one.
pub table Obstacle   | words: Str {
  other_signed_deals | "and keep your other signed deals"
  staples            | "and keep the staples' minimum"
  placing_rules      | "and keep your placing rules"
  shelves            | "on these shelves, even without staples"
}

// An offer isn't one of the signed deals, so to it they aren't "other" ones.
pub fn words_for_offer(in_the_way: Obstacle) -> Str {
  if in_the_way is :other_signed_deals { "and keep your signed deals" } else { in_the_way.words }
}

// No plan was found that meets every signed deal. This is one that's stuck.
pub data SignedDealNotMet { name: Text, obstacle: Obstacle }

pub SignedDealNotMet is Shown {
  fn text(self) -> Text {
    "found no way to meet the signed deal \"{@name}\" {@obstacle.words}"
  }
}

pub type Verdict =
  | accepted(Tradeoff)
  | costs_too_much(Tradeoff)
  | signed(Tradeoff)  // It's met whatever it costs, and is weighed as if it alone weren't signed.
  | against_signed_deals  // It could only be met by dropping a signed deal.
  | needs_staple_space  // It could only be met by leaving a staple short.
  | against_placing_rules  // It could only be met by breaking a placing rule.
  | does_not_fit  // No layout was found that meets it, even without the staples or the rules.

fn Verdict.blames_other_deals(self) -> Bool {
  self is :costs_too_much(found) and not found.rules_out.is_empty()
}

pub type Outcome {
  pub readonly plan: Plan,
  pub readonly verdicts: List<Verdict>,  // For each of the shop's deals.

  // What the search found, which the plan and the verdicts rest on.
  pub readonly compared: List<Plan>,
  pub readonly dropping_signed: List<Plan>,
  pub readonly short_of_staples: List<Layout>,
  pub readonly against_rules: List<Layout>,
}

// The plan is the best of those that were found, and they all keep the rules.
pub spec fn Outcome.is_best_found(self, shop: Shop) -> Bool {
  @compared.has(@plan) and every other in @compared {
    other.is_sound(shop)
      and other.counts_its_stock(shop)
      and keeps_contracts(shop, other.layout, none)
      and other.sales.units + other.payments.units <= @plan.sales.units + @plan.payments.units
  }
}

// A plan is only set aside for dropping a signed deal, and keeps all the other rules.
spec fn Outcome.sets_aside_fairly(self, shop: Shop) -> Bool {
  every other in @dropping_signed {
    other.is_sound(shop)
      and other.counts_its_stock(shop)
      and not keeps_contracts(shop, other.layout, none)
  }
}

// An offer's cost is the exact one among the plans that were found and honor every signed deal, and
// it goes without one only if none of them meets it. A signed deal's cost also counts the plans
// that drop just that deal. The signed deals are blamed only if a plan meets the offer by dropping
// one. Failing that, the staples are blamed only if a layout fits, keeps the placing rules, and
// meets it by leaving one short. Failing that, the rules are blamed only if one fits and meets it
// by breaking them.
spec fn Outcome.supports(self, shop: Shop, deal: Int, offer: Deal, verdict: Verdict) -> Bool {
  is_shut_out = every other in @compared { not all_hold(shop, other.layout, offer) }
  is_unmet = is_shut_out
    and every other in @dropping_signed { not all_hold(shop, other.layout, offer) }
  match verdict {
    :accepted(found) | :costs_too_much(found) =>
      found.is_weighed_among(@compared, deal) and found.adds_up(shop)
    :signed(found) => found.adds_up(shop)
      and found.is_weighed_among(
        @compared + @dropping_signed.filter(other => keeps_contracts(shop, other.layout, deal)),
        deal,
      )
    :against_signed_deals => is_shut_out and not is_unmet
    :needs_staple_space => is_unmet and any layout in @short_of_staples {
      all_fit(shop, layout)
        and keeps_placing(shop, layout)
        and all_hold(shop, layout, offer)
        and not protects_staples(shop, layout)
    }
    :against_placing_rules => is_unmet
      and none_meets(@short_of_staples, shop, offer)
      and any layout in @against_rules {
        all_fit(shop, layout) and all_hold(shop, layout, offer) and not keeps_placing(shop, layout)
      }
    :does_not_fit => is_unmet
      and none_meets(@short_of_staples, shop, offer)
      and none_meets(@against_rules, shop, offer)
  }
}

spec fn none_meets(layouts: [Layout], shop: Shop, offer: Deal) -> Bool {
  every layout in layouts { not all_hold(shop, layout, offer) }
}

spec fn Outcome.rests_on(self, findings: Findings) -> Bool {
  (every layout in findings.layouts {
    (any other in @compared { other.layout == layout })
      or any other in @dropping_signed { other.layout == layout }
  })
    and (every layout in findings.short_of_staples { @short_of_staples.has(layout) })
    and every layout in findings.against_rules { @against_rules.has(layout) }
}

// A verdict agrees with the plan, and with its own figures.
spec fn is_fair(verdict: Verdict, is_accepted: Bool, is_signed: Bool, payment: Money) -> Bool {
  (verdict is :signed(_)) == is_signed and match verdict {
    :accepted(found) => is_accepted
      and found.payment == payment
      and 0 <= found.lost_sales.units + found.lost_payments.units <= payment.units
    :costs_too_much(found) => not is_accepted
      and found.payment == payment
      and found.lost_sales.units + found.lost_payments.units >= payment.units
    :signed(found) => is_accepted
      and found.payment == payment
      and 0 <= found.lost_sales.units + found.lost_payments.units
    :against_signed_deals | :needs_staple_space | :against_placing_rules | :does_not_fit =>
      not is_accepted
  }
}

// The plan is the best that was found, and every deal has a verdict that the findings bear out.
spec fn Outcome.answers(self, shop: Shop) -> Bool {
  @plan.is_sound(shop)
    and @plan.counts_its_stock(shop)
    and @is_best_found(shop)
    and @sets_aside_fairly(shop)
    and @verdicts.size == shop.deals.size
    and every at, offer in shop.deals {
      is_fair(@verdicts[at], @plan.is_accepted[at], offer.signed, offer.period_payment())
        and @supports(shop, at, offer, @verdicts[at])
    }
}

// Fails if the shop's names have a mistake, if the staples can't have their minimum, or if the
// signed deals can't all be met.
pub fn plan(shop: Shop) -> Outcome {
  claim if succeeds {
    result.plan.is_sound(shop) and result.plan.counts_its_stock(shop)
  }

  // The owner is never led to break a contract, whatever else would earn more.
  claim if succeeds {
    every offer in shop.deals {
      not offer.signed or all_hold(shop, result.plan.layout, offer)
    }
  }

  claim if succeeds {
    result.verdicts.size == shop.deals.size and every at, offer in shop.deals {
      is_fair(
        result.verdicts[at],
        result.plan.is_accepted[at],
        offer.signed,
        offer.period_payment(),
      )
    }
  }

  claim if succeeds {
    result.is_best_found(shop)
      and result.sets_aside_fairly(shop)
      and every at, offer in shop.deals { result.supports(shop, at, offer, result.verdicts[at]) }
  }

  // A deal is only declined for ruling out others after a search for the staples, that deal and all
  // those that are accepted.
  claim if succeeds {
    any Needs.of(_) returned needs {
      every deal, verdict in result.verdicts {
        not verdict.blames_other_deals() or any search.improve(_, asked, _, _) returned _ {
          asked.asks_for(needs, result.plan.accepted_with(deal))
        }
      }
    }
  }

  // Likewise, an offer is only declined for the signed deals after a search for it and all of them.
  claim if succeeds {
    any Needs.of(_) returned needs {
      every deal, verdict in result.verdicts {
        verdict is not :against_signed_deals or any search.improve(_, asked, _, _) returned _ {
          asked.asks_for(needs, shop.signed_with(deal))
        }
      }
    }
  }

  // Nothing that the search found is left out.
  claim if succeeds {
    candidates.find called
      and (every candidates.find(_, _, _) returned findings { result.rests_on(findings) })
      and (every candidates.try_together(findings, _, _, _) returned _ {
        result.rests_on(findings)
      })
      and every signed_deals.honor(findings, _, _) returned _ { result.rests_on(findings) }
  }

  shop.check_names()
  var rng = random.new(tuning.seed)
  empty = Draft.empty(shop)
  needs = Needs.of(empty)
  packed = search.pack_staples(empty, needs, edit rng)
  check_staples(packed, needs)

  var findings = candidates.find(packed, needs, edit rng), tried = List<List<Bool>>()
  if shop.deals.any(offer => offer.signed) {
    // Planning as if nothing were signed shows which offers could be met but for the signed deals,
    // and why the others can't.
    _ = decide_after_clashes(shop.with_nothing_signed(), needs, edit findings, edit tried, edit rng)
    signed_deals.honor(edit findings, needs, edit rng)
  }

  // Each phase only adds to the findings, so the outcome rests on all of them.
  prove keeps_every_finding(findings)
  outcome = decide_after_clashes(shop, needs, edit findings, edit tried, edit rng)
  prove keeps_every_finding(findings)
  prove every deals in tried { was_searched_for(needs, deals) }
  outcome
}

// Searches for each set of deals that a verdict takes to clash, and adds it to `tried`. That may
// change the plan, and so which deals seem to clash. No set is tried twice, so this ends.
fn decide_after_clashes(
  shop: Shop,
  needs: Needs,
  edit findings: Findings,
  edit tried: List<List<Bool>>,
  edit rng: Rng,
) -> Outcome {
  proved require findings.are_for(needs)
  claim findings.include(old findings) and findings.are_for(needs)
  claim every candidates.try_together(earlier, _, _, _) returned _ { findings.include(earlier) }
  claim every deals in tried { (old tried).has(deals) or was_searched_for(needs, deals) }
  claim if succeeds { result.answers(shop) and result.rests_on(findings) }
  claim if succeeds { result.has_tried_its_clashes(shop, tried) }

  loop {
    outcome = decide(shop, findings)
    is_wanted = outcome.untried_clash(shop, tried) else return outcome
    candidates.try_together(edit findings, needs, is_wanted, edit rng)
    tried.push(is_wanted)
  }
}

spec fn keeps_every_finding(findings: Findings) -> Bool {
  (every candidates.find(_, _, _) returned earlier { findings.include(earlier) })
    and (every candidates.try_together(earlier, _, _, _) returned _ { findings.include(earlier) })
    and every signed_deals.honor(earlier, _, _) returned _ { findings.include(earlier) }
}

// A search has asked for the staples and just the wanted deals.
spec fn was_searched_for(needs: Needs, is_wanted: [Bool]) -> Bool {
  any search.improve(_, asked, _, _) returned _ { asked.asks_for(needs, is_wanted) }
}

spec fn Outcome.has_tried_its_clashes(self, shop: Shop, tried: [List<Bool>]) -> Bool {
  every deal, verdict in @verdicts {
    (not verdict.blames_other_deals() or tried.has(@plan.accepted_with(deal)))
      and (verdict is not :against_signed_deals or tried.has(shop.signed_with(deal)))
  }
}

// Some deals that a verdict takes to clash, if they haven't yet been tried together.
fn Outcome.untried_clash(self, shop: Shop, tried: [List<Bool>]) -> List<Bool>? {
  claim if result is none { @has_tried_its_clashes(shop, tried) }

  for deal, verdict in @verdicts {
    is_wanted = match verdict {
      :costs_too_much(_) if verdict.blames_other_deals() => @plan.accepted_with(deal)
      :against_signed_deals => shop.signed_with(deal)
      :signed(found) if not found.rules_out.is_empty() => @with_ruled_out(found)
      else => continue
    }

    if not tried.has(is_wanted) { return is_wanted }
  }

  none
}

// The signed deal that has this tradeoff, and all the deals that would be met without it.
fn Outcome.with_ruled_out(self, found: Tradeoff) -> List<Bool> {
  var is_wanted = copy @plan.is_accepted
  for deal in found.brings_in { is_wanted[deal] = false }
  for deal in found.rules_out { is_wanted[deal] = true }
  is_wanted
}

// Picks the best of the layouts that have been found and honor the signed deals, and weighs each
// deal. Fails if there's no such layout.
fn decide(shop: Shop, findings: Findings) -> Outcome {
  claim fails == every layout in findings.layouts { not keeps_contracts(shop, layout, none) }
  claim if succeeds { result.answers(shop) and result.rests_on(findings) }

  plans = value_each(shop, findings.layouts)
  for layout in findings.short_of_staples {
    if not only_lacks_staples(shop, layout) {
      panic("a layout is only set aside for a short staple")
    }
  }

  for layout in findings.against_rules {
    if not fits_but_is_misplaced(shop, layout) {
      panic("the placing rules are only blamed for a layout that breaks one")
    }
  }

  (compared, dropping_signed) = split_by_signed(shop, plans)
  if compared.is_empty() { fail stuck_deal(shop, plans, findings) }

  chosen = compared[tradeoff.best_of(compared)]
  verdicts = List.filled_by(shop.deals.size, deal => {
    if shop.deals[deal].signed {
      return Verdict.signed(cost_of_signed(shop, deal, compared, dropping_signed, chosen))
    }

    match tradeoff.weigh(shop, deal, compared, chosen) {
      some(found) if chosen.is_accepted[deal] => :accepted(found)
      some(found) => :costs_too_much(found)
      none if dropping_signed.any(plan => plan.is_accepted[deal]) => :against_signed_deals
      none => obstacle(shop, shop.deals[deal], findings)
    }
  })

  Outcome {
    plan: chosen,
    verdicts,
    compared,
    dropping_signed,
    short_of_staples: findings.short_of_staples,
    against_rules: findings.against_rules,
  }
}

fn value_each(shop: Shop, layouts: [Layout]) -> List<Plan> {
  claim are_valued(shop, result)
  claim result.size == layouts.size and every at, plan in result { plan.layout == layouts[at] }

  layouts.map(layout => Plan.of(shop, layout) catch _ {
    panic("the search only makes layouts that keep the rules")
  })
}

// The plans that honor every signed deal, and the rest.
fn split_by_signed(shop: Shop, plans: [Plan]) -> (List<Plan>, List<Plan>) {
  proved require are_valued(shop, plans)
  claim are_valued(shop, result.0) and are_valued(shop, result.1)
  claim every plan in result.0 { plans.has(plan) and keeps_contracts(shop, plan.layout, none) }
  claim every plan in result.1 { not keeps_contracts(shop, plan.layout, none) }
  claim every plan in plans { result.0.has(plan) or result.1.has(plan) }

  var honoring = List<Plan>(), dropping = List<Plan>()
  for plan in plans {
    if plan.honors_signed(shop) { honoring.push(plan) } else { dropping.push(plan) }
  }

  (honoring, dropping)
}

spec fn are_valued(shop: Shop, plans: [Plan]) -> Bool {
  every plan in plans { plan.is_sound(shop) and plan.counts_its_stock(shop) }
}

fn cost_of_signed(
  shop: Shop,
  deal: Int,
  compared: [Plan],
  dropping_signed: [Plan],
  chosen: Plan,
) -> Tradeoff {
  proved require shop.deals.get(deal)?.signed == true
  proved require are_valued(shop, compared) and are_valued(shop, dropping_signed)
  proved require compared.has(chosen) and keeps_contracts(shop, chosen.layout, none)
  proved require every plan in compared { plan.total() <= chosen.total() }
  proved require every plan in dropping_signed { not keeps_contracts(shop, plan.layout, none) }
  claim result.payment == shop.deals[deal].period_payment() and result.cost() >= 0
  claim result.adds_up(shop)
    and result.is_weighed_among(
      compared + dropping_signed.filter(other => keeps_contracts(shop, other.layout, deal)),
      deal,
    )

  dropping_it = dropping_signed.filter(plan => plan.honors_signed(shop, released: deal))
  prove dropping_it == dropping_signed.filter(other => keeps_contracts(shop, other.layout, deal))
  tradeoff.weigh_signed(shop, deal, compared + dropping_it, chosen)
}

fn only_lacks_staples(shop: Shop, layout: Layout) -> Bool {
  claim result
    == (all_fit(shop, layout)
      and keeps_placing(shop, layout)
      and not protects_staples(shop, layout))

  layout.check_rules(shop) catch breach { return breach is :staple_is_short(_) }
  false
}

fn fits_but_is_misplaced(shop: Shop, layout: Layout) -> Bool {
  claim result == (all_fit(shop, layout) and not keeps_placing(shop, layout))

  layout.check_rules(shop) catch breach { return breach is :misplaced(_) }
  false
}

// Why no plan meets this deal.
fn obstacle(shop: Shop, offer: Deal, findings: Findings) -> Verdict {
  claim result is :needs_staple_space | :against_placing_rules | :does_not_fit
  claim (result is :needs_staple_space) != none_meets(findings.short_of_staples, shop, offer)
  claim (result is :does_not_fit)
    == (none_meets(findings.short_of_staples, shop, offer)
      and none_meets(findings.against_rules, shop, offer))

  if findings.short_of_staples.any(layout => conditions.are_met(shop, layout, offer)) {
    :needs_staple_space
  } else if findings.against_rules.any(layout => conditions.are_met(shop, layout, offer)) {
    :against_placing_rules
  } else {
    :does_not_fit
  }
}

// The first signed deal that no plan meets together with those before it. Every plan drops one.
fn stuck_deal(shop: Shop, plans: [Plan], findings: Findings) -> SignedDealNotMet {
  proved require every plan in plans { plan.is_sound(shop) }

  // It's a signed deal, and what's blamed is what would be for an offer.
  claim any deal, offer in shop.deals {
    offer.signed
      and offer.name == result.name
      and result.obstacle
        == if any plan in plans { plan.meets(deal) } {
          Obstacle.other_signed_deals
        } else if not none_meets(findings.short_of_staples, shop, offer) {
          Obstacle.staples
        } else if not none_meets(findings.against_rules, shop, offer) {
          Obstacle.placing_rules
        } else {
          Obstacle.shelves
        }
  }

  deal = plans.map(plan => plan.dropped_deals(shop)[0]).max() else panic("there's a plan")
  offer = shop.deals[deal]
  SignedDealNotMet {
    name: offer.name,
    obstacle: match obstacle(shop, offer, findings) {
      _ if plans.any(plan => plan.is_accepted[deal]) => :other_signed_deals
      :needs_staple_space => :staples
      :against_placing_rules => :placing_rules
      else => :shelves
    },
  }
}

fn check_staples(draft: Draft, needs: Needs) {
  missing = needs.staples
    .map(staple => (Text(draft.shop.products[staple.product].name), staple.missing_packs(draft)))
    .filter(((_, packs)) => packs > 0)
  if not missing.is_empty() { fail StaplesDoNotFit { missing } }
}
