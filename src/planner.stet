// The library's entry point: from a shop to its plan.
import random
import ./candidates
import ./conditions
import ./deal { Deal }
import ./draft { Draft }
import ./layout { Layout }
import ./needs { Needs }
import ./plan { Plan }
import ./sales { Money }
import ./search
import ./shop { Shop }
import ./tradeoff { Tradeoff }

// No layout was found with every staple's minimum. `missing` has the packs that the closest lacked.
pub data StaplesDoNotFit { missing: List<(Text, Int)> }

pub StaplesDoNotFit is Shown {
  fn text(self) -> Text {
    lacks = @missing.map(((name, packs)) => "{packs.with_noun("pack", "packs")} of \"{name}\"")
    "found no room for every staple's minimum. The closest layout lacks {lacks.join(", ")}"
  }
}

pub type Verdict =
  | accepted(Tradeoff)
  | costs_too_much(Tradeoff)
  | needs_staple_space  // It could only be met by leaving a staple short.
  | does_not_fit        // No layout was found that meets it, even without the staples.

pub type Outcome {
  pub readonly plan: Plan,
  pub readonly verdicts: List<Verdict>,  // For each of the shop's deals.
}

// A verdict agrees with the plan, and with its own figures.
spec fn is_fair(verdict: Verdict, is_accepted: Bool, payment: Money) -> Bool {
  match verdict {
    :accepted(found) => is_accepted
      and found.payment == payment
      and 0 <= found.lost_sales.units + found.lost_payments.units <= payment.units
    :costs_too_much(found) => not is_accepted
      and found.payment == payment
      and found.lost_sales.units + found.lost_payments.units >= payment.units
    :needs_staple_space | :does_not_fit => not is_accepted
  }
}

// Fails if the shop's names have a mistake, or if the staples can't have their minimum.
pub fn plan(shop: Shop) -> Outcome {
  claim if succeeds {
    result.plan.is_sound(shop) and result.plan.counts_its_stock(shop)
  }

  claim if succeeds {
    result.verdicts.size == shop.deals.size and every at, offer in shop.deals {
      is_fair(result.verdicts[at], result.plan.is_accepted[at], offer.period_payment())
    }
  }

  shop.check_names()
  var rng = random.new(search.seed)
  empty = Draft.empty(shop)
  needs = Needs.of(empty)
  packed = search.pack(empty, needs, edit rng)
  check_staples(packed, needs)

  findings = candidates.find(packed, needs, edit rng)
  plans = findings.layouts.map(layout => Plan.of(shop, layout) catch _ {
    panic("the search only makes layouts that keep the rules")
  })

  chosen = plans[tradeoff.best_of(plans)]
  verdicts = List.filled_by(
    shop.deals.size,
    deal => match tradeoff.weigh(shop, deal, plans, chosen) {
      some(found) => if chosen.is_accepted[deal] {
        Verdict.accepted(found)
      } else {
        :costs_too_much(found)
      }
      none => obstacle(shop, shop.deals[deal], findings.short_of_staples)
    },
  )
  Outcome { plan: chosen, verdicts }
}

// Why no plan meets this deal.
fn obstacle(shop: Shop, offer: Deal, short_of_staples: [Layout]) -> Verdict {
  claim result is :needs_staple_space | :does_not_fit

  fits_alone = short_of_staples.any(layout => conditions.are_met(shop, layout, offer))
  if fits_alone { :needs_staple_space } else { :does_not_fit }
}

fn check_staples(draft: Draft, needs: Needs) {
  missing = needs.staples
    .map(staple => (Text(draft.shop.products[staple.product].name), staple.missing_packs(draft)))
    .filter(((_, packs)) => packs > 0)
  if not missing.is_empty() { fail StaplesDoNotFit { missing } }
}
