// What a deal costs: how much less the shop earns otherwise in the best plan that meets it than in
// the best plan that does without its payment.
part proofs/tradeoff

import ./layout { packs_of }
import ./plan { Plan }
import ./sales { Money }
import ./shop { Shop }

// A product that earns less because of a deal.
pub data Loss { product: Int, packs_without: Int, packs_with: Int, earnings: Money }

// Either amount can be negative, as when a deal rules out another that took up more of the shelves.
pub data Tradeoff {
  payment: Money,
  lost_sales: Money,
  lost_payments: Money,    // From the other deals.
  pushed_out: List<Loss>,  // The largest loss first.
  rules_out: List<Int>,    // The deals that are only met without this one.
  brings_in: List<Int>,    // The other deals that are only met with it.
}

pub fn Tradeoff.cost(self) -> Money { @lost_sales + @lost_payments }

// What the plan earns apart from this deal's payment, in hundredths.
spec fn earned_otherwise(plan: Plan, deal: Int, payment: Money) -> Int {
  plan.sales.units + plan.payments.units - if plan.meets(deal) { payment.units } else { 0 }
}

// The figures are those of the best of `plans` that meets the deal, against the one that earns most
// apart from the deal's payment.
pub spec fn Tradeoff.is_weighed_among(self, plans: [Plan], deal: Int) -> Bool {
  any taking in plans {
    any refusing in plans {
      taking.meets(deal)
        and @compares(deal, taking, refusing)
        and (every plan in plans {
          if plan.meets(deal) {
            earned_otherwise(plan, deal, @payment) <= earned_otherwise(taking, deal, @payment)
          }
        })
        and every plan in plans {
          earned_otherwise(plan, deal, @payment) <= earned_otherwise(refusing, deal, @payment)
        }
    }
  }
}

spec fn Tradeoff.compares(self, deal: Int, taking: Plan, refusing: Plan) -> Bool {
  @lost_sales.units == refusing.sales.units - taking.sales.units
    and @lost_sales.units + @lost_payments.units
      == earned_otherwise(refusing, deal, @payment) - earned_otherwise(taking, deal, @payment)
    and lists_losses(@pushed_out, taking, refusing)
    and @rules_out == only_met_by(refusing, taking, deal)
    and @brings_in == only_met_by(taking, refusing, deal)
}

// The deals other than `deal` that `plan` meets and `other` doesn't.
spec fn only_met_by(plan: Plan, other: Plan, deal: Int) -> [Int] {
  range_list(0, plan.is_accepted.size)
    .filter(at => at != deal and plan.meets(at) and not other.meets(at))
}

// The goods and deals that are named account for all of the cost. The rest is won back, and is
// never a further loss.
pub spec fn Tradeoff.adds_up(self, shop: Shop) -> Bool {
  @lost_sales.units <= @pushed_out.sum(loss => loss.earnings.units)
    and @lost_payments.units == payments_of(shop, @rules_out) - payments_of(shop, @brings_in)
}

spec fn payment_of(shop: Shop, deal: Int) -> Int {
  if shop.deals.get(deal) is some(offer) { offer.period_payment().units } else { 0 }
}

spec fn payments_of(shop: Shop, deals: [Int]) -> Int { deals.sum(at => payment_of(shop, at)) }

// `losses` has each product that earns less in `taking` than in `refusing`, once, with its true
// packs and loss, the largest loss first. It has no other product.
spec fn lists_losses(losses: [Loss], taking: Plan, refusing: Plan) -> Bool {
  taking.earnings.size == refusing.earnings.size
    and (every loss in losses { is_true_loss(loss, taking, refusing) })
    and (every at in 0..taking.earnings.size {
      losses.count(loss => loss.product == at)
        == if taking.earnings[at] < refusing.earnings[at] { 1 } else { 0 }
    })
    and every at in 1..losses.size { losses[at - 1].earnings >= losses[at].earnings }
}

spec fn is_true_loss(loss: Loss, taking: Plan, refusing: Plan) -> Bool {
  taking.earnings.get(loss.product) is some(earns_with)
    and refusing.earnings.get(loss.product) is some(earns_without)
    and 0 < loss.earnings.units == earns_without.units - earns_with.units
    and loss.packs_with == packs_of(loss.product, taking.layout.rows)
    and loss.packs_without == packs_of(loss.product, refusing.layout.rows)
}

// The position of the plan that earns most. A tie goes to the higher sales, so that a deal has to
// do better than break even.
pub fn best_of(plans: [Plan]) -> Int {
  require plans.size > 0
  claim 0 <= result < plans.size
  claim every plan in plans { plan.total() <= plans[result].total() }

  plans.find_max_by(plan => (plan.total(), plan.sales)) else panic("there's a plan")
}

// The payments that a plan gets from every deal but this one.
fn other_payments(plan: Plan, deal: Int, payment: Money) -> Money {
  if plan.is_accepted[deal] { plan.payments - payment } else { plan.payments }
}

// Weighs a deal, given the plans that were tried and the best of them. None if no plan meets it.
pub fn weigh(shop: Shop, deal: Int, plans: [Plan], chosen: Plan) -> Tradeoff? {
  proved require 0 <= deal < shop.deals.size and plans.has(chosen)
  proved require every plan in plans { plan.is_sound(shop) and plan.counts_its_stock(shop) }
  proved require every plan in plans { plan.total() <= chosen.total() }
  claim if chosen.is_accepted[deal] { result is not none }
  claim (result is none) == every plan in plans { not plan.is_accepted[deal] }
  claim if result is some(found) { found.is_weighed_among(plans, deal) and found.adds_up(shop) }

  claim if result is some(found) {
    found.payment == shop.deals[deal].period_payment()
      and if chosen.is_accepted[deal] {
        0 <= found.cost() <= found.payment
      } else {
        found.cost() >= found.payment
      }
  }

  payment = shop.deals[deal].period_payment()
  if not chosen.is_accepted[deal] {
    taking = try plans.filter(plan => plan.is_accepted[deal]).max_by(plan => plan.total())
    return compare(shop, deal, taking, chosen)
  }

  // If no other plan does better without the payment, the deal costs nothing.
  kept = chosen.total() - payment
  without_payment = plans.map(plan => plan.sales + other_payments(plan, deal, payment))
  rival =
    without_payment.find_max_by(total => total) else return compare(shop, deal, chosen, chosen)
  compare(shop, deal, chosen, if without_payment[rival] > kept { plans[rival] } else { chosen })
}

// Weighs a signed deal as if it were an offer. `chosen` is the best of the plans that meet it.
pub fn weigh_signed(shop: Shop, deal: Int, plans: [Plan], chosen: Plan) -> Tradeoff {
  proved require 0 <= deal < shop.deals.size and plans.has(chosen) and chosen.meets(deal)
  proved require every plan in plans { plan.is_sound(shop) and plan.counts_its_stock(shop) }
  proved require every plan in plans { not plan.meets(deal) or plan.total() <= chosen.total() }
  claim result.is_weighed_among(plans, deal) and result.adds_up(shop)
  claim result.payment == shop.deals[deal].period_payment() and result.cost() >= 0

  best = plans[best_of(plans)]
  if not best.is_accepted[deal] { return compare(shop, deal, chosen, best) }
  weigh(shop, deal, plans, chosen) else panic("the chosen plan meets the deal")
}

fn compare(shop: Shop, deal: Int, taking: Plan, refusing: Plan) -> Tradeoff {
  proved require 0 <= deal < shop.deals.size
  proved require taking.is_sound(shop) and taking.counts_its_stock(shop)
  proved require refusing.is_sound(shop) and refusing.counts_its_stock(shop)
  claim result.payment == shop.deals[deal].period_payment()
  claim result.compares(deal, taking, refusing)
  claim result.adds_up(shop) by { other_payments_differ(shop, deal, refusing, taking) }

  payment = shop.deals[deal].period_payment()
  Tradeoff {
    payment,
    lost_sales: refusing.sales - taking.sales,
    lost_payments: other_payments(refusing, deal, payment) - other_payments(taking, deal, payment),
    pushed_out: losses(shop, taking, refusing),
    rules_out: deals_lost(shop, deal, refusing, taking),
    brings_in: deals_lost(shop, deal, taking, refusing),
  }
}

// The deals, apart from `deal`, that are lost by changing from one plan to another.
fn deals_lost(shop: Shop, deal: Int, from: Plan, to: Plan) -> List<Int> {
  proved require from.is_accepted.size == shop.deals.size
  claim result == only_met_by(from, to, deal)

  var lost = List<Int>()
  for at in 0..shop.deals.size {
    if at != deal and from.is_accepted[at] and not to.is_accepted[at] { lost.push(at) }
  }

  lost
}

fn losses(shop: Shop, taking: Plan, refusing: Plan) -> List<Loss> {
  proved require taking.earnings.size == shop.products.size == refusing.earnings.size
  claim lists_losses(result, taking, refusing)

  // What the other products gain makes up the rest of the difference in sales.
  claim result.sum(loss => loss.earnings.units)
    >= refusing.earnings.sum(each => each.units) - taking.earnings.sum(each => each.units)

  var found = List<Loss>()
  for product in 0..shop.products.size {
    invariant every at in 0..shop.products.size {
      found.count(loss => loss.product == at)
        == if at < product and taking.earnings[at] < refusing.earnings[at] { 1 } else { 0 }
    }

    earnings = refusing.earnings[product] - taking.earnings[product]
    if earnings <= 0 { continue }
    found.push(Loss {
      product,
      packs_without: refusing.layout.stock(shop, product).packs(),
      packs_with: taking.layout.stock(shop, product).packs(),
      earnings,
    })
  }

  found.sorted_by(loss => -loss.earnings)
}
