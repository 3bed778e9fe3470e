// What a deal costs: how much less the shop earns otherwise in the best plan that meets it than in
// the best plan that does without its payment.
import ./plan { Plan }
import ./sales { Money }
import ./shop { Shop }

// A product that earns less because of a deal.
pub data Loss { product: Int, packs_without: Int, packs_with: Int, earnings: Money }

// Either amount can be negative, as when a deal rules out another that took up more of the shelves.
pub data Tradeoff {
  payment: Money,
  lost_sales: Money,
  lost_payments: Money,    // From the other deals.
  pushed_out: List<Loss>,  // The largest loss first.
  rules_out: List<Int>,    // The deals that are only met without this one.
  brings_in: List<Int>,    // The other deals that are only met with it.
}

pub fn Tradeoff.cost(self) -> Money { @lost_sales + @lost_payments }

// The position of the plan that earns most. A tie goes to the higher sales, so that a deal has to
// do better than break even.
pub fn best_of(plans: [Plan]) -> Int {
  require plans.size > 0
  claim 0 <= result < plans.size
  claim every plan in plans { plan.total() <= plans[result].total() }

  plans.find_max_by(plan => (plan.total(), plan.sales)) else panic("there's a plan")
}

// The payments that a plan gets from every deal but this one.
fn other_payments(plan: Plan, deal: Int, payment: Money) -> Money {
  if plan.is_accepted[deal] { plan.payments - payment } else { plan.payments }
}

// Weighs a deal, given the plans that were tried and the best of them. None if no plan meets it.
pub fn weigh(shop: Shop, deal: Int, plans: [Plan], chosen: Plan) -> Tradeoff? {
  proved require every plan in plans { plan.total() <= chosen.total() }
  claim if chosen.is_accepted[deal] { result is not none }
  claim if result is none {
    every plan in plans { not plan.is_accepted[deal] }
  }

  claim if result is some(found) {
    found.payment == shop.deals[deal].period_payment()
      and if chosen.is_accepted[deal] {
        0 <= found.cost() <= found.payment
      } else {
        found.cost() >= found.payment
      }
  }

  payment = shop.deals[deal].period_payment()
  if not chosen.is_accepted[deal] {
    taking = try plans.filter(plan => plan.is_accepted[deal]).max_by(plan => plan.total())
    return compare(shop, deal, taking, chosen)
  }

  // If no other plan does better without the payment, the deal costs nothing.
  kept = chosen.total() - payment
  without_payment = plans.map(plan => plan.sales + other_payments(plan, deal, payment))
  rival =
    without_payment.find_max_by(total => total) else return compare(shop, deal, chosen, chosen)
  compare(shop, deal, chosen, if without_payment[rival] > kept { plans[rival] } else { chosen })
}

fn compare(shop: Shop, deal: Int, taking: Plan, refusing: Plan) -> Tradeoff {
  payment = shop.deals[deal].period_payment()
  others = List.filled_by(shop.deals.size, at => at).filter(at => at != deal)
  Tradeoff {
    payment,
    lost_sales: refusing.sales - taking.sales,
    lost_payments: other_payments(refusing, deal, payment) - other_payments(taking, deal, payment),
    pushed_out: losses(shop, taking, refusing),
    rules_out: others.filter(at => refusing.is_accepted[at] and not taking.is_accepted[at]),
    brings_in: others.filter(at => taking.is_accepted[at] and not refusing.is_accepted[at]),
  }
}

fn losses(shop: Shop, taking: Plan, refusing: Plan) -> List<Loss> {
  var found = List<Loss>()
  for product in 0..shop.products.size {
    earnings = refusing.earnings[product] - taking.earnings[product]
    if earnings <= 0 { continue }
    found.push(Loss {
      product,
      packs_without: refusing.layout.stock(shop, product).packs(),
      packs_with: taking.layout.stock(shop, product).packs(),
      earnings,
    })
  }

  found.sorted_by(loss => -loss.earnings)
}
