// Single searches for a layout that meets some deals, or does without one. Each turns to a more
// drastic way only if the one before it falls short.
import random { Rng }
import ./conditions { all_hold }
import ./draft { Draft }
import ./layout { Layout }
import ./needs { Needs }
import ./placing
import ./restore
import ./rows
import ./search
import ./shop { Shop }
import ./tuning

pub spec fn asks_only_for(asked: Needs, needs: Needs, deal: Int) -> Bool {
  asked.staples.is_empty()
    and asked.demands == needs.demands
    and every at, stance in asked.stances {
      (stance is :required) == (at == deal or needs.stances.get(at) == :required)
    }
}

// A layout that does without the deal if `best` meets it, and otherwise one that meets it, if any
// can be found. It meets the other deals that `needs` requires. As a last resort, it may leave a
// staple short.
pub fn reverse_decision(best: Draft, needs: Needs, deal: Int, edit rng: Rng) -> Draft? {
  proved require needs.demands.size == needs.stances.size and not needs.stances.has(:ignored)
  claim if result is some(other) { other.shop == best.shop }

  // A deal that's met is searched for without its payment, or it would seem to cost nothing.
  claim if needs.met_deals(best).has(deal) {
    any search.improve(_, asked, _, _) returned other {
      asked.stances.get(deal) == :ignored and result == other
    }
  }

  // Otherwise what it finds meets the deal.
  claim if result is some(other) { needs.meets(best, deal) or needs.meets(other, deal) }

  // It only gives up when every search has fallen short, even one of empty shelves that asked for
  // this deal and the required ones, and nothing else.
  claim if result is none {
    (any search.pack(start, asked, _) returned _ {
      start.shop == best.shop
        and (every holding in start.holdings { holding.facings == 0 })
        and asks_only_for(asked, needs, deal)
    }) and every search.pack(_, asked, _) returned packed { asked.shortfall_mm(packed) != 0 }
  }

  if needs.met_deals(best).has(deal) {
    return search.improve(best, needs.with_stance(deal, :ignored), :gentle, edit rng)
  }

  meet_required(best, needs.with_stance(deal, :required), edit rng)
}

// A layout that meets the required deals, if any can be found. As a last resort, that may leave a
// staple short.
pub fn meet_required(best: Draft, required: Needs, edit rng: Rng) -> Draft? {
  claim if result is some(other) { other.shop == best.shop }
  claim any search.improve(_, asked, _, _) returned _ { asked == required }

  // It only comes back short if a search of empty shelves for all that's required fell short too.
  claim (result is some(other) and required.are_provided(other))
    or any search.pack(start, asked, _) returned packed {
      asked == required
        and (every holding in start.holdings { holding.facings == 0 })
        and not required.are_provided(packed)
    }

  nearby = search.improve(best, required, :gentle, edit rng)
  if required.shortfall_mm(nearby) == 0 { return nearby }

  // The staples may all have to move, which is easier on empty shelves.
  var packed = search.pack(Draft.empty(best.shop), required, edit rng)
  if required.shortfall_mm(packed) > 0 { packed = try pack_deal_first(best.shop, required) }
  if required.shortfall_mm(packed) > 0 { return packed }
  search.improve(packed, required, :thorough, edit rng)
}

// Places the deal's goods on empty shelves, and then the staples too if it can. This has its own
// random numbers, so that asking why a deal can't be met doesn't change the plan.
fn pack_deal_first(shop: Shop, required: Needs) -> Draft? {
  var rng = random.new(tuning.seed)
  alone = Needs { ..required, staples: [] }
  without_staples = search.pack(Draft.empty(shop), alone, edit rng)
  if alone.shortfall_mm(without_staples) > 0 { return none }
  add_staples(without_staples, required, edit rng)
}

// A draft that has the staples too, or else the one that was given.
pub fn add_staples(take without_staples: Draft, required: Needs, edit rng: Rng) -> Draft {
  claim result.shop == old without_staples.shop
  claim required.are_provided(result) or result == old without_staples

  // The staples get the free width first, or the search could give up a tight fit to gain one.
  var packed = copy without_staples
  restore.staples(edit packed, required, edit rng)
  packed.keep_changes()
  packed = search.pack(packed, required, edit rng)
  if required.shortfall_mm(packed) == 0 { packed } else { without_staples }
}

// A layout that meets the deal without the staples, and that may break the placing rules. Like
// `pack_deal_first`, this has its own random numbers.
pub fn meet_without_rules(shop: Shop, needs: Needs, deal: Int) -> Layout? {
  proved require needs.is_for(shop) and 0 <= deal < shop.deals.size
  claim if result is some(layout) { all_hold(shop, layout, shop.deals[deal]) }

  // If there are rules, it only gives up when a search of empty shelves without them, for this deal
  // and nothing else, has fallen short.
  claim if result is none and placing.without_rules(shop) != shop {
    any search.pack(start, asked, _) returned packed {
      start.shop == placing.without_rules(shop)
        and (every holding in start.holdings { holding.facings == 0 })
        and asks_only_for(asked, needs, deal)
        and not all_hold(shop, rows.full(packed), shop.deals[deal])
    }
  }

  // For a shop with no rules, `pack_deal_first` has made this very search.
  unruled = placing.without_rules(shop)
  if unruled == shop { return none }

  var rng = random.new(tuning.seed)
  alone = Needs { ..needs.with_stance(deal, :required), staples: [] }
  layout = rows.full(search.pack(Draft.empty(unruled), alone, edit rng))
  if conditions.are_met(shop, layout, shop.deals[deal]) { layout } else { none }
}
