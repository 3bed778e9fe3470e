// The search's settings: how long it goes on, and what it does differently with placing rules. The
// odds within one of its moves are beside that move. Changing any of them changes the plans.
import ./draft { Draft }
import ./sales { Money }

// The seed is fixed, so that the same shop always gets the same plan.
pub const seed = 1

// On a large shop, almost any further search finds a few cents, so the rounds of trying each deal
// the other way need an end.
pub const max_rounds = 3

// A search can miss a tight fit, and missing one for the signed deals leaves the owner with no
// plan.
pub const tries_per_signed_deal = 4

// There are too many sets of deals to try them all, so only this many of the most promising are.
pub const max_leads = 24

// A set is only worth trying if it could move the total or a cost by more than this much of the
// total.
pub const least_lead_gain_percent = 5

// How hard to improve a layout. At first a step may lose `tolerance_percent` of what the average
// run earns, since a better layout is often two or three steps away. That falls to nothing by the
// last step. A gentle search tolerates little, so it mostly leaves alone what it can't improve.
pub table Effort | steps_per_shelf: Int | tolerance_percent: Int {
  thorough       | 10_000               | 15
  gentle         | 3_000                | 3
}

pub fn Effort.first_tolerance(self, earnings: Money, run_count: Int) -> Money {
  earnings.abs().mul_div(@tolerance_percent, max(1, run_count) * 100, :down)
    else panic("a fraction of an amount is in range")
}

// How hard to look for room for what's needed.
pub table Packing | steps_per_shelf: Int {
  usual           | 10_000
  lead            | 500     // Most leads come to nothing, and most that fit do so within this many.
  already_housed  | 500     // A way to place the staples is known, so a long search is no use.
  from_housed     | 10_000  // It starts with each group of staples on a shelf that suits it.
}

// The higher this is, the less often packing keeps a step that leaves more missing.
pub fn Packing.caution(self, tactics: Tactics) -> Int {
  if self is :from_housed { housed_caution } else { tactics.caution }
}

// On many shelves, such steps can undo a good start faster than the other steps mend it.
const housed_caution = 20

// Deals that fit are nearly always met by then, or lack no more than one facing. So only such a
// near miss gets the rest of the steps, or each clash would take longer than the whole plan.
pub const patience_per_shelf = 2_000

// All that depends on whether a shop has placing rules.
pub data Tactics {
  effort_percent: Int,  // Of the steps that improve a layout.
  caution: Int,
  pursues_near_misses: Bool,
  houses_staples: Bool,
  forces_staples_in: Bool,
  makes_way_for_deals: Bool,
  swaps_shelves: Bool,
  drops_short_steps_early: Bool,
}

const without_rules = Tactics {
  effort_percent: 100,
  caution: 8,
  pursues_near_misses: true,
  houses_staples: false,
  forces_staples_in: false,
  makes_way_for_deals: false,
  swaps_shelves: false,
  drops_short_steps_early: false,
}

const with_rules = Tactics {
  // Rules make more deals clash, and each clash gets searches of its own. Shorter searches keep the
  // shop to about twice the time.
  effort_percent: 70,

  // They make more dead ends, and it takes a step that leaves more missing to get out of one.
  caution: 5,

  // They often leave a deal just one facing short for good, so that's no sign of hope.
  pursues_near_misses: false,

  // They can leave so few places for the staples that random steps miss them all.
  houses_staples: true,

  // They can shut a staple, or a deal's goods, out of every shelf that has room.
  forces_staples_in: true,
  makes_way_for_deals: true,

  // Goods that have to stand together or apart can only change shelves all at once.
  swaps_shelves: true,

  // Many steps leave a staple nowhere to go. Those are taken back, so they aren't worth filling.
  drops_short_steps_early: true,
}

pub fn tactics(draft: Draft) -> Tactics {
  if draft.has_rules { with_rules } else { without_rules }
}
