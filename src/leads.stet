// Chooses which sets of deals to look for next. The search moves a few facings at a time, so it can
// miss that large deals fit together in a very different layout, and a cost can then be out by a
// whole payment. This only steers the search.
import ./sales { Money }
import ./tuning

// Some of the shop's deals, and what a layout that meets them earns, or is hoped to.
pub data DealSet { has_deal: List<Bool>, total: Money }

fn DealSet.includes(self, other: DealSet) -> Bool {
  for deal, is_theirs in other.has_deal {
    if is_theirs and not @has_deal[deal] { return false }
  }

  true
}

fn DealSet.has_all(self, deals: [Int]) -> Bool { deals.all(deal => @has_deal[deal]) }

pub type Leads {
  payments: List<Money>,  // For each of the shop's deals.
  found: List<DealSet> = [],
  missed: List<DealSet> = [],
  tries_left: Int = tuning.max_leads,
  held: List<Int> = [],  // The deals that every lead has to have.
}

pub fn Leads.new(take payments: List<Money>) -> Leads { Leads { payments } }

// A layout meets just these deals.
pub fn Leads.add_found(edit self, take set: DealSet) { @found.push(set) }

// No layout was found for this lead.
pub fn Leads.add_missed(edit self, take lead: DealSet) { @missed.push(lead) }

// Starts again, among the sets that have these deals. What was found and missed is still known.
pub fn Leads.hold(edit self, deals: [Int]) {
  @held = copy deals
  @tries_left = tuning.max_leads
}

// Which of the layouts that were added earns most, of those that meet these deals.
pub fn Leads.best_with(self, deals: [Int]) -> Int? {
  at = try @found.find_max_by(set => (set.has_all(deals), set.total))
  if @found[at].has_all(deals) { at } else { none }
}

// Whether a layout that was added meets this deal.
pub fn Leads.has_met(self, deal: Int) -> Bool { @found.any(set => set.has_deal[deal]) }

// The untried set that could matter most. It has one deal more than a set that was found, or one
// fewer than a set that was missed, and is hoped to lose no sales.
pub fn Leads.next(edit self) -> DealSet? {
  if @tries_left == 0 { return none }
  found = @found.filter(set => set.has_all(@held))
  missed = @missed.filter(set => set.has_all(@held))
  best = try found.max_by(set => set.total)
  runners_up = List.filled_by(@payments.size, deal => @runner_up(found, best, deal))

  var choice: DealSet? = none
  var most_gain = best.total.abs().mul_div(tuning.least_lead_gain_percent, 100, :down)
    else panic("a fraction of an amount is in range")
  for deal, runner_up in runners_up {
    // A deal that has never been met has had its own search, and others won't make it easier.
    if runner_up is none or @held.has(deal) { continue }
    neighbors =
      found.filter(set => not set.has_deal[deal]) + missed.filter(set => set.has_deal[deal])
    for set in neighbors {
      lead = @reversed(set, deal)
      gain = hoped_gain(lead, best, runners_up)
      if gain > most_gain and @is_open(lead) {
        choice = lead
        most_gain = gain
      }
    }
  }

  if choice is not none { @tries_left -= 1 }
  choice
}

// The most that's been earned with the opposite decision on this deal from the best one, which is
// what the deal's cost is read from. None if the deal has never been met.
fn Leads.runner_up(self, found: [DealSet], best: DealSet, deal: Int) -> Money? {
  if best.has_deal[deal] {
    found.map(set => if set.has_deal[deal] { set.total - @payments[deal] } else { set.total }).max()
  } else {
    found.filter(set => set.has_deal[deal]).map(set => set.total).max()
  }
}

fn Leads.reversed(self, take set: DealSet, deal: Int) -> DealSet {
  var changed = set
  changed.has_deal[deal] = not changed.has_deal[deal]
  changed.total += if changed.has_deal[deal] { @payments[deal] } else { -@payments[deal] }
  changed
}

// Whether it's still unknown if these deals fit together.
fn Leads.is_open(self, lead: DealSet) -> Bool {
  not @found.any(set => set.includes(lead)) and not @missed.any(set => lead.includes(set))
}

// How far the lead could raise the best total, or the runner-up of a deal that it decides
// otherwise.
fn hoped_gain(lead: DealSet, best: DealSet, runners_up: [Money?]) -> Money {
  var to_beat = best.total
  for deal, runner_up in runners_up {
    if lead.has_deal[deal] != best.has_deal[deal] and runner_up is some(total) {
      to_beat = min(to_beat, total)
    }
  }

  lead.total - to_beat
}
