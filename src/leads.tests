fn deal_set(has_deal: [Bool], total: Money) -> DealSet {
  DealSet { has_deal: copy has_deal, total }
}

// Each of three deals has been met alone, with sales of 100.
fn three_deals() -> Leads {
  var leads = Leads([500, 300, 200])
  leads.add_found(deal_set([true, false, false], 600))
  leads.add_found(deal_set([false, true, false], 400))
  leads.add_found(deal_set([false, false, true], 300))
  leads
}

test "the most promising set comes first, and none that includes a missed one follows" {
  var leads = three_deals(), tried = List<List<Bool>>()
  while leads.next() is some(lead) {
    tried.push(lead.has_deal)
    leads.add_missed(lead)
  }

  expect tried == [[true, true, false], [true, false, true], [false, true, true]]
}

test "a missed set is tried again without one of its deals" {
  var leads = Leads([500, 10, 300, 400])
  leads.add_found(deal_set([true, true, false, false], 610))
  leads.add_found(deal_set([false, false, true, true], 800))
  leads.add_missed(deal_set([true, true, false, true], 1_010))
  leads.add_missed(deal_set([true, false, true, true], 1_300))
  expect leads.next() == deal_set([true, false, false, true], 1_000)
}

test "a set isn't tried if it could change little, or has a deal that was never met" {
  var leads = Leads([5, 4, 900])
  leads.add_found(deal_set([true, false, false], 1_005))
  leads.add_found(deal_set([false, true, false], 1_004))
  expect leads.next() is none
}

test "while a deal is held, only sets that have it are tried" {
  var leads = three_deals(), tried = List<List<Bool>>()
  leads.add_found(deal_set([false, true, true], 600))
  leads.add_found(deal_set([true, false, true], 700))
  leads.hold([2])
  while leads.next() is some(lead) {
    tried.push(lead.has_deal)
    leads.add_missed(lead)
  }

  expect tried == [[true, true, true]]
}

test "the best layout that meets some deals needn't be the best of all" {
  expect three_deals().best_with([]) == 0 and three_deals().best_with([2]) == 2
  expect three_deals().best_with([1, 2]) is none
}
