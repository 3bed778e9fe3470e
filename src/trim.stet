// The packs that a draft puts out, and what they earn. A trimmed staple is one that's sold at a
// loss and has the owner's own minimum. Its runs are made lower or shallower, so that they hold no
// more packs than they must. Every other product's facings are full.
import ./conditions { is_eye_level }
import ./draft { Draft }
import ./sales { Money, Stock }
import ./shop { Shop }

// A search keeps coming back to a few sets of runs, but over time it can try very many.
const max_remembered = 200

// A product's run on one shelf. It has no facings if the product isn't there.
pub data Stack { facings: Int, high: Int, deep: Int }

pub fn Stack.packs(self) -> Int { @facings * @high * @deep }

pub spec fn have_facings(runs: [Stack], facings: [Int]) -> Bool {
  runs.size == facings.size and every at, stack in runs { stack.facings == facings[at] }
}

// The stock has the packs in these runs, of which there's one for each shelf.
pub spec fn is_stock_of(packs: Stock, shop: Shop, runs: [Stack]) -> Bool {
  packs.at_eye_level == stacked_at(shop, runs, true)
    and packs.elsewhere == stacked_at(shop, runs, false)
}

spec fn stacked_at(shop: Shop, runs: [Stack], eye_level: Bool) -> Int {
  range_list(0, runs.size)
    .sum(at => if is_eye_level(shop, at) == eye_level { stacked_on(runs, at) } else { 0 })
}

pub spec fn stacked_on(runs: [Stack], shelf: Int) -> Int {
  if runs.get(shelf) is some(stack) { stack.facings * (stack.high * stack.deep) } else { 0 }
}

// A product's runs, as high and as deep as the shelves allow. `facings` is by shelf.
pub fn full_stacks(shop: Shop, product: Int, facings: [Int]) -> List<Stack> {
  claim have_facings(result, facings)

  List.filled_by(facings.size, shelf => Stack {
    facings: facings[shelf],
    high: shop.shelves[shelf].packs_high(shop.products[product]),
    deep: shop.shelves[shelf].packs_deep(shop.products[product]),
  })
}

// A product's runs as they're put out.
pub fn stacks(shop: Shop, product: Int, facings: [Int]) -> List<Stack> {
  claim have_facings(result, facings)

  goods = shop.products[product]
  full = full_stacks(shop, product, facings)
  if not goods.is_trimmed() { return full }
  to_minimum(full, goods.minimum_packs else panic("it has the owner's minimum"))
}

// What those runs earn.
fn product_earnings(shop: Shop, product: Int, facings: [Int]) -> Money {
  stock = stock_of(shop, stacks(shop, product, facings))
  sales.earnings(shop.products[product], stock, shop.eye_level_lift_percent)
}

fn stock_of(shop: Shop, runs: [Stack]) -> Stock {
  claim is_stock_of(result, shop, runs)

  var total = Stock {}
  for at, stack in runs {
    if shop.shelves[at].eye_level {
      total.at_eye_level += stack.packs()
    } else {
      total.elsewhere += stack.packs()
    }
  }

  total
}

// The product's part in a draft's earnings, worked out afresh. The trimmer's claim rests on this.
pub fn counted_earnings(draft: Draft, product: Int) -> Money {
  if not draft.shop.products[product].is_trimmed() { return draft.holdings[product].full_earnings }
  product_earnings(draft.shop, product, draft.facings_by_shelf(product))
}

// What a trimmed staple earns with these facings on each shelf.
type Trimming { facings: List<Int>, earnings: Money }

// Gives the earnings of one shop's drafts. A search asks after every step, and runs of very many
// packs take a while to trim, so it remembers recent answers.
pub type Trimmer {
  pub readonly shop: Frozen<Shop>,
  latest: List<Trimming?>,  // By product. Most steps leave a staple where it is.
  known: Map<(Int, List<Int>), Money> = Map(),
}
  claim every product, latest in @latest {
    if latest is some(last) {
      last.earnings == product_earnings(@shop, product, last.facings)
    }
  }
  claim every (product, facings), earnings in @known {
    earnings == product_earnings(@shop, product, facings)
  }
  claim every method { @shop == old @shop }

pub fn Trimmer.new(take shop: Frozen<Shop>) -> Trimmer {
  latest: List<Trimming?> = List.filled_by(shop.products.size, _ => none)
  Trimmer { shop, latest }
}

// What the draft's packs earn as they're put out.
pub fn Trimmer.earnings(edit self, draft: Draft) -> Money {
  proved require draft.shop == @shop
  claim result.units
    == range_list(0, draft.holdings.size).sum(at => counted_earnings(draft, at).units)

  var total = draft.full_earnings
  for done, product in draft.trimmed_staples {
    invariant total.units
      == draft.full_earnings.units + draft.trimmed_staples[..done].sum(
        at => counted_earnings(draft, at).units
          - (draft.holdings.get(at)?.full_earnings.units else 0)
      )

    total += @staple_earnings(draft, product) - draft.holdings[product].full_earnings
  }

  total
}

fn Trimmer.staple_earnings(edit self, draft: Draft, product: Int) -> Money {
  proved require 0 <= product < draft.holdings.size
  claim result == product_earnings(@shop, product, draft.facings_by_shelf(product))

  if @latest[product] is some(last) and draft.has_facings(product, last.facings) {
    return last.earnings
  }

  facings = draft.facings_by_shelf(product)
  if @known.size == max_remembered { @known.clear() }
  earnings =
    @known.get_or_insert_by((product, facings), () => product_earnings(@shop, product, facings))
  @latest[product] = Trimming { facings, earnings }
  earnings
}

// The same facings, cut down to the fewest packs in all that reach the minimum, with at least one
// in each. Of equally many, the first run is as low as it can be, then the second, and so on, and
// then likewise as shallow. Runs that can't reach the minimum stay full.
fn to_minimum(full: [Stack], minimum: Int) -> List<Stack> {
  claim have_facings(result, full.map(stack => stack.facings))

  var trimmed = copy full
  if full.sum(stack => stack.packs()) <= minimum { return trimmed }

  runs = full.filter(stack => stack.facings > 0)
  var chosen = lowest_like(fewest_packs(runs, minimum), runs)
  for edit stack in trimmed {
    if stack.facings > 0 { stack = Stack { ..chosen.remove(0), facings: stack.facings } }
  }

  trimmed
}

// The runs have to reach the minimum when they're full.
fn fewest_packs(full: [Stack], minimum: Int) -> List<Stack> {
  var packs = max(minimum, full.sum(stack => stack.facings))
  loop {
    if holding_exactly(packs, full) is some(runs) { return runs }
    packs += 1
  }
}

// Lowers each run in turn, as far as the others can make up for it.
fn lowest_like(take runs: List<Stack>, full: [Stack]) -> List<Stack> {
  packs = runs.sum(stack => stack.packs())
  var lowest = runs, limits = copy full
  for at in 0..limits.size {
    for high in 1..=lowest[at].high {
      limits[at].high = high
      if high == lowest[at].high { break }
      lowest = holding_exactly(packs, limits) else continue
      break
    }
  }

  lowest
}

// Runs within these limits that hold just so many packs. It's the first answer when each run in
// turn is tried from low to high, and at each height from shallow to deep.
fn holding_exactly(packs: Int, limits: [Stack]) -> List<Stack>? {
  var dead_ends = Set<(Int, Int)>()
  fill_from_first(packs, limits, edit dead_ends).map(runs => runs.reversed())
}

// The answer has the last run first. A dead end is a number of last runs, and packs that they can't
// hold exactly.
fn fill_from_first(packs: Int, limits: [Stack], edit dead_ends: Set<(Int, Int)>) -> List<Stack>? {
  decreases limits.size

  run = limits.first() else return if packs == 0 { [] } else { none }
  later = limits[1..]
  least = max(1, packs - later.sum(stack => stack.packs()))
  most = packs - later.sum(stack => stack.facings)
  if least > run.packs() or packs % common_factor(limits) != 0 { return none }
  if dead_ends.has((limits.size, packs)) { return none }

  for high in least.ceil_div(run.facings * run.deep)..=min(run.high, most / run.facings) {
    layer = run.facings * high
    for deep in least.ceil_div(layer)..=min(run.deep, most / layer) {
      var runs = fill_from_first(packs - layer * deep, later, edit dead_ends) else continue
      runs.push(Stack { facings: run.facings, high, deep })
      return runs
    }
  }

  dead_ends.add((limits.size, packs))
  none
}

// These runs can only hold a multiple of this many packs.
fn common_factor(runs: [Stack]) -> Int {
  var factor = 0
  for run in runs { factor = factor.gcd(run.facings) }
  factor
}
