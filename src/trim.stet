// Makes the runs of a staple that's sold at a loss lower or shallower, so that they hold no more
// packs than they must.

// A search keeps coming back to a few sets of runs, but over time it can try very many.
const max_remembered = 200

// A product's run on one shelf. It has no facings if the product isn't there.
pub data Stack { facings: Int, high: Int, deep: Int }

pub fn Stack.packs(self) -> Int { @facings * @high * @deep }

pub spec fn have_same_facings(these: [Stack], those: [Stack]) -> Bool {
  these.size == those.size and every at, stack in these { stack.facings == those[at].facings }
}

// Remembers recent answers, since runs of very many packs take a while.
pub type Trimmer { known: Map<(List<Stack>, Int), List<Stack>> = Map() }
  claim every (full, _), trimmed in @known { have_same_facings(trimmed, full) }

pub fn Trimmer.new() -> Trimmer { Trimmer {} }

pub fn Trimmer.trim(edit self, full: List<Stack>, minimum: Int) -> List<Stack> {
  claim have_same_facings(result, full)

  if @known.get((full, minimum)) is some(trimmed) { return trimmed }
  if @known.size == max_remembered { @known.clear() }
  trimmed = to_minimum(full, minimum)
  @known[(full, minimum)] = trimmed
  trimmed
}

// The same facings, cut down to the fewest packs in all that reach the minimum, with at least one
// in each. Of equally many, the first run is as low as it can be, then the second, and so on, and
// then likewise as shallow. Runs that can't reach the minimum stay full.
fn to_minimum(full: [Stack], minimum: Int) -> List<Stack> {
  claim have_same_facings(result, full)

  var trimmed = copy full
  if full.sum(stack => stack.packs()) <= minimum { return trimmed }

  runs = full.filter(stack => stack.facings > 0)
  var chosen = lowest_like(fewest_packs(runs, minimum), runs)
  for edit stack in trimmed {
    if stack.facings > 0 { stack = Stack { ..chosen.remove(0), facings: stack.facings } }
  }

  trimmed
}

// The runs have to reach the minimum when they're full.
fn fewest_packs(full: [Stack], minimum: Int) -> List<Stack> {
  var packs = max(minimum, full.sum(stack => stack.facings))
  loop {
    if holding_exactly(packs, full) is some(runs) { return runs }
    packs += 1
  }
}

// Lowers each run in turn, as far as the others can make up for it.
fn lowest_like(take runs: List<Stack>, full: [Stack]) -> List<Stack> {
  packs = runs.sum(stack => stack.packs())
  var lowest = runs, limits = copy full
  for at in 0..limits.size {
    for high in 1..=lowest[at].high {
      limits[at].high = high
      if high == lowest[at].high { break }
      lowest = holding_exactly(packs, limits) else continue
      break
    }
  }

  lowest
}

// Runs within these limits that hold just so many packs. It's the first answer when each run in
// turn is tried from low to high, and at each height from shallow to deep.
fn holding_exactly(packs: Int, limits: [Stack]) -> List<Stack>? {
  var dead_ends = Set<(Int, Int)>()
  fill_from_first(packs, limits, edit dead_ends).map(runs => runs.reversed())
}

// The answer has the last run first. A dead end is a number of last runs, and packs that they can't
// hold exactly.
fn fill_from_first(packs: Int, limits: [Stack], edit dead_ends: Set<(Int, Int)>) -> List<Stack>? {
  decreases limits.size

  run = limits.first() else return if packs == 0 { [] } else { none }
  later = limits[1..]
  least = max(1, packs - later.sum(stack => stack.packs()))
  most = packs - later.sum(stack => stack.facings)
  if least > run.packs() or packs % common_factor(limits) != 0 { return none }
  if dead_ends.has((limits.size, packs)) { return none }

  for high in least.ceil_div(run.facings * run.deep)..=min(run.high, most / run.facings) {
    layer = run.facings * high
    for deep in least.ceil_div(layer)..=min(run.deep, most / layer) {
      var runs = fill_from_first(packs - layer * deep, later, edit dead_ends) else continue
      runs.push(Stack { facings: run.facings, high, deep })
      return runs
    }
  }

  dead_ends.add((limits.size, packs))
  none
}

// These runs can only hold a multiple of this many packs.
fn common_factor(runs: [Stack]) -> Int {
  var factor = 0
  for run in runs { factor = factor.gcd(run.facings) }
  factor
}
