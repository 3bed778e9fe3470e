// Works out widths at which several shares of one category all hold. Meeting one share can undo
// another, and shares that leave little of the category over only hold at a few widths, which a
// search by single facings seldom hits. This only steers the search.
import random { Rng }
import ./demand { Demand }
import ./draft { Draft }
import ./needs { Needs }

// Some products that have to get this much of their category's width.
pub data Stake { products: List<Int>, percent: Int }

// A category's products, and the shares of it that are wanted together.
pub data Contest { products: List<Int>, stakes: List<Stake> }

// The categories where these deals want shares for different goods, and one of those is short.
// Shares that ask for more than the whole category are left out.
pub fn unsettled(draft: Draft, needs: Needs, deals: [Int]) -> List<Contest> {
  var contests = List<Contest>()
  for deal in deals {
    for demand in needs.demands[deal] {
      if demand.rivals.is_empty() or demand.shortfall_mm(draft) == 0 { continue }
      contest = Contest.over((demand.helpers + demand.rivals).sorted(), needs, deals)
      if contest.has_two_sides() and contest.percent() <= 100 { contests.push_unique(contest) }
    }
  }

  contests
}

// A brand's stake comes after those of its products.
fn Contest.over(take products: List<Int>, needs: Needs, deals: [Int]) -> Contest {
  var stakes = List<Stake>()
  for deal in deals {
    for demand in needs.demands[deal] {
      if demand.condition is :share(wanted) and products.has(demand.helpers[0]) {
        stakes.push(Stake { products: demand.helpers, percent: wanted.percent })
      }
    }
  }

  Contest { products, stakes: stakes.sorted_by(stake => (stake.products.size, stake.percent)) }
}

fn Stake.includes(self, other: Stake) -> Bool {
  other.products.all(product => @products.has(product))
}

fn Contest.has_two_sides(self) -> Bool { @stakes.any(stake => not stake.includes(@stakes[0])) }

// What the stakes come to, without those whose products count toward a later one too.
fn Contest.percent(self) -> Int {
  var percent = 0
  for at, stake in @stakes {
    if not @stakes[at + 1..].any(later => later.includes(stake)) { percent += stake.percent }
  }

  percent
}

pub fn Contest.has_stake_in(self, product: Int) -> Bool {
  @stakes.any(stake => stake.products.has(product))
}

// Facings that would meet every share if they were added to the draft, with a product listed once
// for each. None if the category would outgrow the shelves.
//
// A share that's short grows to the next width that's enough for now. That can't step past the
// narrowest answer, since the others only grow too.
pub fn Contest.missing_facings(self, draft: Draft, edit rng: Rng) -> List<Int>? {
  shelves_mm = draft.shop.shelves.sum(shelf => Int(shelf.width_mm))
  var whole_mm = @products.sum(product => draft.width_mm(product))
  var own_mm = @stakes.map(stake => stake.products.sum(product => draft.width_mm(product)))
  var growths = @stakes.map(stake => Growth.of(draft, stake.products, edit rng))
  var at = 0, met_in_a_row = 0
  while met_in_a_row < @stakes.size {
    short_mm = max(1, (whole_mm * @stakes[at].percent).ceil_div(100)) - own_mm[at]
    if short_mm <= 0 {
      met_in_a_row += 1
      at = (at + 1) % @stakes.size
      continue
    }

    added_mm = try growths[at].widen(short_mm, shelves_mm - whole_mm)
    whole_mm += added_mm
    for other, stake in @stakes {
      if stake.includes(@stakes[at]) { own_mm[other] += added_mm }
    }

    met_in_a_row = 0
  }

  growths.flat_map(growth => growth.facings())
}

// Some facings to add: the mix at position `rest`, and one of this product.
type Mix { width_mm: Int, rest: Int, product: Int }

// Goes through the widths that facings of some products can add up to, from the narrowest.
type Growth {
  mixes: List<Mix> = [],  // One for each width so far. The last is the one that's chosen.
  next: List<Mix>,        // For each product, its narrowest mix that's wider than those.
}

// The products are shuffled, so that repeated steps try different mixes.
fn Growth.of(draft: Draft, products: [Int], edit rng: Rng) -> Growth {
  var usable = products.filter(product => draft.slots.any(slots => slots[product].capacity > 0))
  rng.shuffle(edit usable)
  Growth {
    next: usable.map(product => Mix {
      width_mm: draft.shop.products[product].width_mm,
      rest: -1,
      product,
    }),
  }
}

// Position -1 is the mix with no facings.
fn Growth.width_at(self, at: Int) -> Int {
  if at < 0 { 0 } else { @mixes[at].width_mm }
}

// Chooses the narrowest mix that's at least `least_mm` wider, and returns how much wider it is.
// None if that would be over `most_mm`.
fn Growth.widen(edit self, least_mm: Int, most_mm: Int) -> Int? {
  start_mm = @width_at(@mixes.size - 1)
  loop {
    mix = copy try @next.min_by(each => each.width_mm)
    added_mm = mix.width_mm - start_mm
    if added_mm > most_mm { return none }
    @mixes.push(mix)
    for at in 0..@next.size {
      if @next[at].width_mm > mix.width_mm { continue }
      rest = @next[at].rest
      @next[at].width_mm += @width_at(rest + 1) - @width_at(rest)
      @next[at].rest = rest + 1
    }

    if added_mm >= least_mm { return added_mm }
  }
}

fn Growth.facings(self) -> List<Int> {
  var products = List<Int>(), at = @mixes.size - 1
  while at >= 0 {
    products.push(@mixes[at].product)
    at = @mixes[at].rest
  }

  products
}
