// The plan in words, for the owner to read.
import printf
import unicode
import ./deal { Condition, Deal, Goods }
import ./layout { Run, packs_of }
import ./placing
import ./plan { Plan }
import ./planner { Obstacle, Outcome, Verdict }
import ./sales { Money, Stock, period_days }
import ./shop { Lift, Product, Shelf, Shop }
import ./tradeoff { Loss, Tradeoff }

// A deal's smaller losses are added up in one line.
const max_losses_listed = 5

const run_alignments: List<unicode.Align> = [:right, :right, :left, :right, :right, :right]

pub fn text(shop: Shop, outcome: Outcome) -> Text { sections(shop, outcome).join("\n") }

fn sections(shop: Shop, outcome: Outcome) -> List<Text> {
  // Each deal is shown with its own verdict, and each shelf with its own row of the plan.
  spec first_shelf = 1 + shop.deals.size
  claim result.size == first_shelf + shop.shelves.size + min(1, shop.products.size)
  claim result[0] == summary(shop, outcome.plan)
  claim every at, offer in shop.deals {
    outcome.verdicts.get(at) is some(verdict)
      and result[1 + at] == deal_section(shop, offer, verdict)
  }

  claim every at, shelf in shop.shelves {
    result[first_shelf + at] == shelf_section(shop, shelf, outcome.plan.layout.rows[at])
  }

  claim shop.products.is_empty() or result.last() == product_section(shop, outcome.plan)

  plan = outcome.plan
  var all: List<Text> = [summary(shop, plan)]
  for at, offer in shop.deals { all.push(deal_section(shop, offer, outcome.verdicts[at])) }

  for at, shelf in shop.shelves { all.push(shelf_section(shop, shelf, plan.layout.rows[at])) }

  if not shop.products.is_empty() { all.push(product_section(shop, plan)) }
  all
}

fn summary(shop: Shop, plan: Plan) -> Text {
  claim result.starts_with(
    line(
      "Every 30 days this plan earns {money(plan.sales + plan.payments)}: "
        + "{money(plan.sales)} from sales and {money(plan.payments)} from deals."
    )
  )

  totals = line(
    "Every {period_days} days this plan earns {money(plan.total())}: "
      + "{money(plan.sales)} from sales and {money(plan.payments)} from deals."
  )
  totals + lift_line(shop.eye_level_lift_percent)
}

fn lift_line(lift: Lift) -> Text {
  if lift == 0 { "" } else { line("Goods at eye level are taken to sell {lift}% faster.") }
}

table decision(verdict: Verdict) -> Str {
  :accepted(_) => "ACCEPT"
  :signed(_)   => "SIGNED"
  else         => "DECLINE"
}

fn deal_section(shop: Shop, offer: Deal, verdict: Verdict) -> Text {
  spec heading = match verdict {
    :accepted(_) => "ACCEPT"
    :signed(_) => "SIGNED"
    else => "DECLINE"
  }

  claim result.starts_with(line("{heading} {offer.name} ({offer.distributor})"))
  claim match verdict {
    :accepted(found) | :costs_too_much(found) | :signed(found) =>
      result.ends_with(line(reason(offer, verdict)) + cost_details(shop, found))
    :against_signed_deals | :needs_staple_space | :against_placing_rules | :does_not_fit =>
      result.ends_with(line(reason(offer, verdict)))
  }

  var out = line("{decision(verdict)} {offer.name} ({offer.distributor})")
  for condition in offer.conditions { out += line("  Asks for {condition_words(condition)}.") }

  out += line(reason(offer, verdict))
  if verdict is :accepted(found) | :costs_too_much(found) | :signed(found) {
    out += cost_details(shop, found)
  }

  out
}

fn reason(offer: Deal, verdict: Verdict) -> Text {
  // The figures are the deal's own, and only a deal without a cost is said to have no way.
  spec payment = money(offer.period_payment())
  claim match verdict {
    :accepted(found) => result.starts_with("  Pays {payment} and costs {money(found.cost())}, ")
    :costs_too_much(found) =>
      result.starts_with("  Pays {payment} but costs {money(found.cost())}, ")
    :signed(found) => if found.cost() <= found.payment {
      result.starts_with("  Pays {payment} and costs {money(found.cost())}, ")
    } else {
      result.starts_with("  Pays {payment} but costs {money(found.cost())}, ")
    }
    :against_signed_deals | :needs_staple_space | :against_placing_rules | :does_not_fit =>
      result.starts_with("  Pays {payment}, but no way was found")
  }

  pays = "  Pays {money(offer.period_payment())}"
  match verdict {
    :signed(found) if found.cost() > found.payment =>
      "{pays} but costs {money(found.cost())}, so you lose {money(found.cost() - found.payment)}."
    :accepted(found) | :signed(found) =>
      "{pays} and costs {money(found.cost())}, so you gain {money(found.payment - found.cost())}."
    :costs_too_much(found) =>
      "{pays} but costs {money(found.cost())}, so you would {loss_words(found)}."
    :against_signed_deals => no_way(pays, :other_signed_deals)
    :needs_staple_space => no_way(pays, :staples)
    :against_placing_rules => no_way(pays, :placing_rules)
    :does_not_fit => no_way(pays, :shelves)
  }
}

fn no_way(pays: Str, obstacle: Obstacle) -> Text {
  "{pays}, but no way was found to meet it {planner.words_for_offer(obstacle)}."
}

fn condition_words(condition: Condition) -> Text {
  match condition {
    :eye_level(wanted) => "{facings_of(wanted.facings, wanted.goods)} at eye level"
    :block(wanted) => "{facings_of(wanted.facings, wanted.goods)} side by side"
      + if wanted.eye_level { " at eye level" } else { "" }
    :share(wanted) =>
      "{wanted.percent}% of the width of {wanted.category} to go to {goods_words(wanted.goods)}"
  }
}

fn facings_of(count: Int, goods: Goods) -> Text {
  "{count.with_noun("facing", "facings")} of {goods_words(goods)}"
}

fn goods_words(goods: Goods) -> Text {
  [goods.product, goods.brand, goods.category]
    .filter_map(name => name)
    .map(name => Text(name))
    .join(" ")
}

fn loss_words(found: Tradeoff) -> Text {
  loss = found.cost() - found.payment
  if loss == 0 { "gain nothing" } else { "lose {money(loss)}" }
}

// One line of a deal's cost.
type Part { amount: Money, words: Text }

fn cost_details(shop: Shop, found: Tradeoff) -> Text {
  rows: List<List<Text>> = cost_parts(shop, found).map(part => [money(part.amount), part.words])
  indented_table(rows, [:right], margin: "    ")
}

fn cost_parts(shop: Shop, found: Tradeoff) -> List<Part> {
  // The largest losses come first, and all the lines add up to the cost.
  claim every at, loss in found.pushed_out.first_items(5) {
    result.get(at) is some(part)
      and part.amount == loss.earnings
      and part.words == push_words(shop.products[loss.product], loss)
  }

  claim if found.adds_up(shop) {
    result.sum(part => part.amount.units) == found.lost_sales.units + found.lost_payments.units
  }

  var parts = found.pushed_out.first_items(max_losses_listed).map(loss => Part {
    amount: loss.earnings,
    words: push_words(shop.products[loss.product], loss),
  })

  if found.pushed_out.size > max_losses_listed {
    rest = found.pushed_out[max_losses_listed..]
    parts.push(Part {
      amount: rest.sum(loss => loss.earnings),
      words: "lost on {rest.size.with_noun("more product", "more products")}",
    })
  }

  offset = found.lost_sales - found.pushed_out.sum(loss => loss.earnings)
  if offset != 0 {
    parts.push(Part { amount: offset, words: "won back by the goods that move in" })
  }

  for at in found.rules_out { parts.push(other_deal(shop.deals[at], 1, "is ruled out")) }
  for at in found.brings_in { parts.push(other_deal(shop.deals[at], -1, "is met as well")) }
  parts
}

fn push_words(product: Product, loss: Loss) -> Text {
  if product.margin < 0 { return "{product.name} sells more at a loss" }
  if loss.packs_with >= loss.packs_without { return "{product.name} loses space at eye level" }
  "{product.name} is cut from {loss.packs_without.with_noun("pack", "packs")} to {loss.packs_with}"
}

fn other_deal(offer: Deal, sign: Int, what: Str) -> Part {
  Part { amount: offer.period_payment() * sign, words: "the deal {offer.name} {what}" }
}

// The width that these runs take up.
spec fn edge_mm(shop: Shop, runs: [Run]) -> Int {
  runs.sum(run => run.facings * (shop.products.get(run.product)?.width_mm else 0))
}

table shelf_kind(eye_level: Bool, chilled: Bool) -> Str {
  false | false => ""
  true  | false => " (eye level)"
  false | true  => " (chilled)"
  true  | true  => " (eye level, chilled)"
}

fn shelf_section(shop: Shop, shelf: Shelf, row: [Run]) -> Text {
  claim result.starts_with(
    line(
      "SHELF {shelf.name}{shelf_kind(shelf.eye_level, shelf.chilled)}: "
        + "{row.sum(run => run.width_mm(shop))} of {shelf.width_mm} mm used"
    )
  )
  claim row.is_empty() or result.ends_with(indented_table(run_cells(shop, row), run_alignments))

  used_mm = row.sum(run => run.width_mm(shop))
  kind = shelf_kind(shelf.eye_level, shelf.chilled)
  heading = line("SHELF {shelf.name}{kind}: {used_mm} of {shelf.width_mm} mm used")
  if row.is_empty() { return heading }
  heading + indented_table(run_cells(shop, row), run_alignments)
}

fn run_cells(shop: Shop, row: [Run]) -> List<List<Text>> {
  // Every run is listed once, from left to right, with its own figures.
  claim result.size == 1 + row.size
  claim result[0] == ["From", "To", "Product", "Facings", "High", "Deep"]
  claim every at, run in row {
    result[1 + at] is [from, to, name, facings, high, deep]
      and from == signed_decimal(edge_mm(shop, row[..at]))
      and to == signed_decimal(edge_mm(shop, row[..at + 1]))
      and name == shop.products[run.product].name
      and facings == "{run.facings}"
      and high == "{run.high}"
      and deep == "{run.deep}"
  }

  var rows: List<List<Text>> = [["From", "To", "Product", "Facings", "High", "Deep"]], used_mm = 0
  for at, run in row {
    invariant used_mm == edge_mm(shop, row[..at])

    end_mm = used_mm + run.width_mm(shop)
    name = shop.products[run.product].name
    rows.push(["{used_mm}", "{end_mm}", name, "{run.facings}", "{run.high}", "{run.deep}"])
    used_mm = end_mm
  }

  rows
}

fn product_section(shop: Shop, plan: Plan) -> Text {
  claim result.ends_with(indented_table(product_cells(shop, plan), [:left, :right, :right]))

  line("PRODUCTS") + indented_table(product_cells(shop, plan), [:left, :right, :right])
}

fn product_cells(shop: Shop, plan: Plan) -> List<List<Text>> {
  // Every product is listed once, with the packs that are on the shelves and its own earnings.
  claim result.size == 1 + shop.products.size
  claim result[0] == ["Product", "Packs", "Earns", "Note"]
  claim every at, product in shop.products {
    result[1 + at] is [name, packs, earns, _]
      and name == product.name
      and packs == signed_decimal(packs_of(at, plan.layout.rows))
      and earns == money(plan.earnings[at])
  }

  var rows: List<List<Text>> = [["Product", "Packs", "Earns", "Note"]]
  for at, product in shop.products {
    stock = plan.layout.stock(shop, at)
    rows.push([
      product.name,
      "{stock.packs()}",
      money(plan.earnings[at]),
      note(shop, product, stock),
    ])
  }

  rows
}

fn note(shop: Shop, product: Product, stock: Stock) -> Text {
  if product.staple {
    "staple, at least {product.minimum(stock, shop.eye_level_lift_percent)}"
  } else if stock.packs() > 0 {
    ""
  } else if not shop.has_shelf_for(product) {
    "fits on no shelf"
  } else if shop.shelves.any(
    shelf => shelf.capacity(product) > 0 and placing.allows(shop, shelf, product)
  ) {
    "left out"
  } else {
    "no shelf allowed"
  }
}

fn money(amount: Money) -> Text { amount.text().with_commas() }

// Names come from a file, so they mustn't be able to add lines or control the terminal.
fn line(words: Str) -> Text { printf.replace_control_chars(words) + "\n" }

fn indented_table(rows: [List<Text>], alignments: [unicode.Align], margin: Str = "  ") -> Text {
  unicode.format_table(rows, alignments).lines().map(row => "{margin}{row}\n").join("")
}
