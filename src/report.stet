// The plan in words, for the owner to read.
import printf
import unicode
import ./layout { Run }
import ./plan { Plan }
import ./sales { Money, period_days }
import ./shop { Shelf, Shop }

pub fn text(shop: Shop, plan: Plan) -> Text {
  var sections: List<Text> = [summary(shop, plan)]
  for at, shelf in shop.shelves {
    sections.push(shelf_section(shop, shelf, plan.layout.rows[at]))
  }

  if not shop.products.is_empty() { sections.push(product_section(shop, plan)) }
  sections.join("\n")
}

fn summary(shop: Shop, plan: Plan) -> Text {
  var out = line("Every {period_days} days this plan earns {money(plan.sales)}.")
  if shop.eye_level_lift_percent > 0 {
    out += line("Goods at eye level are taken to sell {shop.eye_level_lift_percent}% faster.")
  }

  out
}

fn shelf_section(shop: Shop, shelf: Shelf, row: [Run]) -> Text {
  var rows: List<List<Text>> = [["From", "To", "Product", "Facings", "High", "Deep"]], used_mm = 0
  for run in row {
    end_mm = used_mm + run.width_mm(shop)
    name = shop.products[run.product].name
    rows.push(["{used_mm}", "{end_mm}", name, "{run.facings}", "{run.high}", "{run.deep}"])
    used_mm = end_mm
  }

  level = if shelf.eye_level { " (eye level)" } else { "" }
  heading = line("SHELF {shelf.name}{level}: {used_mm} of {shelf.width_mm} mm used")
  if row.is_empty() { return heading }
  heading + indented_table(rows, [:right, :right, :left, :right, :right, :right])
}

fn product_section(shop: Shop, plan: Plan) -> Text {
  var rows: List<List<Text>> = [["Product", "Packs", "Earns", "Note"]]
  for at, product in shop.products {
    packs = plan.layout.stock(shop, at).packs()
    note = if product.staple {
      "staple, at least {product.minimum()}"
    } else if packs > 0 {
      ""
    } else if shop.shelves.any(shelf => shelf.capacity(product) > 0) {
      "left out"
    } else {
      "fits on no shelf"
    }

    rows.push([product.name, "{packs}", money(plan.earnings[at]), note])
  }

  line("PRODUCTS") + indented_table(rows, [:left, :right, :right])
}

fn money(amount: Money) -> Text { amount.text().with_commas() }

// Names come from a file, so they mustn't be able to add lines or control the terminal.
fn line(words: Str) -> Text { printf.replace_control_chars(words) + "\n" }

fn indented_table(rows: [List<Text>], alignments: [unicode.Align]) -> Text {
  unicode.format_table(rows, alignments).lines().map(row => "  {row}\n").join("")
}
