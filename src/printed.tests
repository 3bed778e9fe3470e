// Prints a shop's report, and reads one back as the owner would, for tests to compare with their
// own figures. Amounts are in cents, and no name may have two spaces in a row.
import ./planner
import ./report
import ./shop { Shop }

pub fn report_of(store: Shop) -> Text { report.text(store, planner.plan(store)) }

pub data Printed {
  total: Int,
  sales: Int,
  payments: Int,
  deals: List<PrintedDeal>,
  shelves: List<List<PrintedRun>>,
  products: List<PrintedProduct>,
}

// `gain` is negative for a loss. It and `cost` are none if no way was found to meet the deal.
pub data PrintedDeal { heading: Text, payment: Int, cost: Int?, gain: Int?, parts: List<Int> }

pub data PrintedRun { from_mm: Int, to_mm: Int, name: Text, facings: Int, high: Int, deep: Int }

// Only a staple has a `minimum`.
pub data PrintedProduct { name: Text, packs: Int, earnings: Int, minimum: Int? }

pub fn Printed.read(text: Str) -> Printed {
  sections = text.split_text("\n\n").list()
  Printed {
    total: amount_after(sections[0], "earns ") else panic("there's a total"),
    sales: amount_after(sections[0], ": ") else panic("there are sales"),
    payments: amount_after(sections[0], "sales and ") else panic("there are payments"),
    deals: sections
      .filter(section => section.cut(' ').0 is "ACCEPT" | "DECLINE" | "SIGNED")
      .map(section => read_deal(section)),
    shelves: sections
      .filter(section => section.starts_with("SHELF "))
      .map(section => table_rows(section).map(cells => read_run(cells))),
    products: sections
      .filter(section => section.starts_with("PRODUCTS\n"))
      .flat_map(section => table_rows(section).map(cells => read_product(cells))),
  }
}

fn read_deal(section: Str) -> PrintedDeal {
  reason = section.lines().first_where(line => line.starts_with("  Pays ")) else panic("it has one")
  PrintedDeal {
    heading: section.cut(' ').0,
    payment: amount_after(reason, "Pays ") else panic("there's a payment"),
    cost: amount_after(reason, "costs "),
    gain: if reason.ends_with("gain nothing.") {
      0
    } else {
      amount_after(reason, "you gain ") else amount_after(reason, "lose ").map(loss => -loss)
    },
    parts: section.lines()
      .filter(line => line.starts_with("    "))
      .map(line => cents(cells_of(line)[0])),
  }
}

fn read_run(cells: [Text]) -> PrintedRun {
  PrintedRun {
    from_mm: number(cells[0]),
    to_mm: number(cells[1]),
    name: cells[2],
    facings: number(cells[3]),
    high: number(cells[4]),
    deep: number(cells[5]),
  }
}

fn read_product(cells: [Text]) -> PrintedProduct {
  PrintedProduct {
    name: cells[0],
    packs: number(cells[1]),
    earnings: cents(cells[2]),
    minimum: cells.get(3)?.strip_prefix("staple, at least ").map(digits => number(digits)),
  }
}

// The rows below a section's title and its column headings.
fn table_rows(section: Str) -> List<List<Text>> {
  lines = section.lines()
  lines[min(2, lines.size)..].map(line => cells_of(line))
}

fn cells_of(line: Str) -> List<Text> {
  line.split_text("  ").filter(cell => not cell.is_blank()).map(cell => Text(cell.trim()))
}

fn amount_after(text: Str, words: Str) -> Int? {
  rest = try text.cut_text(words).1
  cents(rest.cut(' ').0.trim_chars(punctuation))
}

const punctuation = ascii_set(".,:")

fn cents(amount: Str) -> Int {
  expect amount.size >= 4 and amount[amount.size - 3] == '.'
  number(amount.replace(",", "").replace(".", ""))
}

fn number(digits: Str) -> Int { digits.to_int() else panic("it's a number") }
