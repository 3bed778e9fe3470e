// These tests run the real main on a simulated machine.
import tasks
import server/scenarios { CommandResult, run_command, start_command }
import ./deal { Deal }
import ./placing { Apart, RuleGoods }
import ./samples { block_of, offer, product, shelf, signed }
import ./shop { Product, Shelf }

const kiosk: Str = embed "../examples/kiosk.json"
const kiosk_plan: Str = embed "../examples/kiosk.txt"

fn with_tool(scene: fn()) {
  scenarios.run(main, autostart: false, files: [("kiosk.json", kiosk)], scene)
}

fn refusal(exit_code: u8, message: Str) -> CommandResult {
  CommandResult { exit_code, stderr: "shelf-claims: {message}\n" }
}

test "prints the plan of a shop in a file or on standard input" with scenarios {
  with_tool(() => {
    expect run_command("kiosk.json") == CommandResult { stdout: kiosk_plan }
    expect run_command("", input: kiosk) == CommandResult { stdout: kiosk_plan }
  })
}

test "exits with 1 if the staples can't be protected" with scenarios {
  with_tool(() => {
    expect run_command("", input: kiosk.replace("280", "351"))
      == refusal(1, `the staple "Rice" doesn't fit on any shelf`)
    expect run_command("", input: kiosk.replace(`"staple"`, `"minimum_packs": 21, "staple"`))
      == refusal(
        1,
        `found no room for every staple's minimum. The closest layout lacks 1 pack of "Rice"`,
      )
  })
}

test "exits with 1 if the placing rules allow a staple nowhere" with scenarios {
  with_tool(() => {
    expect run_command("", input: kiosk.replace(`"staple"`, `"storage": "chilled", "staple"`))
      == refusal(1, `your placing rules allow the staple "Rice" on no shelf that it fits`)
  })
}

test "exits with 2 if the shop can't be read, and says where" with scenarios {
  with_tool(() => {
    expect run_command("x") == refusal(2, `"x": no such file or folder`)
    expect run_command("", input: kiosk.replace("280", "0"))
      == refusal(2, `line 8: "products[0].height_mm": must be 1 to 10000`)
    expect run_command("", input: kiosk.replace("staple", "stapel"))
      == refusal(2, `"products[0]": line 9: stapel isn't allowed here. Did you mean staple?`)
    expect run_command("", input: kiosk.replace("Water", "Tea"))
      == refusal(2, `the name "Tea" is used twice`)
    expect run_command("", input: kiosk.replace("snacks", "Drinks"))
      == refusal(2, `"drinks" is also spelled "Drinks"`)
    expect run_command("", input: kiosk.replace(`{"brand": "Crunch"}`, `{"brand": "Munch"}`))
      == refusal(2, `a condition of the deal "Party wall" matches none of the products`)
  })
}

// Fizz Cola has the first of these categories, Water the second, and the share the third.
fn kiosk_with_drinks(cola: Str, water: Str, share: Str) -> Text {
  kiosk
    .replace(`"drinks", "brand"`, "\"{cola}\", \"brand\"")
    .replace(`"drinks", "width_mm"`, "\"{water}\", \"width_mm\"")
    .replace(`"drinks", "percent"`, "\"{share}\", \"percent\"")
}

test "exits with 2 if an invisible character splits a category, and shows it" with scenarios {
  with_tool(() => {
    (water, shown) = each(
      ("drinks\u{200b}", "drinks<U+200B>"),
      ("\u{feff}drinks", "<U+FEFF>drinks"),
      ("dri\u{ad}nks", "dri<U+00AD>nks"),
      ("drinks\u{200e}", "drinks<U+200E>"),
      ("drinks\u{2060}", "drinks<U+2060>"),
    )
    expect run_command("", input: kiosk_with_drinks("drinks", water, "drinks"))
      == refusal(2, "\"drinks\" is also spelled \"{shown}\"")
  })
}

test "exits with 2 if odd spaces split a category, or an unseen character a brand" with scenarios {
  with_tool(() => {
    soft = "soft drinks"
    expect run_command("", input: kiosk_with_drinks(soft, "soft\u{a0}drinks", soft))
      == refusal(2, `"soft drinks" is also spelled "soft<U+00A0>drinks"`)
    expect run_command("", input: kiosk_with_drinks(soft, "soft  drinks", soft))
      == refusal(2, `"soft drinks" is also spelled "soft  drinks"`)
    expect run_command("", input: kiosk.replace(`"Water",`, `"Water", "brand": "Fizz\u200b",`))
      == refusal(2, `"Fizz" is also spelled "Fizz<U+200B>"`)
  })
}

test "an invisible character is shown if it keeps a deal or a rule from its goods" with scenarios {
  with_tool(() => {
    pasted = "drinks\u{200b}"
    expect run_command("", input: kiosk_with_drinks(pasted, pasted, "drinks"))
      == refusal(2, `"drinks<U+200B>" is also spelled "drinks"`)
    expect run_command("", input: kiosk.replace(`{"brand": "Crunch"}`, `{"brand": "Crunch\u200b"}`))
      == refusal(2, `"Crunch" is also spelled "Crunch<U+200B>"`)
    expect run_floor_shop(`{"category": "grocery"}`, `{"category": "grocery\u200b"}`)
      == refusal(2, `"grocery" is also spelled "grocery<U+200B>"`)
  })
}

test "a slip that shows isn't guessed at, and one spelling may have any characters" with scenarios {
  with_tool(() => {
    expect run_command("", input: kiosk_with_drinks("drinks", "drink", "drinks")).stdout
      .contains("ACCEPT Summer cola")

    pasted = "drinks\u{200b}"
    expect run_command("", input: kiosk_with_drinks(pasted, pasted, pasted))
      == CommandResult { stdout: kiosk_plan.replace("drinks", pasted) }
  })
}

const floor_shop = """
  \{"shelves": [
     \{"name": "Eye", "width_mm": 400, "height_mm": 200, "depth_mm": 100, "eye_level": true},
     \{"name": "Floor", "width_mm": 400, "height_mm": 200, "depth_mm": 100}],
   "products": [
     \{"name": "Rice", "category": "grocery", "width_mm": 100, "height_mm": 200, "depth_mm": 100,
      "margin": 0.10, "sold_per_day": 0.2, "restock_days": 10, "staple": true},
     \{"name": "Water", "category": "drinks", "width_mm": 100, "height_mm": 200, "depth_mm": 100,
      "margin": 0.50, "sold_per_day": 0.4, "restock_days": 10},
     \{"name": "Sweets", "category": "sweets", "width_mm": 100, "height_mm": 200, "depth_mm": 100,
      "margin": 1.00, "sold_per_day": 0.6, "restock_days": 10}],
   "deals": [\{"name": "Two", "distributor": "Acme", "payment": 4,
     "conditions": [\{"type": "block", "facings": 2, "goods": \{"product": "Water"}}]}],
   "placing": [
     \{"type": "only_on", "goods": \{"product": "Water"}, "shelves": ["Floor"]},
     \{"type": "only_on", "goods": \{"category": "grocery"}, "shelves": ["Floor"]}]}
  """

fn run_floor_shop(replacing: Str, by: Str) -> CommandResult {
  run_command("", input: floor_shop.replace(replacing, by))
}

fn run_with_rule(rule: Str) -> CommandResult {
  run_floor_shop(`"placing": [`, `"placing": [` + rule + ",")
}

test "placing rules are read from the shop, and change nothing if they forbid nothing"
    with scenarios {
  with_tool(() => {
    expect run_command("", input: floor_shop).stdout.contains("this plan earns 19.60:")
    idle = each(`"placing": []`, `"max_shelves": 2`)
    expect run_command("", input: kiosk.replace(`"deals"`, idle + `, "deals"`))
      == CommandResult { stdout: kiosk_plan }
  })
}

test "exits with 2 for a mistake in a placing rule, and says where" with scenarios {
  with_tool(() => {
    expect run_floor_shop(`["Floor"]}]`, `["Floor", "Cellar"]}]`)
      == refusal(2, `"placing[1].shelves[1]": no shelf is named "Cellar"`)
    expect run_floor_shop(`{"category": "grocery"}`, `{"category": "toys"}`)
      == refusal(2, `"placing[1].goods": matches none of the products`)
    expect run_with_rule(`{"type": "together", "goods": {"brand": "Fizz"}, "max_shelves": 1}`)
      == refusal(2, `"placing[0].goods": matches none of the products`)
    expect run_floor_shop(`["Floor"]`, "[]")
      == refusal(2, `line 14: "placing[0].shelves": needs 1 to 100,000 shelves`)
    expect run_floor_shop(
      `{"category": "grocery"}`,
      each("\{}", `{"product": "Rice", "category": "grocery"}`),
    )
      == refusal(
        2,
        `line 15: "placing[1].goods": needs a product, a brand, a category, or a brand and a category`,
      )
    expect run_floor_shop("only_on", "never_on")
      == refusal(2, `line 14: "placing[0].type": must be only_on, apart or together`)
    expect run_floor_shop(`"staple"`, `"storage": "frozen", "staple"`)
      == refusal(2, `line 6: "products[0].storage": must be ambient, chilled or either`)
    expect run_floor_shop(`{"product": "Water"}}`, `{"category": "drinks"}}`) == refusal(
      2,
      `line 12: "deals[0].conditions[0].goods": needs a product, a brand, or a brand and a category`,
    )
  })
}

test "goods can't be kept apart from nothing, or from themselves" with scenarios {
  with_tool(() => {
    rule = `{"type": "apart", "goods": {"category": "drinks"}, "from": [?]}`
    expect run_with_rule(rule.replace("?", ""))
      == refusal(2, `line 13: "placing[0].from": needs 1 to 100,000 goods`)
    expect run_with_rule(rule.replace("?", `{"product": "Rice"}, {"category": "toys"}`))
      == refusal(2, `"placing[0].from[1]": matches none of the products`)
    expect run_with_rule(rule.replace("?", `{"product": "Rice"}`).replace("drinks", "toys"))
      == refusal(2, `"placing[0].goods": matches none of the products`)
    expect run_with_rule(rule.replace("?", `{"product": "Water"}`))
      == refusal(2, `"placing[0].from[0]": "Water" is on both sides of the rule`)
  })
}

test "a limit on shelves has to be 1 to 10,000, wherever it's given" with scenarios {
  with_tool(() => {
    limit = `"max_shelves": ` + each("0", "10001")
    expect run_floor_shop(`"placing"`, limit + `, "placing"`)
      == refusal(2, `line 13: "max_shelves": must be 1 to 10000`)
    expect run_floor_shop(`"staple"`, limit + `, "staple"`)
      == refusal(2, `line 6: "products[0].max_shelves": must be 1 to 10000`)
    expect run_with_rule(
      `{"type": "together", "goods": {"product": "Rice"}, ?}`.replace("?", limit)
    ) == refusal(2, `line 13: "placing[0].max_shelves": must be 1 to 10000`)
  })
}

fn kiosk_with_signed(payment: Str, value: Str) -> Text {
  kiosk.replace(`"payment": ` + payment, `"signed": ` + value + `, "payment": ` + payment)
}

test "a signed deal is honored, and an offer is priced without its space" with scenarios {
  with_tool(() => {
    output = run_command("", input: kiosk_with_signed("12", "true")).stdout
    expect output.starts_with("Every 30 days this plan earns 106.57:")
    expect output.lines().filter(line => line.contains(" (") or line.starts_with("  Pays "))[..6]
      == [
        "ACCEPT Summer cola (Fizz Ltd)",
        "  Pays 15.00 and costs 10.00, so you gain 5.00.",
        "SIGNED Crisp corner (Snack Co)",
        "  Pays 12.00 but costs 22.35, so you lose 10.35.",
        "DECLINE Party wall (Snack Co)",
        "  Pays 200.00, but no way was found to meet it and keep the staples' minimum.",
      ]
  })
}

test "a deal isn't signed unless it says so, with true or false" with scenarios {
  with_tool(() => {
    expect run_command("", input: kiosk_with_signed("", "false"))
      == CommandResult { stdout: kiosk_plan }
    expect run_command("", input: kiosk_with_signed("12", each(`"yes"`, `"true"`, "1")))
      == refusal(2, `line 24: "deals[1].signed": must be true or false`)
    expect run_command("", input: kiosk_with_signed("12", "null"))
      == refusal(2, `line 24: "deals[1].signed": is null`)
  })
}

test "exits with 1 if a signed deal would leave a staple short" with scenarios {
  with_tool(() => {
    expect run_command("", input: kiosk_with_signed("200", "true")) == refusal(
      1,
      `found no way to meet the signed deal "Party wall" and keep the staples' minimum`,
    )
  })
}

// The shelf holds three packs, and each pack of Tea earns 30.00.
fn tea_and_cola(take deals: List<Deal>) -> Shop {
  Shop {
    shelves: [shelf("Low", 300)],
    products: [
      Product { ..product("Tea", 1, 9), category: "grocery", height_mm: 200 },
      Product { ..product("Cola", 0, 9), category: "drinks", height_mm: 200 },
    ],
    deals,
  }
}

fn pair() -> Deal { offer("Pair", 100, [block_of("Cola", 2)]) }

fn run_shop(store: Shop) -> CommandResult { run_command("", input: json.encode(store)) }

test "a deal's cost is lowered by a smaller deal that the same packs meet" with scenarios {
  with_tool(() => {
    expect run_shop(tea_and_cola([pair(), offer("One", 5, [block_of("Cola", 1)])])).stdout
      .starts_with("""
        Every 30 days this plan earns 135.00: 30.00 from sales and 105.00 from deals.

        ACCEPT Pair (Acme)
          Asks for 2 facings of Cola side by side.
          Pays 100.00 and costs 55.00, so you gain 45.00.
            60.00  Tea is cut from 3 packs to 1
            -5.00  the deal One is met as well

        ACCEPT One (Acme)
          Asks for 1 facing of Cola side by side.
          Pays 5.00 and costs 0.00, so you gain 5.00.

        SHELF
        """)
  })
}

test "exits with 1 if the shelves, a rule or another signed deal is in a signed deal's way"
    with scenarios {
  with_tool(() => {
    no_way = "found no way to meet the signed deal"

    var narrow = tea_and_cola([signed(pair())])
    narrow.shelves[0].width_mm = 199
    expect run_shop(narrow) == refusal(1, no_way + ` "Pair" on these shelves, even without staples`)

    var chilled = tea_and_cola([signed(pair())])
    chilled.products[1].storage = :chilled
    expect run_shop(chilled) == refusal(1, no_way + ` "Pair" and keep your placing rules`)

    clashing = tea_and_cola([signed(pair()), signed(offer("Wall", 1, [block_of("Tea", 2)]))])
    expect run_shop(clashing) == refusal(1, no_way + ` "Wall" and keep your other signed deals`)
  })
}

test "exits with 1 if several staples are short, and names each" with scenarios {
  with_tool(() => {
    var store = tea_and_cola([])
    store.shelves.push(Shelf { ..shelf("Fridge", 100), chilled: true })
    store.products = [
      Product { ..store.products[0], staple: true, minimum_packs: 4 },
      Product { ..store.products[1], staple: true, minimum_packs: 3, storage: :chilled },
    ]
    expect run_shop(store) == refusal(
      1,
      "found no room for every staple's minimum. "
        + `The closest layout lacks 1 pack of "Tea", 2 packs of "Cola"`,
    )
  })
}

test "a product that only an apart rule keeps off the shelves is noted as left out" with scenarios {
  with_tool(() => {
    var store = tea_and_cola([])
    store.shelves[0].width_mm = 350
    store.products[1] = Product { ..store.products[1], width_mm: 50, margin: 0.10 }
    expect run_shop(store).stdout.starts_with("Every 30 days this plan earns 93.00:")

    store.placing = [
      :apart(Apart {
        goods: RuleGoods { category: "drinks" },
        from: [RuleGoods { category: "grocery" }],
      }),
    ]
    output = run_shop(store).stdout
    expect output.starts_with("Every 30 days this plan earns 90.00:")
    expect output.contains("\nSHELF Low: 300 of 350 mm used\n")
    expect output.ends_with("\n  Cola         0   0.00  left out\n")
  })
}

test "exits with 2 for one decimal too many, which is never rounded" with scenarios {
  with_tool(() => {
    (field, allowed, too_fine, path, digits) = each(
      ("sold_per_day", "9.000", "0.1429", "products[0]", 3),
      ("margin", "1.0000", "0.12345", "products[0]", 4),
      ("payment", "100.00", "5.001", "deals[0]", 2),
    )
    input =
      json.encode(tea_and_cola([pair()])).replace("\"{field}\":{allowed}", "\"{field}\":{too_fine}")
    expect run_command("", input: input)
      == refusal(2, "line 1: \"{path}.{field}\": must have at most {digits} digits after the point")
  })
}

test "a name can't control the terminal" with scenarios {
  with_tool(() => {
    output =
      run_command("", input: kiosk.replace("Top", `\u001b[2J`).replace("Tea", `T\nea`)).stdout
    expect output.lines().size == kiosk_plan.lines().size and not output.has(27)
  })
}

// Changes one byte of a valid shop, or cuts it off there.
test "a damaged shop is read or refused, without a panic" (position: u16, new_byte: u8?) {
  var input = copy kiosk.bytes
  index = Int(position) % input.size
  if new_byte is some(byte) { input[index] = byte } else { input.truncate(index) }
  _ = tasks.isolated(limits: tasks.Limits { cpu: :total(1s), memory: 1 << 28 }, () => {
    _ = Shop.from_json(input) catch e { return with_line_number(e, input) }
    ""
  })
}

test "a reader that goes away ends the tool with 141" with scenarios {
  with_tool(() => {
    process = start_command("kiosk.json")
    process.close_output()
    expect process.wait_for_exit(1m) == 141
  })
}
