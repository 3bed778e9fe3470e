// These tests run the real main on a simulated machine.
import tasks
import server/scenarios { CommandResult, run_command, start_command }

const kiosk: Str = embed "../examples/kiosk.json"
const kiosk_plan: Str = embed "../examples/kiosk.txt"

fn with_tool(scene: fn()) {
  scenarios.run(main, autostart: false, files: [("kiosk.json", kiosk)], scene)
}

fn refusal(exit_code: u8, message: Str) -> CommandResult {
  CommandResult { exit_code, stderr: "shelf-claims: {message}\n" }
}

test "prints the plan of a shop in a file or on standard input" with scenarios {
  with_tool(() => {
    expect run_command("kiosk.json") == CommandResult { stdout: kiosk_plan }
    expect run_command("", input: kiosk) == CommandResult { stdout: kiosk_plan }
  })
}

test "exits with 1 if the staples can't be protected" with scenarios {
  with_tool(() => {
    expect run_command("", input: kiosk.replace("280", "351"))
      == refusal(1, `the staple "Rice" doesn't fit on any shelf`)
    expect run_command("", input: kiosk.replace(`"staple"`, `"minimum_packs": 21, "staple"`))
      == refusal(
        1,
        `found no room for every staple's minimum. The closest layout lacks 1 pack of "Rice"`,
      )
  })
}

test "exits with 1 if the placing rules allow a staple nowhere" with scenarios {
  with_tool(() => {
    expect run_command("", input: kiosk.replace(`"staple"`, `"storage": "chilled", "staple"`))
      == refusal(1, `your placing rules allow the staple "Rice" on no shelf that it fits`)
  })
}

test "exits with 2 if the shop can't be read, and says where" with scenarios {
  with_tool(() => {
    expect run_command("x") == refusal(2, `"x": no such file or folder`)
    expect run_command("", input: kiosk.replace("280", "0"))
      == refusal(2, `line 8: "products[0].height_mm": must be 1 to 10000`)
    expect run_command("", input: kiosk.replace("staple", "stapel"))
      == refusal(2, `"products[0]": line 9: stapel isn't allowed here. Did you mean staple?`)
    expect run_command("", input: kiosk.replace("Water", "Tea"))
      == refusal(2, `the name "Tea" is used twice`)
    expect run_command("", input: kiosk.replace("snacks", "Drinks"))
      == refusal(2, `"drinks" is also spelled "Drinks"`)
    expect run_command("", input: kiosk.replace(`{"brand": "Crunch"}`, `{"brand": "Munch"}`))
      == refusal(2, `a condition of the deal "Party wall" matches none of the products`)
  })
}

test "a name can't control the terminal" with scenarios {
  with_tool(() => {
    output =
      run_command("", input: kiosk.replace("Top", `\u001b[2J`).replace("Tea", `T\nea`)).stdout
    expect output.lines().size == kiosk_plan.lines().size and not output.has(27)
  })
}

// Changes one byte of a valid shop, or cuts it off there.
test "a damaged shop is read or refused, without a panic" (position: u16, new_byte: u8?) {
  var input = copy kiosk.bytes
  index = Int(position) % input.size
  if new_byte is some(byte) { input[index] = byte } else { input.truncate(index) }
  _ = tasks.isolated(limits: tasks.Limits { cpu: :total(1s), memory: 1 << 28 }, () => {
    _ = Shop.from_json(input) catch e { return with_line_number(e, input) }
    ""
  })
}

test "a reader that goes away ends the tool with 141" with scenarios {
  with_tool(() => {
    process = start_command("kiosk.json")
    process.close_output()
    expect process.wait_for_exit(1m) == 141
  })
}
