// shelf-claims [SHOP]
//
// Reads a shop from the named JSON file, or from standard input, and prints its plan.
import cli
import io
import json
import scan
import system
import ./planner
import ./report
import ./shop { Mistake, Shop }

// Shares a shop's shelves among staples and paid display deals, and prints the plan.
data Options {
  shop: cli.File?,  // the shop as JSON, read from standard input if it's left out
}

Options is cli.Cli { shop as "SHOP" }

type Failure = no_plan(Text) | bad_input(Text) | write_failed(Text)

claim never uses Stdout except [run, cli.read, cli.report]

fn read_shop(file: cli.File?) -> Shop {
  source = io.reader_or_stdin(file?.path()).read_all() catch e { fail Failure.bad_input("{e}") }
  Shop.from_json(source) catch e { fail Failure.bad_input(with_line_number(e, source)) }
}

// Some errors give their line already.
fn with_line_number(error: json.Error, source: [u8]) -> Text {
  if "{error.reason}".starts_with("line ") { return "{error}" }
  offset = error.offset else return "{error}"
  "line {scan.position(source.utf8_lossy(), offset).line}: {error}"
}

fn run(options: Options) {
  // Nothing is printed without a plan, and then just the report of the shop that was read.
  claim before io.with_stdout(_) { planner.plan returned _ }
  claim if succeeds {
    any read_shop(_) returned entered {
      any planner.plan(planned) returned found {
        planned == entered and io.printed() == report.text(entered, found).bytes
      }
    }
  }

  shop = read_shop(options.shop)
  outcome = planner.plan(shop) catch e {
    fail if e is Mistake(_) { Failure.bad_input("{e}") } else { Failure.no_plan("{e}") }
  }

  io.with_stdout(printer => printer(report.text(shop, outcome))) catch e {
    fail Failure.write_failed("the output is incomplete: {e.text()}")
  }
}

// Prints the message on standard error, with any control characters escaped, and returns the code.
fn report_error(exit_code: u8, message: Str) -> u8 {
  io.report(exit_code, "shelf-claims: {system.unquoted_line(message)}")
}

fn main() -> u8 {
  options = cli.read<Options>("shelf-claims") catch e { return cli.report(e) }
  run(options) catch failure {
    return match failure {
      :no_plan(message) => report_error(1, message)
      :bad_input(message) => report_error(2, message)
      :write_failed(message) => report_error(3, message)
    }
  }

  0
}
