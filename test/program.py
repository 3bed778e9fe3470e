# Runs the built program, $PROGRAM, on a shop, and reads its report back. No product's name may have a
# space in it.
import json
import os
import re
import subprocess
from collections import namedtuple
from decimal import Decimal

# `shelves` has each shelf's runs from left to right, and `earnings` is for each product.
Report = namedtuple("Report", "total sales payments deals shelves earnings")

# `cost` is None if no way was found to meet the deal.
Deal = namedtuple("Deal", "heading name cost")
Run = namedtuple("Run", "from_mm to_mm name facings high deep")


# The shop's report, or None if it gets no plan.
def plan_if_any(shop):
    run = subprocess.run([os.environ["PROGRAM"]], input=json.dumps(shop), text=True, capture_output=True)
    if run.returncode == 1:
        return None
    assert run.returncode == 0, f"exit code {run.returncode}: {run.stderr}"
    return read_report(run.stdout)


def plan(shop):
    report = plan_if_any(shop)
    assert report, "the shop got no plan"
    return report


# The processor time that the shop's plan takes, or None if it gets no plan.
def processor_seconds(shop):
    with subprocess.Popen([os.environ["PROGRAM"]], text=True, stdin=subprocess.PIPE,
                          stdout=subprocess.DEVNULL, stderr=subprocess.DEVNULL) as process:
        with process.stdin:
            json.dump(shop, process.stdin)
        _, status, usage = os.wait4(process.pid, 0)
        process.returncode = os.waitstatus_to_exitcode(status)
    assert process.returncode in (0, 1), f"exit code {process.returncode}"
    return usage.ru_utime + usage.ru_stime if process.returncode == 0 else None


def read_report(text):
    summary, *sections = text.split("\n\n")
    totals = re.search(r"earns (\S+): (\S+) from sales and (\S+) from deals", summary).groups()
    [products] = [each for each in sections if each.startswith("PRODUCTS\n")]
    return Report(
        *map(money, totals),
        deals=[read_deal(each) for each in sections if each.startswith(("ACCEPT ", "DECLINE ", "SIGNED "))],
        shelves=[[read_run(*cells) for cells in table_rows(each)]
                 for each in sections if each.startswith("SHELF ")],
        earnings=[money(cells[2]) for cells in table_rows(products)],
    )


def read_deal(section):
    heading, name = re.match(r"(\w+) (.*) \(", section).groups()
    cost = re.search(r"^  Pays .* costs (\S+),", section, re.M)
    return Deal(heading, name, money(cost[1]) if cost else None)


def read_run(from_mm, to_mm, name, facings, high, deep):
    return Run(int(from_mm), int(to_mm), name, int(facings), int(high), int(deep))


# The rows below a section's title and its column headings.
def table_rows(section):
    return [line.split() for line in section.splitlines()[2:]]


def money(text):
    return Decimal(text.replace(",", ""))
