// The command's own jobs, with the real main on a simulated machine. Each rule's tests are beside
// it in rules/, and the report's are in report.tests.

import offsets { Statement, Withholding }
import random
import server/scenarios { CommandResult, run_command }
import ../../rules/fixtures
import ../../rules/programmer
import ../../rules/samples

const example_statement: [u8] = embed "../../examples/programmer.txt"

fn with_tool(scene: fn()) {
  scenarios.run(main, autostart: false, files: [("case.json", programmer.text())], scene)
}

// Runs the command on the example, with some of its text replaced.
fn run_changed(original: Str, replacement: Str, options: Str = "") -> CommandResult {
  expect programmer.text().contains(original)
  run_command(options, input: programmer.text().replace(original, replacement))
}

// Adds a field to the example, next to the one that's named by `beside`.
fn run_adding(field: Str, beside: Str = "payments", options: Str = "") -> CommandResult {
  run_changed("\"{beside}\"", "{field}, \"{beside}\"", options)
}

fn refusal(message: Str) -> CommandResult {
  CommandResult { exit_code: 1, stderr: "offsets: {message}\n" }
}

// --- Options, input and output ---

// 25,470 - 6,300 in fees - 6 * 45 in increases is 1,350 for each of 14 months, and 12 are covered.
test "the programmer's case, as JSON" with scenarios {
  with_tool(() => {
    printed = run_command("--json case.json")
    expect printed == run_command("--json", input: programmer.text())

    statement = json.decode_strict<Statement>(printed.stdout)
    expect (statement.monthly_total, statement.exempt_increases) == (25_470, 270)
    expect statement.months.map(row => row.portion.units) == List.filled(14, 1350_00)
    expect (statement.settlement.repay, statement.settlement.keep) == (16_200, 2970)
    expect statement.later_portions.is_empty()
    expect statement.future.map(step => step.monthly) == [1950]
  })
}

test "the programmer's case, to read" with scenarios {
  with_tool(() => {
    expect run_command("case.json") == CommandResult { stdout: example_statement.utf8_lossy() }
  })
}

// So the rules and the report can be tested without the command.
test "any case gets just the library's statement or refusal" (seed: u32) with scenarios {
  var rng = random.new(seed)
  var case = samples.some_case_with_a_recovery(edit rng)
  if rng.below(2) == 0 { samples.redraw_kinds(edit rng, edit case) }
  with_tool(() => {
    printed = run_command("", input: json.encode(case))
    as_json = run_command("--json", input: json.encode(case))
    statement = offsets.recalculate(case) catch reason {
      expect printed == refusal("{reason}") and as_json == printed
      return
    }

    expect printed == CommandResult { stdout: report.text(statement, case) }
    expect (as_json.exit_code, as_json.stderr) == (0, "")
    expect json.decode_strict<Statement>(as_json.stdout) == statement
  })
}

test "a missing file or a wrong option exits with 2" with scenarios {
  with_tool(() => {
    expect run_command("x")
      == CommandResult { exit_code: 2, stderr: "offsets: \"x\": no such file or folder\n" }
    expect run_command("--wrong").exit_code == 2
  })
}

// --- The JSON's fields ---

// Other programs read these names, and a round trip wouldn't notice if one changed.
test "a case with no optional fields, and every field of its JSON" with scenarios {
  input = """
    \{"policy": \{"covers": \{"first_day": "2026-01-01", "last_day": "2026-12-31"},
      "monthly_benefit": 3000, "minimum": 300,
      "subtracts": \{"public_disability": 80}, "exempt_increases": []},
    "payments": [\{"month": "2026-02", "amount": 3100}],
    "award": \{"kind": "public_disability", "lump_sum": 250, "monthly": 1000, "continues": true,
      "covers": \{"first_day": "2026-02-01", "last_day": "2026-02-07"}}}
    """

  expected = """
    \{"lump_sum": 250.00, "monthly_total": 250.00, "legal_fees": 0.00, "exempt_increases": 0.00,
    "spread": 250.00,
    "months": [\{"month": "2026-02", "portion": 250.00,
      "benefit": \{"full": 3000.00, "income_offset": 0.00, "monthly_award_offset": 600.00,
        "lump_sum_offset": 200.00, "due_without_lump_sum": 2400.00, "due": 2200.00},
      "paid": 3100.00}],
    "later_portions": [],
    "settlement": \{"paid": 3100.00, "due": 2200.00, "repay": 900.00, "repay_from_lump_sum": 200.00,
      "owed_to_claimant": 0.00, "keep": 50.00},
    "future": [\{"from": "2026-03", "award_offset": 800.00, "lump_sum_offset": 0.00,
      "income_offset": 0.00, "monthly": 2200.00}]}
    """

  with_tool(() => {
    printed = run_command("--json", input: input)
    expect (printed.exit_code, printed.stderr) == (0, "")
    expect printed.stdout.words().list().join("") == expected.words().list().join("")
  })
}

test "every field of a recovery's JSON" with scenarios {
  expected = """
    "recovery": \{"repaid": 16000.00, "balance": 200.00, "months": [\{"month": "2051-05",
      "benefit": 1950.00, "withheld": 150.00, "sent": 1800.00, "balance": 50.00}], "left": 50.00}}
    """

  with_tool(() => {
    repayments = `"repayments": [{"day": "2027-01-15", "amount": 16000}]`
    withholding = `"withholding": {"from": "2051-05", "monthly": 150}`
    printed = run_adding("{repayments}, {withholding}", options: "--json").stdout
    expect printed.words().list().join("").ends_with(expected.words().list().join(""))
  })
}

test "an empty list of repayments changes nothing" with scenarios {
  with_tool(() => {
    options = each("", "--json")
    expect run_adding(`"repayments": []`, options: options)
      == run_command(options, input: programmer.text())
  })
}

test "with no cents to drop, whole dollars add just a line to the report" with scenarios {
  before = example_statement.utf8_lossy()
  line = "Benefits are rounded down to a whole dollar."
  with_tool(() => {
    expect run_adding(`"whole_dollars": true`, beside: "minimum")
      == CommandResult { stdout: before.replace("\n\nThe insurer", "\n{line}\n\nThe insurer") }
    expect run_adding(`"whole_dollars": false`, beside: "minimum")
      == CommandResult { stdout: before }

    field = each(`"whole_dollars": true`, `"whole_dollars": false`)
    expect run_adding(field, beside: "minimum", options: "--json")
      == run_command("--json case.json")
  })
}

// --- Refusals and their wording ---

// A default or a second value would silently change what the claimant owes.
test "a field that's missing or repeated is refused" with scenarios {
  with_tool(() => {
    expect run_changed(`"minimum": 420,`, "") == refusal(`"policy.minimum": is needed`)
    expect run_changed(`"monthly": 1800,`, "") == refusal(`"award.monthly": is needed`)
    expect run_changed(",\n    \"continues\": true", "") == refusal(`"award.continues": is needed`)
    expect run_changed(",\n    \"exempt_increases\": [\"cost_of_living\"]", "")
      == refusal(`"policy.exempt_increases": is needed`)
    expect run_changed(": 50", `: 50, "earnings": 100`)
      == refusal(`"policy.subtracts.*, line 6": appears twice`)
  })
}

test "a mistake in a case is refused, and the message says where it is" with scenarios {
  with_tool(() => {
    expect run_changed("legal_fees", "legal_fee")
      == refusal(`"award": line 32: legal_fee isn't allowed here. Did you mean legal_fees?`)
    expect run_changed("6300", "-1") == refusal(`"award.legal_fees": can't be negative`)
    expect run_changed("6300", "6300.001")
      == refusal(`"award.legal_fees": must have at most 2 digits after the point`)
    expect run_changed("6300", "1e30") == refusal(`"award.legal_fees": is out of range`)
    expect run_changed("6300", "26300")
      == refusal("the legal fees and exempt increases come to more than the lump sum")
    expect run_changed("1800", "0")
      == refusal("the award's monthly amount comes to nothing, so it can't guide the spread")
    expect run_changed("3750", "90000000000000000")
      == refusal("the amounts add up to more than can be counted in 64-bit cents")
    expect run_changed("420,", "9420,") == refusal(`"policy": minimum is above monthly_benefit`)
    expect run_changed("2025-11-01", "2027-11-01")
      == refusal(`"award.covers": last_day is before first_day`)
    expect run_changed(": 50", ": 150")
      == refusal(`"policy.subtracts.*, line 6": must be from 0 to 100`)
    expect run_changed(`"kind": "public_disability"`, `"kind": "public_disabilty"`)
      == refusal(`"award.kind": must be a kind of income, such as earnings or public_disability`)
  })
}

test "a mistake in a repayment is refused" with scenarios {
  with_tool(() => {
    expect run_adding(`"repayments": [{"day": "2027-01-15", "amount": -1}]`)
      == refusal(`"repayments[0].amount": can't be negative`)
    expect run_adding(`"repayments": [{"day": "2027-02-30", "amount": 1}]`)
      == refusal(`"repayments[0].day": must be a date, such as 2026-01-02`)
    expect run_adding(`"repayments": [{"amount": 1}]`) == refusal(`"repayments[0].day": is needed`)
  })
}

test "a mistake in withholding is refused" with scenarios {
  with_tool(() => {
    not_one = refusal(`"withholding": needs exactly one of monthly, percent and by`)
    expect run_adding(`"withholding": {"from": "2027-03"}`) == not_one
    expect run_adding(`"withholding": {"monthly": 0, "percent": 0}`) == not_one
    expect run_adding(`"withholding": {"monthly": 2000, "by": "2028-07"}`) == not_one
    expect run_adding(`"withholding": {"by": "2028-13"}`)
      == refusal(`"withholding.by": must be a year and month, such as 2026-01`)
    expect run_adding(`"withholding": {"percent": 101}`)
      == refusal(`"withholding.percent": must be from 0 to 100`)
    expect run_adding(`"withholding": {"monthly": -1}`)
      == refusal(`"withholding.monthly": can't be negative`)
    expect run_adding(`"withholding": {"monthly": 1, "form": "2027-03"}`)
      == refusal(`"withholding": line 9: form isn't allowed here. Did you mean from?`)
  })
}

test "whole_dollars is true or false, like award.continues" with scenarios {
  with_tool(() => {
    value = each(`"yes"`, `"true"`, "1", "0", "null", "[]")
    reason = if value == "null" { "is null" } else { "must be true or false" }
    expect run_adding("\"whole_dollars\": {value}", beside: "minimum")
      == refusal("\"policy.whole_dollars\": {reason}")
    expect run_changed("true", value) == refusal("\"award.continues\": {reason}")
  })
}

test "a mistyped month is refused, and the message names the month that's left out" with scenarios {
  with_tool(() => {
    expect run_changed("2026-03", "2062-03")
      == refusal("no payment is listed for 2026-03. List it, as 0 if nothing was paid")
  })
}

test "a case with no payments is refused" with scenarios {
  var case = programmer.case()
  case.payments = []
  with_tool(() => {
    expect run_command("", input: json.encode(case))
      == refusal("no payments are listed. List each month, as 0 if nothing was paid")
  })
}

test "a balance that can't be cleared in time is refused, with the most that could" with scenarios {
  withholding = Withholding { by: fixtures.month("2027-12") }
  case = Case { ..programmer.with_sick_pay(), withholding }
  with_tool(() => {
    expect run_command("", input: json.encode(case)) == refusal(
      "withholding can't clear the balance by 2027-12. The most it could recover by then is 16130.00"
    )
  })
}
