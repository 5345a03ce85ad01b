// These tests run the real main on a simulated machine.
import server/scenarios { CommandResult, run_command }
import ./offsets/statements { Statement }

const example: [u8] = embed "../examples/programmer.json"
const example_statement: [u8] = embed "../examples/programmer.txt"

fn example_text() -> Text { example.utf8_lossy() }

fn with_tool(scene: fn()) {
  scenarios.run(main, autostart: false, files: [("case.json", example_text())], scene)
}

fn expect_refused(original: Str, replacement: Str, message: Str) {
  expect run_command("", input: example_text().replace(original, replacement))
    == CommandResult { exit_code: 1, stderr: "offsets: {message}\n" }
}

// 25,470 - 6,300 in fees - 6 * 45 in increases is 1,350 for each of 14 months, and 12 are covered.
test "the programmer's case, as JSON" with scenarios {
  with_tool(() => {
    printed = run_command("--json case.json")
    expect printed == run_command("--json", input: example_text())

    statement = json.decode_strict<Statement>(printed.stdout)
    expect statement.exempt_increases == 270
    expect statement.months.map(row => row.portion.units) == List.filled(14, 1350_00)
    expect (statement.settlement.repay, statement.settlement.keep) == (16_200, 2970)
    expect statement.future.map(step => step.monthly) == [1950]
  })
}

test "the programmer's case, to read" with scenarios {
  with_tool(() => {
    expect run_command("case.json") == CommandResult { stdout: example_statement.utf8_lossy() }
  })
}

test "a mistake in a case is refused, and the message says where it is" with scenarios {
  with_tool(() => {
    expect_refused(
      "legal_fees",
      "legal_fee",
      `"award": line 32: legal_fee isn't allowed here. Did you mean legal_fees?`,
    )
    expect_refused("6300", "-1", `"award.legal_fees": can't be negative`)
    expect_refused(
      "6300",
      "6300.001",
      `"award.legal_fees": must have at most 2 digits after the point`,
    )
    expect_refused("6300", "1e30", `"award.legal_fees": is out of range`)
    expect_refused(
      "6300",
      "26300",
      "the legal fees and exempt increases come to more than the lump sum",
    )
    expect_refused("420,", "9420,", `"policy": minimum is above monthly_benefit`)
    expect_refused("2025-11-01", "2027-11-01", `"award.covers": last_day is before first_day`)
    expect_refused(": 50", ": 150", `"policy.subtracts.*, line 6": must be from 0 to 100`)
    expect_refused(
      `"kind": "public_disability"`,
      `"kind": "public_disabilty"`,
      `"award.kind": must be a kind of income, such as earnings or public_disability`,
    )
  })
}

test "a missing file or a wrong option exits with 2" with scenarios {
  with_tool(() => {
    expect run_command("x")
      == CommandResult { exit_code: 2, stderr: "offsets: \"x\": no such file or folder\n" }
    expect run_command("--wrong").exit_code == 2
  })
}
