import json
import ./programmer
import ./statements { recalculate }

test "only a strict reading refuses a misspelled field" {
  text = programmer.text().replace("legal_fees", "legal_fee")
  expect json.decode_strict<Case>(text) fails _

  case = json.decode<Case>(text)
  expect (case.award.legal_fees, recalculate(case).settlement.repay) == (0, 21_600)
}
