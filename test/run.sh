#!/bin/sh
# Runs the built program, $PROGRAM, on the longest case that dates allow.
set -eu

# A package's scripts start in the project's own folder.
work=$(mktemp -d)
trap 'rm -rf "$work"' EXIT
cd "$work"

# A payment for each of the 120,000 months, and earnings for each month of one 40-year career.
awk 'BEGIN {
  always = "{\"first_day\": \"0000-01-01\", \"last_day\": \"9999-12-31\"}"
  printf "{\"policy\": {\"covers\": %s, \"monthly_benefit\": 3000, \"minimum\": 300,", always
  printf "\"subtracts\": {\"public_disability\": 100, \"earnings\": 50}, \"exempt_increases\": []},"
  printf "\"award\": {\"kind\": \"public_disability\", \"covers\": %s, \"lump_sum\": 120000000,", always
  printf "\"legal_fees\": 12000000, \"monthly\": 1000, \"continues\": true}, \"payments\": ["
  for (i = 0; i < 120000; i++)
    printf "%s{\"month\": \"%04d-%02d\", \"amount\": 3000}", i ? "," : "", int(i / 12), i % 12 + 1
  printf "], \"other_income\": ["
  for (i = 0; i < 480; i++) {
    month = sprintf("%04d-%02d", 2000 + int(i / 12), i % 12 + 1)
    printf "%s{\"kind\": \"earnings\", \"amount\": 200,", i ? "," : ""
    printf "\"covers\": {\"first_day\": \"%s-01\", \"last_day\": \"%s-28\"}}", month, month
  }
  print "]}"
}' > case.json

expect_line() {
  grep -Eq -- "$1" out || { echo "expected a line like '$1', but got: $(tail -12 out)"; exit 1; }
}

"$PROGRAM" case.json > out
test "$(grep -Ec '^[0-9]{4}-[0-9]{2} +900\.00 ' out)" = 120000
expect_line '^You repay +108,048,000\.00$'
expect_line '^  out of the lump sum +108,000,000\.00$'
expect_line '^You keep of the lump sum +0\.00$'

"$PROGRAM" --json < case.json > out
expect_line '"repay": 108048000\.00,'

# The same case with only its first month paid, so that all the rest are in the future.
sed -E 's/,\{"month": "[0-9-]+", "amount": 3000\}//g
  s/\]\}$/], "expected_income": [{"kind": "earnings", "monthly": 620}]}/' case.json > unpaid.json
"$PROGRAM" unpaid.json > out
test "$(grep -Ec '^  [0-9]{4}-[0-9]{2} +900\.00$' out)" = 119999
expect_line '^You repay +900\.00$'
expect_line '^Monthly benefit from 0000-02 +1,790\.00$'
expect_line '^Monthly benefit from 2000-01 +1,970\.00$'
expect_line '^Monthly benefit from 2040-01 +1,790\.00$'
expect_line "^The policy's last day is 9999-12-31\.$"

# Its 900.00 is withheld over the longest future, at a cent a month or not at all.
withholding() {
  sed "s/\]}\$/], \"withholding\": $1}/" unpaid.json | "$PROGRAM" > out
}

withholding '{"by": "9999-12"}'
test "$(grep -Ec '^[0-9]{4}-[0-9]{2} +[0-9,.]+ +0\.01 ' out)" = 90000
expect_line '^7500-01 +1,790\.00 +0\.01 +1,789\.99 +0\.00$'

withholding '{"percent": 0}'
expect_line "^Withholding won't recover +900\.00$"

# In whole dollars, each portion of 900.25 costs 901.00, which is more than the lump sum can repay.
in_whole_dollars() {
  sed 's/"minimum"/"whole_dollars": true, &/; s/120000000/120030000/' "$1" | "$PROGRAM" > out
}

in_whole_dollars case.json
expect_line '^You repay +108,168,000\.00$'
expect_line '^  out of the lump sum +108,030,000\.00$'
expect_line '^You keep of the lump sum +0\.00$'

in_whole_dollars unpaid.json
expect_line '^Monthly benefit from 0000-02 +1,789\.00$'
expect_line '^You keep of the lump sum +108,029,099\.75$'
expect_line '^  for months not paid yet +108,029,099\.75$'
expect_line "^The award's monthly amounts come to 120,000,000\.00 "

# With every kind listed, and a pension of 100.00 a day, each future month is at the minimum. Its
# offset follows the month's length, so it's a new step unless the month before was as long.
kinds='public_pension dependents_benefit workers_compensation veterans_benefit unemployment
  sick_pay employer_pension private_insurance other'
always='{"first_day": "0000-01-01", "last_day": "9999-12-31"}'
sed "s/\"subtracts\": {/&$(printf '"%s": 100, ' $kinds)/
  s/\"other_income\": \[/&{\"kind\": \"other\", \"amount\": 365242500, \"covers\": $always},/" \
  unpaid.json | "$PROGRAM" > out
test "$(grep -Ec '^  [a-z ]+ +[0-9.]+%' out)" = 11
test "$(grep -Ec '^Monthly benefit from .* 300\.00  raised to the minimum$' out)" = 100002

# Output that can't be written mustn't look like success.
if [ -w /dev/full ]; then
  code=0
  "$PROGRAM" case.json > /dev/full 2> err || code=$?
  test "$code" = 3
fi
