# Reviews

## 2027-01-09, at 7d30bc7

**No bug found.**

### What I tried

- 20,000 random cases through the built command, against a model of my own in exact fractions. They
  mixed part months, whole dollars, minimums with cents, increases, repayments and each kind of
  withholding. All 14,099 statements and 5,901 refusals agreed, and so did the reports' figures and
  marks. For 982 plans, I paid as planned and got a later statement with the planned balance.
- About 90 odd inputs: repeated and misspelled fields, nulls, fractions of a cent, exponents,
  impossible dates, a byte order mark, a file cut short, two cases in one file, and the command's
  own output. Each was read rightly or refused. A folder and closed streams gave the right codes.
- The largest amounts, the year 9999, and the library from another project, with a case and a
  statement written to JSON and read back.
- Size. Forty years of daily earnings take 0.3 s. With a policy and an income that both run to
  9999-12-31, ten years of weekly earnings take 1.7 s, and forty years of daily ones take 32 s.
- The gaps that README.md and NOTES.md name, and the claims behind what README.md calls proved.

### For the owner to decide

None of these breaks a written rule, but each could hurt a user. Each is examples/programmer.json
with just the changes named. Unchanged, it has repay 16,200.00, keep 2,970.00 and a future benefit
of 1,950.00.

Likely slips in a case, which change the answer with no warning:

1. **Something listed twice counts twice.** With January's payment twice, repay is 20,400.00. With
   the lump sum also in `other_income`, it's 38,022.87. With the award's 1,800 also in
   `expected_income`, the future benefit is 420.00. Should the award's own kind, or an exact
   repeat, bring a warning?
2. **A mistyped last month isn't refused if it's earlier.** With 2016-12 or 2025-12 for 2026-12,
   that payment is all overpayment, and repay is 18,600.00. Should a payment for a month that the
   policy doesn't cover be pointed out?
3. **The lump sum isn't compared with the monthly amounts.** Given after legal fees, as 19,170, it
   makes repay 10,800.00. With an extra 0, repay is 44,010.00. If the lump sum begins on 2025-11-20,
   a stand-in `monthly` of 0.01 leaves November no portion, and adds 478.57 to repay.
4. **Expected income is dropped once its month is paid.** Withhold 500 a month, and list 1,450 for
   each of 2027-01 to 2027-03, but not those months' earnings. The balance is 13,350.00, where the
   plan showed 14,700.00. Listing the earnings, and the withheld 1,500 as a repayment too, gives
   13,200.00.
5. **Any listed income replaces the expected income of its kind.** A side job's 120 for all of 2027
   hides the expected 900 a month. January is promised 2,394.91, so the claimant is overpaid again.
6. **A repayment counts whatever its day.** With 20,000 dated 2072-01-15, the insurer owes 3,800.00.

Rules that work as written:

7. **A step's offsets can mislead for years.** With no legal fees, and a lump sum of 27,315 through
   2027-01-31, the future's only step runs to 2051. It shows 0.00 for the award and 1,800.00 for the
   lump sum, which is true of January alone. After that it's the other way round.
8. **A `by` that can't be met any more costs the whole statement.** Take a `by` of 2027-11, and list
   January 2027's earnings and its payment of 1,950, with nothing withheld. The case is refused,
   and the message doesn't give the balance. The last ticket keeps the refusal.
9. **Offsets and the minimum go by the month.** Earnings of 3,000 on one day take 1,500.00, though
   that day's benefit is 135.48. A policy that ends on 2027-01-01 pays 420.00 for that day.
10. **Whole dollars.** The two open questions in NOTES.md behave as it says. With `whole_dollars`,
    and a lump sum of 22,773 for just 2026, 9.00 of repay is "out of other money", though only the
    lump sum caused it. And with a benefit of 4,200.03 that ends on 2027-01-21, January is promised
    1,321.00, but is due 1,320.00 once its earnings are listed as 609.68.

## 2027-01-09, a second review, at 575cb88

**No bug found.** I looked where the review above didn't.

### What I tried

- 3,000 cases built from a known answer, through the release build. Each lump sum was the total of
  what its award pays, and each month got just its own amount back. Paid what was due, none had
  anything to repay.
- Each of those with one thing changed. The statement stayed the same with its lists shuffled, its
  payments, repayments and increases split in two, its dates 400 years on, or with added income that
  mustn't count. Higher fees or a higher minimum never lowered what's due, and more earnings never
  raised it. `stet build` and `stet release` gave the same reports.
- Files and pipes: links, a named pipe, a terminal, odd file names, UTF-16, the example cut at each
  byte, a limit on the output's size, and a reader or a writer that stalls for over two minutes.
- About 90 spellings of amounts, dates, kinds and withholding, such as "6,300", a time of day and a
  repeated name with an escape in it. Each was read rightly or refused.
- From another project, eight edits that make a `Case` invalid. Each panics, as README.md says.
- Withholding to the last cent, a missed payment after repaying in full, an insurer that's late to
  lower the benefit, and 4,800 increases with a `by` of 9999-12, which take 0.3 s.

### For the owner to decide

These go on from the ten above, and start from the same example. None comes with a warning.

11. **Pay stubs for Monday to Friday leave the weekends to expected income.** List 225 for each week
    from 2027-01-04 to 2027-01-29, which is the whole 900. The other 11 days are offset too, so
    January is promised 1,790.33. Once it's paid, 1,950.00 is due.
12. **Months listed ahead as 0 become arrears.** With all of 2027 listed as 0, as a spreadsheet's
    blank rows might be, repay is 0.00 and the insurer owes 12,600.00. A case has no date of its own
    to check them against. Should the report point out zeros at the end?
13. **A monthly income has no start or end.** With no expected earnings, add a listed pension of 500
    a month for 2027-01 to 2051-05 as one `other_income`, of 146,500. It's divided by days, so the
    future has 245 steps, such as 1,890.70 and 1,939.98, where 1,900.00 is meant. With an `amount`
    of 500, January is 2,398.27. Nor can the award fall later: a negative increase is refused.
14. **The report doesn't show the terms that it used,** so a reader can't see these slips. With 0.5
    for 50% of earnings, repay is 14,863.50 and the future benefit is 2,395.50. With the increase
    given as the new total, 1,845, repay is 6,942.84. With `public_pension` listed in place of the
    award's kind, repay is 0.00, and nothing says that the award's kind isn't listed.
15. **Only the command refuses an unknown field.** A library's caller who reads a case by
    `json.decode`, with `legal_fee` for `legal_fees`, gets repay 21,600.00. README.md says that an
    unknown field is refused, and doesn't mention `json.decode_strict`.
16. **Two paychecks in a whole month can miss the promise,** since each offset is rounded by itself.
    Expected earnings of 900, listed later as 450.01 and 449.99 for January's two halves, are
    promised 1,950.00 and due 1,950.01. With `whole_dollars`, 900.02 in equal halves is promised
    1,949.00 and due 1,950.00. NOTES.md makes this exception to rules 7 and 10 only for part months.
