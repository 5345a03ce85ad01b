# Reviews

## 2027-01-09, at 7d30bc7

**No bug found.**

### What I tried

- 20,000 random cases through the built command, against a model of my own in exact fractions. They
  mixed part months, whole dollars, minimums with cents, increases, repayments and each kind of
  withholding. All 14,099 statements and 5,901 refusals agreed, and so did the reports' figures and
  marks. For 982 plans, I paid as planned and got a later statement with the planned balance.
- About 90 odd inputs: repeated and misspelled fields, nulls, fractions of a cent, exponents,
  impossible dates, a byte order mark, a file cut short, two cases in one file, and the command's
  own output. Each was read rightly or refused. A folder and closed streams gave the right codes.
- The largest amounts, the year 9999, and the library from another project, with a case and a
  statement written to JSON and read back.
- Size. Forty years of daily earnings take 0.3 s. With a policy and an income that both run to
  9999-12-31, ten years of weekly earnings take 1.7 s, and forty years of daily ones take 32 s.
- The gaps that README.md and NOTES.md name, and the claims behind what README.md calls proved.

### For the owner to decide

None of these breaks a written rule, but each could hurt a user. Each is examples/programmer.json
with just the changes named. Unchanged, it has repay 16,200.00, keep 2,970.00 and a future benefit
of 1,950.00.

Likely slips in a case, which change the answer with no warning:

1. **Something listed twice counts twice.** With January's payment twice, repay is 20,400.00. With
   the lump sum also in `other_income`, it's 38,022.87. With the award's 1,800 also in
   `expected_income`, the future benefit is 420.00. Should the award's own kind, or an exact
   repeat, bring a warning?
2. **A mistyped last month isn't refused if it's earlier.** With 2016-12 or 2025-12 for 2026-12,
   that payment is all overpayment, and repay is 18,600.00. Should a payment for a month that the
   policy doesn't cover be pointed out?
3. **The lump sum isn't compared with the monthly amounts.** Given after legal fees, as 19,170, it
   makes repay 10,800.00. With an extra 0, repay is 44,010.00. If the lump sum begins on 2025-11-20,
   a stand-in `monthly` of 0.01 leaves November no portion, and adds 478.57 to repay.
4. **Expected income is dropped once its month is paid.** Withhold 500 a month, and list 1,450 for
   each of 2027-01 to 2027-03, but not those months' earnings. The balance is 13,350.00, where the
   plan showed 14,700.00. Listing the earnings, and the withheld 1,500 as a repayment too, gives
   13,200.00.
5. **Any listed income replaces the expected income of its kind.** A side job's 120 for all of 2027
   hides the expected 900 a month. January is promised 2,394.91, so the claimant is overpaid again.
6. **A repayment counts whatever its day.** With 20,000 dated 2072-01-15, the insurer owes 3,800.00.

Rules that work as written:

7. **A step's offsets can mislead for years.** With no legal fees, and a lump sum of 27,315 through
   2027-01-31, the future's only step runs to 2051. It shows 0.00 for the award and 1,800.00 for the
   lump sum, which is true of January alone. After that it's the other way round.
8. **A `by` that can't be met any more costs the whole statement.** Take a `by` of 2027-11, and list
   January 2027's earnings and its payment of 1,950, with nothing withheld. The case is refused,
   and the message doesn't give the balance. The last ticket keeps the refusal.
9. **Offsets and the minimum go by the month.** Earnings of 3,000 on one day take 1,500.00, though
   that day's benefit is 135.48. A policy that ends on 2027-01-01 pays 420.00 for that day.
10. **Whole dollars.** The two open questions in NOTES.md behave as it says. With `whole_dollars`,
    and a lump sum of 22,773 for just 2026, 9.00 of repay is "out of other money", though only the
    lump sum caused it. And with a benefit of 4,200.03 that ends on 2027-01-21, January is promised
    1,321.00, but is due 1,320.00 once its earnings are listed as 609.68.
