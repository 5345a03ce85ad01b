# Notes

## Open questions about the spec

None.

## Rules that must always hold

1. No month that my policy covers pays me less than its minimum, now or in the future.
2. Only income of a kind that my policy lists is subtracted, and only the part of it that's for days
   the policy covers.
3. The rows' portions, the later portions, the legal fees and the exempt increases add up to my lump
   sum, to the cent.
4. What I repay from my lump sum never comes out of the legal fees or the exempt increases, and the
   rest of it is mine to keep.
5. Once I've settled, I've had exactly the benefit that I was due through the last paid month. Each
   payment counts once, and I never repay more than I was paid.
6. I'm never credited or charged for a month that isn't paid yet, and no portion is subtracted both
   in my settlement and from my future benefit.
7. A future month is promised just what a statement finds due once it's paid, if my income is as I
   said.
8. My repayments, what's withheld and what's left, less any excess that's owed back to me, add up to
   my overpayment, to the cent. Nothing is recovered twice.
9. Withholding never sends me less than the minimum, or takes more than the month's limit.
10. If I'm paid as planned and my income is as I said, a later statement's balance is just what the
    plan showed after that month.
11. Rounding to whole dollars never raises my benefit, and costs me less than a dollar in any month.
12. If my policy doesn't pay in whole dollars, it keeps every cent, and the report says nothing of
    rounding.
13. A future step's benefit and offsets are true of every month in that step.
14. A month's income of one kind, if it's all for that month's covered days, costs me the same
    however it's split into paychecks.
15. My report shows the percentages that were used, and warns just when the lump sum differs from
    the award's monthly amounts.

## Other rules

- Income is earned evenly over the days that it covers.
- An `other_income` takes the place of expected income of its kind even if its amount is 0, so a
  job that's known to stop can be listed as 0 from then on.
- Expected income that counts for only part of a month has its share rounded down, and that share is
  "my income as I said" in rules 7 and 10. Of 900.00 a month, 21 days of January are 609.67. Listed
  later as 609.68, it may cost a cent more, or a dollar with `whole_dollars`.
- In a future month, days between paychecks still get expected income. That's more income, and not
  another split of the same in rule 14.
- Offsets are set against the month's benefit as a whole, so one day's income can take more than
  that day's benefit.
- The award's two offsets are each rounded down for each month, apart from any other income of its
  kind, so a fraction of a cent stays with the claimant.
- The benefit for part of a month is its share of that month's calendar days, to the nearest cent.
- A month that the policy covers only in part gets the whole minimum, even for one day.
- An increase with an exempt reason is exempt whenever it began, even before the policy did.
- If the lump sum differs from the award's monthly amounts, exempt increases still come out at their
  face value, and the monthly amounts only set the proportions for the rest.
- The lump sum's portions are rounded down, and the spare cents go to the months that lost most by
  that, the earliest first.
- Legal fees lower every month's portion in proportion, including months that the policy doesn't
  cover.
- A later portion is listed even if it's 0, or the policy doesn't cover its month.
- What the minimum stops from being subtracted isn't carried into another month.
- With `whole_dollars`, a benefit is rounded once, after all its offsets, including any for expected
  income. The dropped cents aren't carried into another month.
- A missing payment is reported before any other reason to refuse a well-formed case.
- Payments may come in any order, and those for the same month are added together.
- Months that were paid too little are set against months that were paid too much, with no interest.
- What an insurer held back is set against other income first, and then against the lump sum. That
  can change `keep`, but not `repay`.
- A payment for a month that the policy doesn't cover is all overpayment.
- A future month that the policy covers only in part is paid and offset for just those days, as a
  month of the statement is.
- The report's mark on a future step is for its first month. A month that the policy doesn't cover
  has no mark.
- If there's no future benefit, the report says so, and doesn't give the policy's last day.
- A repayment of 0 is still a repayment, so it's listed, and the statement has a `recovery`.
- Withholding from a month that the policy covers only in part has the whole limit, and leaves the
  whole minimum.
- A `by` that's before withholding begins can recover nothing, so it's refused unless the balance
  is 0. One that's after the policy ends has just the policy's months.
- Each statement works out the limit for `by` afresh, from its own balance and future.
- The report lists repayments earliest first, and those of one day as the case lists them.
- The report says what withholding won't recover only if the case has `withholding`.
- If the later portions total more than 0, the report gives that total under what's kept.
