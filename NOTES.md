# Notes

## Open questions about the spec

1. **Is the minimum prorated in a month that the policy covers only in part?** The spec says that no
   month falls below it, so such a month gets the whole minimum, even for one day. Many real
   policies prorate it. A month that the policy doesn't cover at all has no benefit.
2. **Is an increase exempt if it began before the policy did?** Here it is: the policy lists the
   reasons that it exempts, and the date doesn't matter. Where a policy only exempts later
   increases, count the earlier ones in the award's `monthly` amount.
3. **What if the lump sum isn't what the award's monthly amounts add up to?** It's accepted, since
   agencies round, withhold and add interest. Exempt increases still come out at their face value,
   and the monthly amounts only set the proportions in which the rest is spread. But a lump sum
   that's ten times too large passes too. And a part month's amount is rounded to the cent first, so
   a stand-in such as a `monthly` of 1.00 can put a few dollars in the wrong month, and 0.01 can
   leave a covered month with no portion. The alternative is to refuse a large mismatch.
4. **Is a month with no listed payment unpaid, or just not paid yet?** Here it's unpaid, and its
   benefit comes off the repayment. If the example's lump sum ran a week into January, that month's
   2,500.01 would be credited, and paid twice if the insurer then paid it as usual. With 2062-03
   typed for 2026-03, the insurer owes 687,000.00. The alternative is to refuse a case unless each
   covered month of its statement has a payment, even of 0.
5. **Does "the same days" also limit an offset to the benefit for those days?** Here it doesn't:
   offsets are set against the month's benefit as a whole. In the example, 3,000.00 earned on one
   day of September takes 1,500.00, though that day's benefit is 140.00. The alternative is to take
   at most the 140.00.
6. **Should `other_income` for days after the statement lower the future benefit?** Here it's
   ignored, and only `expected_income` counts, which never ends. So the future is wrong for a job
   that's known to stop. The alternative is to subtract both, which counts an income twice if it's
   listed in both.
7. **What was an insurer holding back, when it paid less than in full?** A case doesn't say, so it's
   set against other income first. If the insurer subtracted the award and missed the earnings, the
   repayment is still shown as coming out of the lump sum. That changes `keep`, but not `repay`. The
   alternative is for each payment to say what was subtracted from it.

## Rules that must always hold

1. No month that my policy covers pays me less than its minimum, now or in the future.
2. Only income of a kind that my policy lists is subtracted, and only the part of it that's for days
   the policy covers.
3. The monthly portions, the legal fees and the exempt increases add up to my lump sum, to the cent.
4. What I repay from my lump sum never comes out of the legal fees or the exempt increases, and the
   rest of it is mine to keep.
5. Once I've settled, I've had exactly the benefit that I was due. Each payment counts once, and I
   never repay more than I was paid.

## Other rules

- Income is earned evenly over the days that it covers.
- Each offset is rounded down for each month, so a fraction of a cent stays with the claimant.
- Part of a month is its share of that month's calendar days, to the nearest cent.
- The lump sum's portions are rounded down, and the spare cents go to the months that lost most by
  that, the earliest first.
- Legal fees lower every month's portion in proportion, including months that the policy doesn't
  cover.
- What the minimum stops from being subtracted isn't carried into another month.
- Payments may come in any order, and those for the same month are added together.
- Months that were paid too little are set against months that were paid too much, with no interest.
- A payment for a month that the policy doesn't cover is all overpayment.
- A future month that the policy covers only in part is paid and offset for just those days, as a
  month of the statement is.
- The future has a new step only when the benefit changes. A step's offsets are those of its first
  month, so at the minimum, a later increase in the award isn't shown.
- The report doesn't mark a future benefit that the minimum raised, or say when the policy ends.
