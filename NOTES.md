# Notes

## Open questions about the spec

1. **Is the minimum prorated in a month that the policy covers only in part?** The spec says that no
   month falls below it, so such a month gets the whole minimum, even for one day. Many real
   policies prorate it. A month that the policy doesn't cover at all has no benefit.
2. **Is an increase exempt if it began before the policy did?** Here it is: the policy lists the
   reasons that it exempts, and the date doesn't matter. Where a policy only exempts later
   increases, count the earlier ones in the award's `monthly` amount.
3. **What if the lump sum isn't what the award's monthly amounts add up to?** It's accepted, since
   agencies round, withhold and add interest. Exempt increases still come out at their face value,
   and the monthly amounts only set the proportions in which the rest is spread.

## Rules that must always hold

1. No month that my policy covers pays me less than its minimum, now or in the future.
2. Only income of a kind that my policy lists is subtracted, and only the part of it that's for days
   the policy covers.
3. The monthly portions, the legal fees and the exempt increases add up to my lump sum, to the cent.
4. What I repay from my lump sum never comes out of the legal fees or the exempt increases, and the
   rest of it is mine to keep.
5. Once I've settled, I've had exactly the benefit that I was due. Each payment counts once, and I
   never repay more than I was paid.

## Other rules

- Income is earned evenly over the days that it covers.
- Each offset is rounded down for each month, so a fraction of a cent stays with the claimant.
- Part of a month is its share of that month's calendar days, to the nearest cent.
- The lump sum's portions are rounded down, and the spare cents go to the months that lost most by
  that, the earliest first.
- Legal fees lower every month's portion in proportion, including months that the policy doesn't
  cover.
- Offsets are set against the month's benefit as a whole. What the minimum stops from being
  subtracted isn't carried into another month.
- Payments may come in any order, and those for the same month are added together.
- Months that were paid too little are set against months that were paid too much, with no interest.
- A payment for a month that the policy doesn't cover is all overpayment.
- A future month that the policy covers only in part is paid and offset for just those days, as a
  month of the statement is.
- The future has a new step only when the benefit changes. A step's offsets are those of its first
  month, so at the minimum, a later increase in the award isn't shown.
