# Notes

## Rules that must always hold

1. No month that my policy covers pays me less than its minimum, now or in the future, even while
   money is withheld.
2. Only income of a kind that my policy lists is subtracted, and only the part of it that's for days
   the policy covers.
3. The rows' portions, the later portions, the legal fees and the exempt increases add up to my lump
   sum, to the cent.
4. What I repay from my lump sum never comes out of the legal fees or the exempt increases, and the
   rest of it is mine to keep.
5. Once I've settled, I've had exactly the benefit that I was due through the last paid month. Each
   payment counts once, and I never repay more than I was paid.
6. I'm never credited or charged for a month that isn't paid yet, and no portion is subtracted both
   in my settlement and from my future benefit.
7. A future step's benefit and offsets are true of every month in it. If my income is as I said,
   they're just what a statement finds once that month is paid.
8. My repayments, what's withheld and what's left, less any excess that's owed back to me, add up to
   my overpayment, to the cent. Nothing is recovered twice, and no month gives up more than its
   limit.
9. If I'm paid as planned and my income is as I said, a later statement's balance is just what the
   plan showed after that month.
10. My benefit is rounded to whole dollars, and my report speaks of that, only if my policy pays in
    them. That never raises my benefit, and costs me less than a dollar in any month.
11. A month's income of one kind, if it's all for that month's covered days, costs me the same
    however it's split into paychecks. In a future month, they have to list the same days, since any
    others get expected income too.
12. My report shows the percentages that were used, and warns just when the lump sum differs from
    the award's monthly amounts.

## Other rules

### Months

- A month that the policy covers only in part, paid or future, gets its share of the benefit by
  calendar days, to the nearest cent, and is offset for just those days. Even for one day, it has
  the whole minimum and the whole limit on withholding.
- A month that the policy doesn't cover has no mark in the report, and a payment for it is all
  overpayment.
- A month's offsets are set against its benefit as a whole, so one day's income can take more than
  that day's benefit. With `whole_dollars`, it's rounded once, after all of them.
- Nothing is carried into another month, whether it's an offset that the minimum stopped or the
  cents that rounding dropped.

### Income

- Income is earned evenly over the days that it covers.
- Where expected income counts for only part of a month, "as I said" in rules 7 and 9 means its
  share, rounded down. Of 900.00 a month, 21 days of January are 609.67. Listed later as 609.68, it
  may cost a cent more, or a dollar with `whole_dollars`.
- The award's two offsets are rounded apart from any other income of its kind.

### The lump sum

- An increase with an exempt reason is exempt whenever it began, even before the policy did. It
  comes out at its face value, even if the lump sum differs from the award's monthly amounts.
- Legal fees lower every month's portion in proportion, including months that the policy doesn't
  cover. The portions are rounded down, and the spare cents go to the months that lost most by that,
  the earliest first.

### Payments and recovery

- A missing payment is reported before any other reason to refuse a well-formed case.
- Payments may come in any order, and those for the same month are added together.
- Months that were paid too little are set against months that were paid too much, with no interest.
- What an insurer held back is set against other income first, and then against the lump sum. That
  can change `keep`, but not `repay`.
- A repayment of 0 is still a repayment, so it's listed, and the statement has a `recovery`.
- Each statement works out the limit for `by` afresh, from its own balance and future. A `by` that's
  before withholding begins is refused unless the balance is 0, and one that's after the policy ends
  has just the policy's months.

### The report

- The mark on a future step is for its first month.
- If there's no future benefit, the report says so, and doesn't give the policy's last day.
- Repayments are listed earliest first, and those of one day as the case lists them.
- It says what withholding won't recover only if the case has `withholding`, and what's kept for
  months not paid yet only if that's more than 0.
