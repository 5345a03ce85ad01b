# Disability benefit offsets

Suppose that you've drawn disability insurance for a year when another benefit is awarded, with its
back pay in a lump sum. Your policy lets the insurer subtract some other income from what it pays
you, so part of that money is now owed back. This program tells you how much to repay, how much
you keep, and what your monthly benefit will be from now on.

It takes your legal fees and any exempt increases out of the lump sum, spreads the rest over the
months that it covers, and works out each month's benefit again. It's a library, with a small
command that drives it.

## Getting a statement

The command reads your *case*, which is a JSON file of your policy, payments, other income and
award. From this folder, build it and run it on [the example](examples/programmer.json):

    stet build src/offsets/main.stet -o tmp/offsets
    tmp/offsets examples/programmer.json

The example is a programmer with a benefit of 4,200 a month. Their lump sum is 25,470, and 6,300 of
it went to a lawyer. The command prints [a statement](examples/programmer.txt), which has a row for
each month and ends like this:

    The insurer paid                  49,050.00
    You were due                      32,850.00
    You repay                         16,200.00
    You keep of the lump sum           2,970.00

    Monthly benefit from 2027-01       1,950.00
      offset for the award             1,800.00
      offset for other income            450.00
    The policy's last day is 2051-05-31.

- **You repay** (`repay`) is all that the insurer overpaid. The part that the lump sum caused is
  `repay_from_lump_sum`. Any more is shown as "out of other money", and may come from earnings that
  weren't subtracted, from the award's later monthly payments or from rounding. If the insurer paid
  too little, the statement says what it owes you.
- **You keep** (`keep`) is the lump sum, less the legal fees and `repay_from_lump_sum`. It includes
  any of the lump sum that's for months not paid yet, which is shown under it.
- **The monthly benefit** is what you're due from that month on. An *offset* is an amount that the
  policy subtracts from your benefit, though never so far as to take it below the policy's minimum.

Check the statement's first lines against your policy, since they give the percentages that it used:

    The policy subtracts
      earnings                           50.00%
      public disability                 100.00%  the award

Each kind of income that the policy lists has a line, in the order [below](#writing-your-case). The
award's kind always has one, at 0.00% if it isn't listed.

With `--json`, the command prints the statement as JSON, where the figures have names such as
`repay` and `keep`. With no file, it reads standard input:

    tmp/offsets --json < examples/programmer.json

## Writing your case

Start from a copy of [examples/programmer.json](examples/programmer.json), which has every field but
`whole_dollars`, `repayments` and `withholding`. Amounts are exact to the cent and never negative,
and each `covers` includes both its `first_day` and its `last_day`.

| Field | Meaning |
|-|-|
| `policy.covers` | The days for which a benefit is payable |
| `policy.monthly_benefit`, `.minimum` | A month's benefit before offsets, and the least that it may be after them |
| `policy.subtracts` | The kinds of income that may be subtracted, each with its percentage |
| `policy.exempt_increases` | The reasons for which an increase in the award isn't subtracted |
| `policy.whole_dollars` (optional) | Whether each month's benefit is rounded down, as [below](#whole-dollars). It's false if left out |
| `payments` | What the insurer really sent, by the month that it was for |
| `other_income` (optional) | Part-time earnings and any other income, with the days that each amount covers, past or future |
| `award.kind`, `.covers`, `.lump_sum` | The backdated award. The lump sum is the amount before legal fees |
| `award.legal_fees` (optional) | What the claimant's lawyer got |
| `award.monthly` | What the award pays for a whole month, before its increases |
| `award.increases` (optional) | What's added to that, from which month, and why |
| `award.continues` | Whether it goes on being paid monthly after the lump sum's last day |
| `expected_income` (optional) | Other income in each future month. It never counts in a paid month, so list it in `other_income` once its month is paid |
| `repayments` (optional) | What the claimant has sent back, each with a `day` and an `amount`. All count, whatever their day |
| `withholding` (optional) | How to recover the rest from future benefits, as [below](#recovering-the-overpayment) |

The kinds of income are `earnings`, `public_disability`, `public_pension`, `dependents_benefit`,
`workers_compensation`, `veterans_benefit`, `unemployment`, `sick_pay`, `employer_pension`,
`private_insurance` and `other`. The reasons for an increase are `cost_of_living`, `recalculation`
and `other`.

**List a payment for each month that the policy covers,** from the first month that has a payment or
a day of the lump sum to the last one that's paid. List it as 0 if nothing was paid. Arrears are
settled only if their months are listed.

### Limits

- **Only the command refuses an unknown field.** A library's caller should read a case with
  `json.decode_strict`. By `json.decode`, a misspelled `legal_fees` counts as no fees.
- **An `other_income` replaces all expected income of its kind for its days, and only for those.**
  So list every job, and whole pay periods, weekends included. That holds even if its amount is 0,
  so a job that will stop can be listed as 0 from then on.
- **Nothing checks for an entry that's listed twice, the award listed again as income, or months
  listed before they're paid.** The first two count twice, and a month that's listed ahead as 0 is
  settled as arrears.
- **A case has one award.**

### If it's refused

The command says why it refuses a case. That happens if a field is missing, unknown or invalid, and
for any of these reasons:

- There are no payments, or a month's payment is missing.
- The legal fees and exempt increases come to more than the lump sum.
- The award's monthly amount comes to nothing.
- A total doesn't fit in 64-bit cents.
- Withholding can't clear the balance by the month that's asked for.

It exits with 1 if the case is refused, 2 for a wrong option or an unreadable file, and 3 if the
output couldn't be written.

## How the statement is worked out

**The rows** run from the first month that has a payment or a day of the lump sum to the last paid
month, which is the latest with a listed payment, even of 0. Each has its month's *portion* of the
lump sum.

**The future** begins with the next month that the policy covers. It has a new *step* when the
benefit or any of its three offsets changes, and only then.

**Later portions** are for the lump sum's months after the last paid one, which aren't settled. Each
of those months is listed in `later_portions`, even if its portion is 0 or the policy doesn't cover
it. A later portion lowers its month's future benefit as it would in a row, by that step's
`lump_sum_offset`.

**The monthly total,** `monthly_total`, is what the award's monthly amount and all its increases
come to for the lump sum's days. If it differs from the lump sum at all, the report says so under
"Spread over its months", but the case is accepted.

[NOTES.md](NOTES.md) has the finer rules, such as those for part months.

## Recovering the overpayment

A case with a repayment or `withholding` has a `recovery` in its statement. Its `repaid` is the
repayments' total, and its `balance` is `repay` less that, or 0. Anything repaid beyond `repay` is
added to `owed_to_claimant`. Repayments change neither `repay`, `repay_from_lump_sum` nor `keep`.

**Money that was already withheld is never listed as a repayment.** A payment is what the insurer
really sent, so that money shows as a smaller payment, and would otherwise count twice. In later
statements, `repay` therefore falls and `keep` can rise as money is withheld, since that money came
back out of the benefits, and not out of the lump sum.

    "repayments": [{ "day": "2027-01-15", "amount": 10000 }],
    "withholding": { "from": "2027-03", "monthly": 2000 }

`withholding` has exactly one of these, which sets each month's limit:

| Field | The limit |
|-|-|
| `monthly` | That amount |
| `percent` | That percentage of the month's benefit, rounded down |
| `by` | The least amount, the same for every month, that clears the balance by the end of that month. If none does, the case is refused, with the most that could be withheld by then |

It begins with the future, or with its optional `from` if that's a later month. Each month that the
policy covers then gives up the least of its limit, its benefit less the minimum, and the balance
that remains. A month that falls short doesn't raise a later limit, and there's no interest.

`recovery.months` lists those from which something is withheld, each with its `month`, `benefit`,
`withheld`, `sent` and the `balance` after it. `recovery.left` is what withholding never recovers,
which without `withholding` is the whole balance. The future's steps give the benefit before
withholding.

The report lists the repayments under "You repay", and then what's still to repay. It ends with a
table of what's withheld, and with any amount that withholding won't recover.

## Rounding

In each month, each other or expected income's share for the days that count is rounded down to a
cent. The shares of one kind are added, and the kind's percentage of that total is rounded down
once. Those add up to the month's `income_offset`. In `monthly_total`, each month's exempt part and
the rest are each rounded to the nearest cent.

### Whole dollars

With `whole_dollars`, each row's `due` and `due_without_lump_sum`, and each future month's benefit,
is rounded down to a whole dollar. The settlement, the future's steps and any withholding use the
rounded benefits. Nothing else is rounded. The report says so under its table of months.

- Rounding stops at the minimum, so with a minimum of 420.50, a benefit of 420.75 is paid as 420.50.
  The report marks that "held at the minimum". With or without `whole_dollars`, a row or a step is
  "raised to the minimum" only if its full benefit less its offsets is below the minimum.
- Rounding can make the lump sum take away more benefit than the rows' portions come to.
  `repay_from_lump_sum` stops at their total, and the rest of `repay` is out of other money.

## Using the library

Add this folder to your project with `stet add DIR SCOPE/offsets`, and write `import SCOPE/offsets`.
[offsets.stet](offsets.stet) lists what you can use, and its types' fields have the same names as
the JSON's.

The library does no input or output. Build a `Case`, or read one with `json.decode_strict`, and pass
it to `offsets.recalculate`. That returns a `Statement`, or fails with a `Refusal` for one of the
reasons that are [listed above](#if-its-refused). [examples/demo.stet](examples/demo.stet) builds a
case, and you can run it with `stet run examples/demo.stet`.

A statement that was saved as JSON by an earlier version still opens. If it has no `monthly_total`,
that's read as 0, which a real total never is.

## What's proved, and what's tested

The main claims are at the top of `recalculate`, in [statements.stet](rules/statements.stet), and
some on withholding are in [recoveries.stet](rules/recoveries.stet). The one on paychecks is in
[incomes.stet](rules/incomes.stet). They take the case as it's given, and say nothing of any month
before the statement's first. `stet prove` checks them, and `stet test --scripts` runs the tests.

### Proved

These are proved of every statement:

- **The months.** There's one row for each month, in order, from the first that has a payment or a
  day of the lump sum to the last paid one. Each row has just the payments for its own month, and
  has at least one if the policy covers it. Each of the lump sum's months after that has a later
  portion instead, and no other month has one.
- **The minimum.** No month that the policy covers is due less than the minimum, and no future
  benefit is less.
- **A month's benefit.** It's the full benefit for the days that the policy covers, less the
  offsets, or the minimum if that's more. `due_without_lump_sum` is the same without the lump sum's
  offset. A month that the policy doesn't cover has no benefit.
- **Whole dollars.** With `whole_dollars`, `due`, `due_without_lump_sum` and each future benefit are
  then rounded down to a whole dollar, but not below the minimum. That never raises a benefit, and
  costs less than a dollar a month. Without `whole_dollars`, they keep their cents.
- **The offsets.** Nothing is subtracted for a kind of income that the policy doesn't list. The lump
  sum's portion and the award's later monthly payments are each subtracted at the listed percentage,
  rounded down to a cent, for just the days that they share with the month and the policy. The
  monthly payments count only after the lump sum's last day, and without their exempt increases.
- **Other income.** Each income's share for the days that it shares with the month and the policy is
  rounded down to a cent. Each kind's percentage of its shares' total is then rounded down once. So
  a paid month's income of one kind, if it's all for that month's covered days, has the same offset
  however it's split into paychecks.
- **The lump sum.** The rows' portions, the later portions, the legal fees and the exempt increases
  add up exactly to it. The exempt increases are what they add for its days, to the nearest cent in
  each month. `monthly_total` is those, plus what the rest of the award pays for its days, to the
  nearest cent in each month.
- **The portions.** The rest of the lump sum is shared out in proportion to what the award pays for
  its days in each month, to the nearest cent and without exempt increases. Each portion is less
  than a cent from that share. A month that the lump sum doesn't cover has none.
- **The settlement.** The payments, less `repay`, plus any arrears, equal the benefits that were
  due. The insurer owes those arrears and whatever was repaid beyond `repay`. Nobody is asked for
  more than they were paid.
- **What's kept.** `repay_from_lump_sum` is the benefit that the lump sum took away, but no more
  than `repay`, or than the rows' portions come to. That, the legal fees and `keep` add up exactly
  to the lump sum. `keep` is at least the exempt increases plus the later portions.
- **The future.** Each later month of the policy has its benefit worked out as in a row, with
  expected income's shares added to their kinds'. Each is rounded down to a cent, and is for just
  the covered days that no `other_income` of its kind covers. The steps are in order, and each
  changes the benefit or an offset. A step's benefit and offsets are true of every month in it.
- **The recovery.** A statement has one if the case has a repayment or `withholding`, and not
  otherwise. The repayments, what's withheld and what's left, less any excess that's owed back, add
  up exactly to `repay`. Its months are in order. In each, what's withheld is more than 0, comes off
  the balance, and adds up with what's sent to that month's future benefit.
- **Withholding.** Nothing is withheld without `withholding`, before its `from` or outside the
  future, and no month sends less than the minimum. Each month gives up the least of its limit, its
  benefit less the minimum, and the balance that remains. With `by`, the balance is cleared by that
  month's end, and no smaller limit would do that.

These are proved of every case:

- `recalculate` ends and never panics, unless memory runs out.
- It refuses a case for having no payments only if it has none, and for a missing payment only by
  naming the earliest month that needs one and has none.
- It refuses a case for its legal fees and exempt increases only if they come to more than the lump
  sum, and for the award's monthly amount only if that rounds to nothing in each of the lump sum's
  months.
- It refuses a case as too large only if one of these doesn't fit in 64-bit cents:
  - the sum of the payments, or of the other and expected income together
  - the award's monthly amount with all its increases, or its `monthly_total`
  - the repayments plus the full monthly benefit for each month, from the first that has a payment
    or a day of the lump sum to the last
- It refuses withholding only if that has a `by`. The function that plans withholding refuses only
  if the benefits above the minimum can't clear the balance by then, and it gives their total. That
  a refusal rests on the case's own balance and benefits is only tested.
- No amount or date can make this project's own code overflow or index out of range.

Apart from that last point, the proofs begin at a `Case` and end at a `Statement`. They rely on what
Stet's own library claims of dates and decimals. That an amount isn't negative, a period's days are
in order, a percentage is at most 100, the minimum is at most the benefit and `withholding` has
exactly one limit is checked at run time. The command refuses a case that breaks one of those, and
code that builds such a value panics.

### Only tested

- An example, and a model that counts days one at a time, check which months get the lump sum's
  spare cents. That model also checks every other figure of a statement.
- Random cases check that a future month's benefit is what a statement finds due once that month is
  paid, with its expected income split into any paychecks.
- Random cases check that a split into paychecks costs nothing in a future month either, if the same
  days are listed.
- Random cases check that a claimant who's paid as planned gets a later statement with the balance
  that the plan showed.
- An example and the model check that a refusal for `by` is worked out from the case's own balance
  and future.
- Examples and random cases check that the report shows the percentages that were used, and each
  figure of the statement in its place. They also check that it warns just when the lump sum differs
  from `monthly_total`, marks just the rows and future steps that the minimum raised or held, and
  speaks of rounding only with `whole_dollars`.
- Examples check reading and writing JSON, the refusals' wording and the exit codes. Random cases
  check that the command prints just what the library works out.
- A script checks that another project can add the library and call it.

## Speed

The time taken grows with the number of future increases and of months, up to the last that has a
payment, a portion or other income, times the number of incomes and increases. Withholding adds a
little for each month that's left of the policy. A script runs the longest case that dates allow,
120,000 months with 480 incomes: with every month paid, with only the first, with withholding from
the rest, in whole dollars, and with every kind listed and 100,000 future steps. Each takes a second
or two.
