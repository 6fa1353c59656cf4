# Reviews

## 2027-01-07, at bea11e1

One small bug. All the cases use samples/plans.json, and dates are in 2027 unless they say otherwise.

### Bug: a payment after a lapse can take the billing day of a month that's long over

    [
      {"date": "2026-12-01", "type": "subscribe", "plan": "pro"},
      {"date": "2026-12-02", "type": "pause", "until": "2027-01-01"},
      {"date": "2026-12-03", "type": "gift", "plan": "pro", "months": 1},
      {"date": "2026-12-10", "type": "resume"},
      {"date": "2027-02-28", "type": "renew"}
    ]

- **The right answer,** with `--on 2027-02-28`: entry 5 is "added 28 days", and the next renewal is on
  March 28. The gift ran out on February 5, and 22 unpaid days came after it. NOTES.md says that a late
  payment buys a period from the day that it's made, and that it's periods that follow one another
  that keep their billing day.
- **What it did:** entry 5 is "added 31 days", and the next renewal is on March 31. Later renewals
  stay at the month's end. Paying on February 27 or March 1 rightly gives March 27 or April 1.
- It does the same with a `cancel` on 2026-12-11, and a `subscribe` to basic in place of the `renew`.
- It's rare, and gives the customer up to 3 days too many, with no warning.

### For the owner to decide

Each of these follows README.md or NOTES.md, but could hurt someone.

1. **A return that's recorded a day late takes away a waiting pause.** Subscribe on January 1, ask for
   30 days' pause at the period's end, and pause from January 10 until January 20. A `resume` on
   January 21 withdraws the 30 days, so the renewal is on February 11 and not March 13.
2. **Within a date, the list's order decides a cancellation.** If a history is listed newest first, a
   `cancel` on the day of the `subscribe` is refused, and the next month's charge is accepted. A
   `renew` that's listed before that day's `cancel` isn't marked for a refund either.
3. **A charge during a pause isn't marked for a refund.** With a 90-day pause from February 1, a
   `renew` on February 1 is accepted, and its days start on May 2.
4. **Reactivating loses a downgrade.** After a change to basic, a `cancel` and a `reactivate`, the
   customer renews on pro. The owner has settled this once.
5. **Paying for a better plan may give nothing for a year.** After a gift of 12 months of basic on
   January 1, a `subscribe` to pro on January 2 gives pro from 2028-01-01.
6. **An extension that's two days late is refused** (the open question in NOTES.md). For a trial of
   January 1 to 14, one on January 16 is "the trial is over". That's so even if the customer has only
   been paused since.
7. **An extension may give no access for weeks.** If that trial has a 30-day pause waiting, 7 days
   that are given on January 14 carry straight on. Given on January 15, they start on February 14.
8. **Extensions have no cap.** Five of 90 days on one date make a trial of 464 days.
9. **Grace can be had free every month.** A failure on February 1 and a `subscribe` to the same plan
   on February 8 write off 7 days. It works again on March 8 and 15.
10. **One odd entry leaves the agent with no report,** though the message names an entry. A
    `payment_failed` and its later `renew` that share an invoice's `id` do that. So does a gift
    during a pause until 9999-12-30, even after the customer has resumed.

### What was tried

- 60,000 random histories, against a new day-by-day model, with entries aimed at the last day of a
  trial, a period, a pause or grace. The timeline, days left, next renewal and outcomes all agreed.
  The model was written after reading the code, and shares the bug above, which was found by reading.
- 8,000 histories in the years 0 and 9999. None panicked.
- Over 60 odd files: numbers out of range, repeated and unknown fields, bad dates, control
  characters, a byte order mark, UTF-16, deep nesting and a file cut short. Also wrong options, a
  pipe as the history and a full disk. Each gave the right answer or the right exit code.
- 500,000 entries as ties, as copies, in reverse, as retries and as extensions ahead of 50,000 gifts,
  and 100,000 plans. Each took under a second.
- README.md's example and the report's methods, from a new project.
- Four slips, made together in a scratch copy: `explain` accepts each `resume` and ignores it,
  `may_use` says yes on paused days, `actions()` always offers to reactivate, and a span's
  `last_date()` is a day early. Every claim was still proved. The tests weren't run on that copy.
