# Reviews

## 2027-01-07, a second review, at 81df67f

One more small bug, which is the reverse of the first review's. That one, below, is still there. All
the cases use samples/plans.json, and dates are in 2027 unless they say otherwise.

### Bug: a pause that's undone at once can lose the billing day, and 3 days with it

    [
      {"date": "2026-12-31", "type": "subscribe", "plan": "pro"},
      {"date": "2027-01-10", "type": "pause", "until": "2027-01-20"},
      {"date": "2027-01-10", "type": "gift", "plan": "pro", "months": 1},
      {"date": "2027-01-10", "type": "resume"},
      {"date": "2027-02-28", "type": "renew"}
    ]

- **The right answer,** with `--on 2027-02-28`: entry 5 is "added 31 days", and the next renewal is on
  March 31. No day was paused, and the timeline's periods start on December 31, January 31 and
  February 28, with nothing between them. NOTES.md says that such periods "keep their billing day, as
  in January 31, February 28, March 31". Its rule for a month that's given during a pause fixes the
  gift's length, which is 28 days either way.
- **What it did:** entry 5 is "added 28 days", and the next renewal is on March 28. Later renewals
  stay on the 28th. With no `pause` and `resume`, or with the gift listed after them, the timeline is
  the same through February 27, and it rightly gives March 31.
- It does the same with a `renew` in place of the gift.
- It's rare, and bills the customer up to 3 days early, with no warning. Check it along with the first
  review's bug: that one keeps a billing day across a gap, and this one drops it where there's none.

### For the owner to decide

Each of these follows README.md or NOTES.md, but could hurt someone. They're numbered on from the first
review's list. Each starts with a `subscribe` on January 1, to pro unless it says otherwise.

11. **A pause never starts while each charge comes a day early.** Ask on January 5 for 30 days' pause at
    the period's end. Renewals on January 31, February 28 and March 31 are all accepted, none is marked
    for a refund, and the pause that was due on February 1 now waits for May 1.
12. **A card that's declined a day early gets no grace.** A `payment_failed` on January 31 is "refused:
    no renewal is due", though a `renew` that day is accepted. Access stops on February 1, and the
    reason is only "renewal not paid".
13. **Undoing a cancellation doesn't bring back a pause that had begun.** With a 90-day pause from
    February 1, a `cancel` and a `reactivate` on February 10 move the renewal from May 2 to that day.
14. **A return that's recorded twice, with no `id`, takes away a waiting pause.** Ask for 30 days' pause
    at the period's end, and pause on January 10. Two `resume` entries on January 20 are both "done",
    and the renewal is on February 11 and not March 13.
15. **Recording the start of a waiting pause can make it endless.** With a 30-day pause from February 1,
    a `pause` with no `until` that day replaces its end. On June 1 there's still no access, and no
    renewal date.
16. **Grace can be on a better plan than was ever paid for.** On basic, which has no grace, a change to
    yearly and a failure on February 1 give 16 days with export. A `subscribe` to basic on February 17
    writes them off.

### What was tried

The first review compared reports with a model, on the sample plans. This one mostly compared reports
with each other, on other plans.

- 10,000 random histories, on plans of 1 to 12 months, with trials of 1 to 400 days and grace of 0 to
  27, at the ends of months, and around 2028 and 2100. No entry changed an earlier date, and each
  forecast came true. Refused entries, retries, copies and the order of dates made no difference. Every
  offered action was accepted. Extensions of 4 and 5 days matched one of 9, and moved the renewal by 9.
  They didn't meet the bug above, which was found by reading.
- Every type of entry with each other type's fields, and with its own in every order (820 files). Also
  timestamps and other ways to write a date, escaped names, and null, blank and odd ids.
- Files that were swapped, linked or a folder, a closed output, and plan ids that are wide or empty.
- From a new project: `span_on`, `may_use`, `first_date()` and `last_date()` on every date of the
  calendar, for histories of up to 240,000 entries. They agreed with each other and with the grants.
  That project's `stet test` and `stet prove` passed.
- 300,000 entries as plan changes, as cancellations with failures, as pauses and with long ids, and
  plans with 100,000 features. Each took under 2 seconds and 400 MB.

## 2027-01-07, at bea11e1

One small bug. All the cases use samples/plans.json, and dates are in 2027 unless they say otherwise.

### Bug: a payment after a lapse can take the billing day of a month that's long over

    [
      {"date": "2026-12-01", "type": "subscribe", "plan": "pro"},
      {"date": "2026-12-02", "type": "pause", "until": "2027-01-01"},
      {"date": "2026-12-03", "type": "gift", "plan": "pro", "months": 1},
      {"date": "2026-12-10", "type": "resume"},
      {"date": "2027-02-28", "type": "renew"}
    ]

- **The right answer,** with `--on 2027-02-28`: entry 5 is "added 28 days", and the next renewal is on
  March 28. The gift ran out on February 5, and 22 unpaid days came after it. NOTES.md says that a late
  payment buys a period from the day that it's made, and that it's periods that follow one another
  that keep their billing day.
- **What it did:** entry 5 is "added 31 days", and the next renewal is on March 31. Later renewals
  stay at the month's end. Paying on February 27 or March 1 rightly gives March 27 or April 1.
- It does the same with a `cancel` on 2026-12-11, and a `subscribe` to basic in place of the `renew`.
- It's rare, and gives the customer up to 3 days too many, with no warning.

### For the owner to decide

Each of these follows README.md or NOTES.md, but could hurt someone.

1. **A return that's recorded a day late takes away a waiting pause.** Subscribe on January 1, ask for
   30 days' pause at the period's end, and pause from January 10 until January 20. A `resume` on
   January 21 withdraws the 30 days, so the renewal is on February 11 and not March 13.
2. **Within a date, the list's order decides a cancellation.** If a history is listed newest first, a
   `cancel` on the day of the `subscribe` is refused, and the next month's charge is accepted. A
   `renew` that's listed before that day's `cancel` isn't marked for a refund either.
3. **A charge during a pause isn't marked for a refund.** With a 90-day pause from February 1, a
   `renew` on February 1 is accepted, and its days start on May 2.
4. **Reactivating loses a downgrade.** After a change to basic, a `cancel` and a `reactivate`, the
   customer renews on pro. The owner has settled this once.
5. **Paying for a better plan may give nothing for a year.** After a gift of 12 months of basic on
   January 1, a `subscribe` to pro on January 2 gives pro from 2028-01-01.
6. **An extension that's two days late is refused** (the open question in NOTES.md). For a trial of
   January 1 to 14, one on January 16 is "the trial is over". That's so even if the customer has only
   been paused since.
7. **An extension may give no access for weeks.** If that trial has a 30-day pause waiting, 7 days
   that are given on January 14 carry straight on. Given on January 15, they start on February 14.
8. **Extensions have no cap.** Five of 90 days on one date make a trial of 464 days.
9. **Grace can be had free every month.** A failure on February 1 and a `subscribe` to the same plan
   on February 8 write off 7 days. It works again on March 8 and 15.
10. **One odd entry leaves the agent with no report,** though the message names an entry. A
    `payment_failed` and its later `renew` that share an invoice's `id` do that. So does a gift
    during a pause until 9999-12-30, even after the customer has resumed.

### What was tried

- 60,000 random histories, against a new day-by-day model, with entries aimed at the last day of a
  trial, a period, a pause or grace. The timeline, days left, next renewal and outcomes all agreed.
  The model was written after reading the code, and shares the bug above, which was found by reading.
- 8,000 histories in the years 0 and 9999. None panicked.
- Over 60 odd files: numbers out of range, repeated and unknown fields, bad dates, control
  characters, a byte order mark, UTF-16, deep nesting and a file cut short. Also wrong options, a
  pipe as the history and a full disk. Each gave the right answer or the right exit code.
- 500,000 entries as ties, as copies, in reverse, as retries and as extensions ahead of 50,000 gifts,
  and 100,000 plans. Each took under a second.
- README.md's example and the report's methods, from a new project.
- Four slips, made together in a scratch copy: `explain` accepts each `resume` and ignores it,
  `may_use` says yes on paused days, `actions()` always offers to reactivate, and a span's
  `last_date()` is a day early. Every claim was still proved. The tests weren't run on that copy.
