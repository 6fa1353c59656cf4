# Subscription Access Timeline

A library, with a small command, that says what a subscriber may use on any date, and why. Give it
the plans and one account's history of trials, renewals, pauses, gifts, plan changes and
cancellations. It returns an unbroken timeline, the changes that are waiting for the period's end,
the next renewal, the actions that the customer can take, and what came of each entry.

## The command

    stet build
    tmp/main samples/plans.json samples/history.json --on 2027-03-01

This prints [samples/report.txt](samples/report.txt), whose timeline is:

    From        To          Days  Access  Why
    ...         2026-12-31        none    not subscribed
    2027-01-01  2027-01-14    14  pro     trial (entry 1)
    2027-01-15  2027-01-24    10  pro     payment (entry 2)
    2027-01-25  2027-02-03    10  none    paused (entry 4)
    2027-02-04  2027-02-24    21  pro     payment (entry 2)
    2027-02-25  2027-03-24    28  basic   gift (entry 6)
    2027-03-25  ...               none    canceled (entry 5)

The report is as of `--on`, or today in UTC. Later entries are left out, and later days show what
happens if nothing more does, so a renewal gives no access until it's in the history. The exit code
is 1 for a mistake in a file, 2 for a wrong option or an unreadable file, and 3 if output was lost.

## The files

**Plans** are a JSON list, as in [samples/plans.json](samples/plans.json). Each has an `id` and its
`features`, and may have `months` for each period (1 if it's left out) and `trial_days`.

**A history** is a JSON list, as in [samples/history.json](samples/history.json). Each entry has a
`date` and a `type`, and may have an `id`, so that one that's recorded twice counts once.

| `type` | Fields | What it does |
|-|-|-|
| `trial` | `plan` | Adds the plan's trial days, and starts a subscription. |
| `subscribe` | `plan` | Adds a paid period, and starts a subscription afresh. |
| `renew` | | Adds a paid period of the plan that the subscription renews on. |
| `gift` | `plan`, `months` | Adds gifted months. |
| `pause` | `until` (optional) | Stops access at once, and holds the days left. `until` is the first day back. |
| `resume` | | Ends a pause, or else withdraws one that's waiting. |
| `pause_at_period_end` | `days` | Waits, and then puts off the renewal. Replaces a waiting pause. |
| `change_plan` | `plan` | Waits, and then sets the plan to renew on. Replaces a waiting plan change. |
| `cancel` | | Stops renewals at once, and leaves the days left. Replaces every waiting change. |
| `reactivate` | | Undoes a cancellation. |

Days are delivered in the order that they were added, and the period ends when they run out. An entry
that breaks a rule is refused, and the report says why. [NOTES.md](NOTES.md) has the finer rules.

## The library

Its way in is `explain`, in [src/report.stet](src/report.stet). It reads no files and no clock. From
a module in src/:

```stet
import time
import ./history
import ./plans
import ./report

pub fn may_export(plans_json: Str, history_json: Str, today: time.Date) -> Bool {
  explained = report.explain(plans.parse(plans_json), history.parse(history_json), today)
  explained.may_use("export", today)
}
```

A report also has `spans()`, `span_on(date)`, `plan_on(date)`, `next_renewal()`, `period_end()`,
`actions()`, `records` and `account.queue`. `describe.text` puts it into words.

## What's proved, and what's only tested

For every report that `explain` returns, it's proved that:

- Every entry up to the report's date has a record. Each trial, payment and gift that's accepted
  adds one grant of days, for the plan that it names or renews, and nothing else adds any.
- Each granted day is on the timeline exactly once, or is still owed during a pause with no end.
  Pausing uses up no days.
- The rules never refuse a gift or a new subscription. They refuse a renewal only if the account
  has no subscription or has canceled it.
- A canceled account has no next renewal, and gets no days but gifts, until the customer
  reactivates or subscribes again.
- The timeline covers every date from the year 0 to 9999, with no gaps or overlaps.
- No account gets a second trial.
- The queue never holds two plan changes, two pauses, or anything beside a cancellation, and it
  records a fate for each change that it lets go.
- The rules refuse no action that's offered. Canceling, resuming and reactivating are offered to
  every account that's renewing, paused or canceled, respectively.

The rest is only tested: how many days a trial or a month has, the order of entries, spotting
repeated ones, the reason given for a day without access, which fate a change gets and when, the
next renewal's date and plan, looking up a day's features, reading the files and the report's words.
Generated histories are compared with a model that lives one day at a time, and a script runs the
command on 480,000 entries that span 9,998 years. Nothing proves that a call can't panic: sums,
indexes and the functions' preconditions are checked at run time.
