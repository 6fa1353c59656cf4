# Subscription Access Timeline

A library, with a small command, that says what a subscriber may use on any date, and why. Give it
the plans and one account's history of trials, extensions, renewals, failed payments, pauses, gifts,
plan changes and cancellations. It returns an unbroken timeline, the changes that are waiting for the
period's end, the next renewal, the actions that the customer can take, and what came of each entry.

## The command

    stet build
    tmp/main samples/plans.json samples/history.json --on 2027-03-01

This prints [samples/report.txt](samples/report.txt), whose timeline is:

    From        To          Days  Access  Why
    ...         2026-12-31        none    not subscribed
    2027-01-01  2027-01-14    14  pro     trial (entry 1)
    2027-01-15  2027-01-24    10  pro     payment (entry 2)
    2027-01-25  2027-02-03    10  none    paused (entry 4)
    2027-02-04  2027-02-24    21  pro     payment (entry 2)
    2027-02-25  2027-03-24    28  basic   gift (entry 6)
    2027-03-25  ...               none    canceled (entry 5)

The report is as of `--on`, or today in UTC. Later entries are left out, and later days show what
happens if nothing more does, so a renewal gives no access until it's in the history. The exit code
is 1 for a mistake in a file, 2 for a wrong option or an unreadable file, and 3 if output was lost.

## The files

**Plans** are a JSON list, as in [samples/plans.json](samples/plans.json). Each has an `id` and its
`features`, and may have `months` for each period (1 if it's left out), `trial_days` and
`grace_days` (from 0 to 27, and 0 if it's left out).

**A history** is a JSON list, as in [samples/history.json](samples/history.json). Each entry has a
`date` and a `type`, and may have an `id`, so that one that's recorded twice counts once.

| `type` | Fields | What it does |
|-|-|-|
| `trial` | `plan` | Adds the plan's trial days, and starts a subscription. |
| `extend_trial` | `days` (1 to 90) | Adds days to the trial, on its plan. |
| `subscribe` | `plan` | Adds a paid period, and starts a subscription afresh. |
| `renew` | | Adds a paid period of the plan that the subscription renews on. |
| `payment_failed` | | Records that a renewal was declined, and may open a grace period. |
| `gift` | `plan`, `months` | Adds gifted months. |
| `pause` | `until` (optional) | Stops access at once, and holds the days left. `until` is the first day back. |
| `resume` | | Ends a pause, or else withdraws one that's waiting, unless it only records a return. |
| `pause_at_period_end` | `days` | Waits, and then puts off the renewal. Replaces a waiting pause. |
| `change_plan` | `plan` | Waits, and then sets the plan to renew on. Replaces a waiting plan change. |
| `cancel` | | Stops renewals at once, and leaves the days left. Replaces every waiting change. |
| `reactivate` | | Undoes a cancellation. |

Days are delivered in the order that they were added, and the period ends when they run out. An entry
that breaks a rule is refused, and the report says why. [NOTES.md](NOTES.md) has the finer rules.

There's no report at all if a file has an unknown field, or if an entry up to the report's date names
an unknown plan or has the `id` of a different entry.

## The library

Its way in is `explain`, in [access.stet](access.stet). It reads no files and no clock. Add it to
your project with `stet add DIR billing/access`, where DIR is this folder, and then:

```stet
import time
import billing/access

pub fn may_export(plans_json: Str, history_json: Str, today: time.Date) -> Bool {
  catalog = access.parse_plans(plans_json)
  explained = access.explain(catalog, access.parse_history(history_json), today)
  explained.may_use("export", today)
}
```

If there's no report, `explain` fails with a `BadEntry`, which has an entry's number and its problem.

A report also has `spans()`, `span_on(date)`, `plan_on(date)`, `next_renewal()`, `period_end()`,
`actions()`, `records` and `account.queue`. `access.describe` puts it into words.

`verdict(number)` says what has come of a failed payment: it's a retry, it got no grace and why, or it
opened a `Grace`, with its plan, days, deadline and stage. A day of grace has the status
`:grace(entry)`, and not `:access`, so ask `plan_on` or `may_use` whether a date has access. A
grant's `grace_days` are those that it paid for, and its `days` are the rest.

An extension is the event `:extend_trial(Extension { days })`, and has no grant of its own.
`account.trial` is the position of the trial's grant in `ledger.grants`. That grant's `days` include
the extensions, and its `extension_days` say how many those are.

## What's proved, and what's only tested

The rules are numbered as in [NOTES.md](NOTES.md). The proofs start from plans and entries that have
already been read, and most end at the report that `explain` returns. Those claims are in
[src/report.stet](src/report.stet), in the terms of [src/promises.stet](src/promises.stet) and
[src/grace_promises.stet](src/grace_promises.stet).

Three gaps are shared by many rules:

- **"At each step"** marks what's proved only of one entry, or of some days passing. That `explain`
  takes every step that the history calls for, and no other, is only tested. So no proof says that a
  report acts on a `resume`, or has no pause that nobody asked for.
- **Some ways to read a report are only tested:** `may_use`, `actions()`, `period_end()`, `verdict`,
  a span's `first_date()` and `last_date()`, and all that the command prints. What's proved of a
  date's access is proved of `span_on` and `plan_on`.
- **Just when an entry is accepted is only tested** for a trial, a pause, a `resume` and a plan change.
  So is the reason given for any refusal.

| Rule | Proved | Only tested |
|-|-|-|
| The history | Every entry up to the report's date has one record, and happens on its own date, in order. An entry is ignored only if it's an exact copy, id and all, of one that counted. No id counts twice. | How many later entries were left out. |
| 1. Every day, once | Each accepted trial, payment and gift has one grant of days, and nothing else has any. A trial has its plan's trial days, plus its extensions. A payment or a gift has 28 to 31 days for each month, counting any grace that it paid for. Each granted day is on the timeline once, or is still owed during a pause with no end. At each step, months run from the day that they're due to start, and end on the billing day. | Which dates a grant's days fall on. |
| 1. On its plan | A grant is for the plan that its entry names, and its days give that plan. A renewal, whether paid or still to come, is for the plan that the customer last chose. | Which plan renews after a reactivation, until the customer chooses again. |
| 2. Pauses | After an accepted `pause`, every date is shown as paused, with no access, at least up to its `until`. Only an accepted `resume`, `subscribe` or new `pause`, or a cancellation that takes effect at once, can cut it short. At each step, the days left stand still during a pause of either kind, and otherwise fall by one a day. | That the report ends a pause when it should, and gives access back that day. That it shows a pause at the period's end on the right dates. |
| 3. Canceling | After a cancellation, and until the customer reactivates or subscribes again, there's no next renewal, and only gifts and extensions add days. Every charge in that time is marked for a refund, unless it's an ignored copy. A subscriber who hasn't canceled can always renew and cancel, and one who has can reactivate. A gift or a new subscription is never refused. | |
| 4. The timeline | It covers every date from the year 0 to 9999, with no gaps or overlaps. | The reason given for a day without access. |
| 5. Trials | No account gets a second trial, or one after it has subscribed. Only paused days ever come between two days of a trial. At each step, an extension is accepted just when the trial has days left, or its last day was the day before. | |
| 6. Changes | The report accounts for every accepted plan change, pause at the period's end and cancellation. Each is waiting, is marked as having taken effect, or names a later accepted entry that could replace, withdraw or pay for it. A change back to the current plan is instead named by the change that it withdrew. Only what was asked for waits, and never two plan changes, two pauses, or anything beside a cancellation. At each step, a waiting change takes effect on the day that the days run out, and a settled one stays as it was settled. | That an entry that could settle a waiting change, such as a `resume`, does so, and whether that's called replacing or withdrawing it. |
| 7. Actions | At each step, an action that's offered is accepted, and does what its name says. It never makes the days run past the year 9999, unless the customer picks a pause's length. Canceling is offered to every account that's renewing, resuming to every one that's paused, and reactivating to every one that's canceled. | Which of the other actions are offered. |
| 8. Returns | At each step, a `resume` on the day that a pause ends by itself is accepted and changes nothing else, unless a `resume` or a `pause` was already accepted that day. One that cuts a pause short leaves every waiting change alone. | That the report is the same with a recorded return as without it, and that `resume` isn't offered then. |
| 9. Who gets grace | A date is grace only within its plan's `grace_days`, counted from the date of a failure that came after a payment, or from the next day. Between any two failures that gave grace, there's a payment. The timeline shows as grace just the days of those grace periods. At each step, a failure is accepted just when a renewal is due or on the day before, and opens grace just when the rules in NOTES.md say so, with that plan, first day and deadline. | Which reason is given for no grace, and which entry a retry names. |
| 10. Paying for grace | Grace days are taken only from the payment that paid for them. It's for the same plan, and loses just the days that the grace gave. No payment pays for two grace periods. At each step, grace is paid for, ended or runs out just as NOTES.md says, and a period that pays for it is counted from the grace's first day. | That the next renewal is then just where paying on that first day would have put it. |
| 11. No grace after canceling | No date is grace from an accepted cancellation until the customer reactivates or subscribes again. | |
| 12. An extension's days | The trial has exactly its plan's trial days and those of every accepted extension, all on the trial's plan. Each is on the timeline once, or is still owed during a pause with no end. With no trial, no extension is accepted. | That the renewal and the waiting changes then move by just that many days. |
| 13. Extensions cost nothing | What's proved of rules 1 and 10 holds with extensions too. At each step, an extension leaves every other grant, and the timeline before its date, just as they were. | That the report gives the same answer for every earlier date as it does without the extension. |
| 14. A day early | Take any account on the day before its renewal. Whether the payment fails that day or the next, it then has the same grace period, or none either way. At each step, a failure leaves the days left, the pause and the earlier timeline alone. | That the two reports are the same in every other way, and that a failure changes neither its own day's actions nor the renewal's date. |
| 15. The billing day | At each step, a new period ends on the billing day that the rule in NOTES.md gives. An earlier period counts as unbroken if it hasn't begun, or began just its own length before the next. Unless it paid for grace, the day that it began is the first that the timeline shows for it. | That the timeline then shows just those periods as unbroken, and that one which paid for grace began with that grace. |
| The next renewal | It's due on the day after the timeline's last granted or paused day, or on the day of the latest reactivation if that's later. So it's never due while there are days left, and grace doesn't put it off. It has a date, except during a pause with no end. | |

These are also only tested: that `explain` returns a report for a sound history and names the right
entry of a bad one, reading the files, and the exit codes. Of a report's methods, only `next_renewal`
is proved free of panics. Elsewhere sums, indexes and the functions' `require` lines are checked at
run time.

The tests compare reports with a model that lives one day at a time and sorts nothing: on the
timeline, outcomes and reasons, waiting changes, fates, verdicts, actions, the period's end and the
next renewal. They do so for generated histories, in order and jumbled with ids and repeats, for all
46,656 ways to follow a trial with three steps from a fixed list, for 39,366 such ways to follow a
failed payment, for 52,728 to follow one that's a day early, for 42,250 with an extension in the
middle, and for 6,561 that move months about. Generated histories are also compared with and without
a recorded return or an extension, with a failure a day early and on the day, with their endless
pauses written both ways, with odd ids for a plan, and, if no payment fails, with and without
`grace_days`. Four scripts run the command on 150,000 to 480,000 entries that span thousands of
years, and another calls the library from a new project.
