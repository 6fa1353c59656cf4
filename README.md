# Subscription Access Timeline

This library, with its small command, says what a subscriber may use on any date, and why. It's for
support agents who have to explain why a customer lost access or kept it, and for the programmers
who build their tools.

You give it your plans and one account's history. It returns an unbroken timeline of access, the
changes that wait for the period's end, the next renewal, the actions that the customer can take,
and what came of each entry.

## Running the command

Run these in this folder:

```sh
stet build
tmp/main samples/plans.json samples/history.json --on 2027-03-01
```

The whole report is in [samples/report.txt](samples/report.txt). This is its timeline:

```text
From        To          Days  Access  Why
...         2026-12-31        none    not subscribed
2027-01-01  2027-01-14    14  pro     trial (entry 1)
2027-01-15  2027-01-24    10  pro     payment (entry 2)
2027-01-25  2027-02-03    10  none    paused (entry 4)
2027-02-04  2027-02-24    21  pro     payment (entry 2)
2027-02-25  2027-03-24    28  basic   gift (entry 6)
2027-03-25  ...               none    canceled (entry 5)
```

The report is as of `--on`, or today in UTC. Later entries are left out, and later days show what
happens if nothing more does, so a renewal gives no access until it's in the history. The exit code
is 1 for a mistake in a file, 2 for a wrong option or an unreadable file, and 3 if output was lost.

## Writing the two files

**The plans** are a JSON list, as in [samples/plans.json](samples/plans.json). Each has an `id` and
its `features`. It may also have `months` for each period (1 if it's left out), `trial_days`, and
`grace_days` (from 0 to 27, and 0 if it's left out).

**The history** is a JSON list too, as in [samples/history.json](samples/history.json), and may be
in any order. Each entry has a `date`, a `type` and that type's fields. It may have an `id`, so that
one that's recorded twice counts once.

| `type` | Fields | What it does |
|-|-|-|
| `trial` | `plan` | It adds the plan's trial days, and starts a subscription. |
| `extend_trial` | `days` (1 to 90) | It adds days to the trial, on its plan. |
| `subscribe` | `plan` | It adds a paid period, and starts a subscription afresh. |
| `renew` | | It adds a paid period of the plan that the subscription renews on. |
| `payment_failed` | | It records that a renewal was declined, and may open a grace period, which gives access while the customer pays. |
| `gift` | `plan`, `months` | It adds gifted months. |
| `pause` | `until` (optional) | It stops access at once, and holds the days left. `until` is the first day back. Without it, the pause lasts until the customer resumes. |
| `resume` | | It ends a pause, or else withdraws one that's waiting, unless it only records a return. |
| `pause_at_period_end` | `days` | It waits, and then puts off the renewal. It replaces a waiting pause. |
| `change_plan` | `plan` | It waits, and then sets the plan to renew on. It replaces a waiting plan change. |
| `cancel` | | It stops renewals at once, and leaves the days left. It replaces every waiting change. |
| `reactivate` | | It undoes a cancellation. |

Days are delivered in the order that they were added, and the period ends when they run out. An entry
that breaks a rule is refused, and the report says why. There's no report at all if a file has an
unknown field, or if an entry up to the report's date names an unknown plan or has the `id` of a
different entry. [NOTES.md](NOTES.md) has the finer rules.

## Calling the library

Add it to your Stet project with `stet add DIR billing/access`, where DIR is this folder. All that
you can call is in [access.stet](access.stet), and none of it reads a file or the clock.

```stet
import time
import billing/access

fn main() {
  catalog = access.parse_plans(`[{"id": "pro", "features": ["export"]}]`)
  history = access.parse_history(`
    [
      {"date": "2027-01-01", "type": "subscribe", "plan": "pro"},
      {"date": "2027-01-10", "type": "pause", "until": "2027-01-20"}
    ]
    `)

  today = time.Date.parse("2027-01-15") else panic("that's a date")
  report = access.explain(catalog, history, today)
  Console.print("May export today: {report.may_use("export", today)}")
  if report.next_renewal()?.due is some(due) { Console.print("Next renewal: {due}") }
}
```

With that as your src/main.stet, `stet run` prints:

```text
May export today: false
Next renewal: 2027-02-11
```

If there's no report, `explain` fails with a `BadEntry`, which has an entry's number and its problem.
A report also has `spans()`, `span_on(date)`, `plan_on(date)`, `period_end()`, `actions()`, its
`records`, the waiting changes in `account.queue`, and each failed payment's `verdict(number)`.
`access.describe` puts it into the command's words.

Ask `may_use` or `plan_on` whether a date has access, since a day of grace has the status `:grace`
and not `:access`. In `ledger.grants`, a payment's `days` leave out the `grace_days` that it paid
for, and the trial's `days` include its `extension_days`. `account.trial` is the trial's position.

## What's proved, and what's only tested

The proofs start from plans and entries that have already been read. **These hold for every report
that `explain` returns:**

- Every entry up to the report's date has one record, in order of date. An entry is ignored only if
  it's an exact copy of one that counted, and no `id` counts twice.
- The timeline covers every date from the year 0 to 9999, with no gaps or overlaps.
- Each accepted trial, payment and gift gives its days, on the plan that it names. Each of those days
  is on the timeline once, or is still owed during a pause with no end. A month has 28 to 31 days,
  counting any grace that it paid for.
- A renewal is for the plan that the customer last chose, unless they've canceled since that choice.
  The next one falls due on the day after the last granted or paused day, or on a later
  reactivation. It has no date during a pause with no end.
- No date gives access from an accepted `pause` up to its `until`, unless the customer cuts it short.
- After a cancellation, and until the customer reactivates or subscribes again, nothing renews and
  there's no grace. Every charge is marked for a refund, unless it's an ignored copy.
- No account gets a second trial. A trial has just its plan's days and those of its accepted
  extensions, and only a pause ever comes between two of them.
- Every accepted plan change, pause at the period's end and cancellation is waiting, took effect, or
  names a later entry that could settle it. A change back to the current plan is instead named by
  the change that it withdrew.
- Grace comes only after a payment, at most once before the next, and for no longer than its plan's
  `grace_days`. Its days are taken only from the payment that paid for them.

**These are proved only of one step,** which is one entry or some days passing. That `explain` takes
every step that the history calls for, and no other, is only tested. So no proof says that a report
acts on a `resume`, or has no pause that nobody asked for.

- The days left stand still during a pause, and otherwise fall by one a day. Waiting changes take
  effect on the day that no days are left.
- A new period ends on the billing day that NOTES.md gives, going by the recorded first day of each
  earlier period. It's only tested that this finds just the periods that the timeline shows as
  unbroken.
- An action that's offered is accepted, and does what its name says.
- A `resume` that only records a return changes nothing else.
- An extension is accepted just when NOTES.md says, and changes no other grant and no earlier date.
- A failure is accepted, and its grace opens and ends, just when NOTES.md says. A failure a day early
  gets the same grace period as one on the day.

**These are only tested:**

- Reading the files, all that the command prints, its exit codes, and that `explain` gives a report
  for a sound history and names the right entry of a bad one.
- `may_use`, `actions()`, `period_end()`, `verdict`, `later_entries`, and a span's `first_date()` and
  `last_date()`. What's proved of a date's access is proved of `span_on` and `plan_on`.
- Just when a trial, a pause, a `resume` or a plan change is accepted, and the reason given for a
  refusal, for no grace or for a day without access.
- Which dates a grant's days and a pause at the period's end fall on, and that a report gives access
  back when a pause ends.
- That an entry which could settle a waiting change does so, and which plan renews after a
  reactivation.
- Which actions are offered, except that canceling, resuming and reactivating are proved to be
  offered to a customer who is renewing, paused or canceled.
- How two whole reports compare, as with and without an extension or a recorded return, or with a
  renewal that's paid during grace and on time.

Of a report's methods, only `next_renewal` is proved free of panics. Elsewhere, sums and indexes are
checked as the program runs.

The tests compare reports with a slow model that lives one day at a time, on generated histories and
on every short run of chosen entries. Scripts run the command on histories that span thousands of
years. `stet prove` checks the proofs, and `stet test --scripts` runs the tests.
[src/report.stet](src/report.stet) and [src/report_proofs.stet](src/report_proofs.stet) have the
main claims, and [AGENTS.md](AGENTS.md) says where each topic is tested.
