# Notes

## Rules that must always hold

1. I get every day that I paid for or was given, once, on the plan that it was for.
2. Pausing never costs me a day: no day of mine is used while I'm paused.
3. Once I cancel, nothing renews until I myself reactivate or subscribe again.
4. Every date has exactly one answer: the timeline has no gaps and no overlaps.
5. Nobody gets a second trial. So an extension never starts one again once it's over.
6. A change that I asked for never vanishes: it waits, takes effect, or names what replaced it.
7. An action that I'm offered is one that I can take, and it does what its name says.
8. Recording my return from one pause never takes away another, or moves my renewal.
9. I get no grace before my first payment, and at most one grace period from each payment to the
   next, never longer than its plan's `grace_days`.
10. Each payment gives me exactly its period, on its plan, counting the grace days that it paid for.
11. Once I cancel, I get no grace day until I reactivate or subscribe again.
12. An extension that's accepted gives me exactly its days, on my trial's plan.
13. An extension never costs me a day that I paid for or was given, or changes an earlier date.
14. If my card is declined a day early, and nothing else happens, I get the same grace as if it were
    declined on the day.
15. My billing day follows from my timeline: months that follow one another keep it, and a break
    starts afresh.

## Other rules

### The history

- Dates are whole days, with no time zone. An event happens at the start of its day.
- Entries happen in order of date, and as they're listed within a date. So a cancellation or a plan
  change on a renewal's day stops or changes that renewal only if it's listed first.
- Entries are numbered from 1 as they're listed, though a JSON error's path counts from 0.
- A blank `id` is the same as none, so such an entry is never taken for a copy of another.
- The plans apply to the whole history, so a plan whose length changes needs a new id.
- A plan whose id is `none` or blank is printed in double quotes, so that it isn't read as no access.

### Months and the billing day

- A month is a calendar month, counted from the day that it's due to start, which a pause puts off.
  It becomes a fixed number of days when it's bought or given, even if the customer then resumes
  early. For this and for the billing day, a pause with no end is supposed to end that day, so on
  its first day it breaks no period.
- A period ends on its billing day, or on the last day of a month that's too short for it. It keeps
  the billing day of the period before it just when that one runs unbroken, for whole months, right
  up to it, as in January 31, February 28, March 31. Otherwise, as after a pause or a lapse, its
  billing day is the day that it starts. That goes by the timeline as it stands when a month is
  bought or given, for the earlier periods' billing days too. Grace days that a period paid for are
  part of it. A trial has no billing day, even if it lasts just a month.

### Payments and gifts

- Only an accepted `renew` or `subscribe` is a payment, so nothing else earns grace.
- `subscribe` is accepted at any time. It ends a pause, replaces every waiting change, and undoes a
  cancellation. It's offered only to customers who have no renewal coming.
- A renewal that comes early, or during a pause, is accepted and waits its turn. It buys the plan
  that's waiting, if there is one, and puts off a waiting pause.
- A missed renewal stays due from the day that it was missed, until a gift, an extension or a
  reactivation moves it. With no `payment_failed`, access stops that day. A late payment buys a
  whole period from the day that it's made, unless it pays for grace.
- A renewal is refused, gives no days and is marked for a refund after a cancellation, or on an
  account that never had a trial or subscribed. So a history has to be complete.
- A gift waits its turn even if it's for a better plan. It puts off the period's end, and so the
  renewal and every waiting change. It never starts or reactivates a subscription.

### Trials and extensions

- A former subscriber gets no trial, even if they never had one.
- A trial can be extended while it has days left, or on the day after its last. After that an
  extension is "refused: the trial is over". There's no cap on how many it gets, or on their total.
  An extension is never offered as an action.
- An extension's days are part of the trial, and the timeline shows them under the trial's entry.
  They go before any paid or gifted days that wait behind it, even those that were to start that
  morning, which start later and keep their number. The period's end, the renewal and every waiting
  change move later by as many days.
- An extension doesn't end a pause, or undo a cancellation or a change that took effect that
  morning. So its days wait for a pause that began then.

### Pauses

- Trial and gift days can be paused too. With no days left, a new pause is refused. A `pause` during
  another pause replaces its end.
- A pause until 9999-12-31 acts just as one with no `until`, but is listed as it was written.
- On the day that a pause of either kind ends by itself, a `resume` only records that return. Its
  outcome is "done", whether or not a pause is waiting, it changes nothing else, and it isn't
  offered as an action. Once a `resume` or a `pause` has been accepted that day, a `resume` has its
  usual meaning.

### Changing plan, canceling and reactivating

- A plan change, up or down, or a cancellation takes effect at the period's end, or at once if no
  days are left. Changing back to the current plan withdraws a waiting plan change.
- Canceling leaves a pause in place if it holds days, and ends it if it doesn't.
- A canceled customer has to reactivate before changing plan or asking for a pause at the period's
  end. Reactivating doesn't bring back a plan change or a pause that the cancellation replaced. If
  no days are left, it makes a renewal due that day, even on the day of the cancellation.

### Failed payments and grace

- A failure is accepted while a renewal is due, and on the day before its date, even if that's a
  pause's last day. Any earlier, or during a pause with no end, it's refused. One that comes a day
  early doesn't change that day's access, the days left, the actions or the renewal's date.
- A failure stands until a payment, a gift, an extension or a cancellation is accepted, or until a
  pause of either kind or a `resume` moves the renewal to another date. Meanwhile, days without
  access name it, and a further failure is only a retry.
- Any other failure opens a grace period on the plan that the subscription renews on. Its deadline
  is the renewal's date as it stands then, plus that plan's `grace_days`. There's no grace if the
  plan has none, the account has never paid, grace was already given since the last payment, or the
  failure is on or after the deadline.
- A failure that gets grace uses it up, even if it came a day early and its grace ends before its
  first day. One that gets none doesn't. So one that was too late can be followed by one that gets
  grace, once a gift or a reactivation has moved the renewal.
- Grace gives its plan from the failure's date, or from the renewal's if that's later, through the
  day before the deadline. Those aren't days left, so the renewal stays due.
- A `renew` of the grace's plan, on or before the deadline, pays for it ("grace paid for by entry
  N"), even if the customer changed plan and changed back. The grace days used are then the first
  days of the period that it buys. They're written off if anything else ends the failure by then,
  even a `subscribe` to the same plan ("grace ended by entry N"), or if the deadline passes ("grace
  ran out").

### The year 9999

- There's no report if days or a deadline would run past the year 9999, and no action is offered
  that would make them. A renewal that would pay for grace is counted from the grace's first day.
  Days that a pause with no end holds have to fit if the customer resumes on the report's date, so
  they never do on 9999-12-31.
- The error names a payment, a gift or an extension whose own days can't fit, or a failure whose
  deadline can't. Otherwise it names the entry since which the account's days haven't fitted. If
  only passing time made them run over, that's the pause with no end that held them then, even if a
  later entry replaced or ended it.
