# Notes

## Rules that must always hold

1. I get every day that I paid for or was given, once, on the plan that it was for.
2. Pausing never costs me a day: no day of mine is used while I'm paused.
3. Once I cancel, nothing renews until I myself reactivate or subscribe again.
4. Every date has exactly one answer: the timeline has no gaps and no overlaps.
5. Nobody gets a second trial. So an extension never starts one again once it's over.
6. A change that I asked for never vanishes: it waits, takes effect, or names what replaced it.
7. An action that I'm offered is one that I can take, and it does what its name says.
8. Recording my return from one pause never takes away another, or moves my renewal.
9. I get no grace before my first payment, and at most one grace period from each payment to the
   next, never longer than its plan's `grace_days`.
10. Each payment gives me exactly its period, on its plan, counting the grace days that it paid for.
11. Once I cancel, I get no grace day until I reactivate or subscribe again.
12. An extension that's accepted gives me exactly its days, on my trial's plan.
13. An extension never costs me a day that I paid for or was given, or changes an earlier date.
14. If my card is declined a day early, and nothing else happens, I get the same grace as if it were
    declined on the day.
15. My billing day follows from my timeline: months that follow one another keep it, and a break
    starts afresh.

## Other rules

- Dates are whole days, with no time zone. An event happens at the start of its day.
- Entries are numbered from 1 as they're listed, though a JSON error's path counts from 0. They
  happen in order of date, and as they're listed within a date. So a cancellation or a plan change
  on a renewal's day stops or changes that renewal only if it's listed first.
- A blank `id` is the same as none, so such an entry is never taken for a copy of another.
- A month is a calendar month, counted from the day that it's due to start. It becomes a fixed
  number of days when it's bought or given.
- A period keeps the billing day of the one before it just when that one runs unbroken, for whole
  months, right up to it, as in January 31, February 28, March 31. Any other period's billing day is
  the day that it starts. That goes by the timeline as it stands when a month is bought or given,
  for the earlier periods' billing days too. Grace days that a period paid for are part of it.
- Whole months end on the period's own billing day, or on the last day of a month that's too short
  for it. A trial has no billing day, even if it lasts just a month.
- A month that's bought or given during a pause is counted from the day that it's then due to start.
  Its length never changes afterwards, even if the customer resumes early. A pause with no end is
  supposed to end that day, for the billing day too, so on its first day it breaks no period.
- A gift waits its turn even if it's for a better plan. It puts off the period's end, and so the
  renewal and every waiting change. It never starts or reactivates a subscription.
- A renewal that comes early, or during a pause, is accepted and waits its turn. It buys the plan
  that's waiting, if there is one, and puts off a waiting pause.
- A renewal that's missed with no `payment_failed` has no grace period. Access stops on the day that
  it was due, and a late payment buys a whole period from the day that it's made.
- A missed renewal stays due from the day that it was missed, until a gift, an extension or a
  reactivation moves it. A reactivation does so even on the day of the cancellation that it undoes.
- A grace period's deadline is counted from the renewal's date as it stands when the payment fails.
  A failure that got no grace doesn't use it up. So one that was too late can be followed by one
  that gets grace, once a gift or a reactivation has moved that day.
- A failure that comes a day early uses up the grace that it gets, even if a gift, a cancellation or
  a pause ends that grace before its first day. A `resume` or a `pause` that leaves the renewal on
  the same date doesn't end it.
- Only an accepted `renew` or `subscribe` is a payment. A trial, an extension, a gift or a charge
  that's marked for a refund earns no grace.
- A customer who changes plan during grace, and then changes back, pays for that grace by renewing.
  A `subscribe` never pays for it, even on the same plan.
- A renewal on an account that never had a trial or subscribed is refused and marked for a refund,
  so a history has to be complete.
- A charge after a cancellation is refused, gives no days, and is marked for a refund.
- A former subscriber gets no trial, even if they never had one.
- A trial that's over can't be extended, though the day after its last still counts. There's no cap
  on how many extensions it gets, or on their total.
- An extension on the day after the trial's last comes after the changes that took effect that
  morning, and doesn't undo them. Its days wait for a pause that began then, and go before any paid
  or gifted days that were to start then. Like a gift, it ends a failure that stands.
- `subscribe` is accepted at any time. It ends a pause, replaces every waiting change, and undoes a
  cancellation. It's offered only to customers who have no renewal coming.
- Every `change_plan`, up or down, waits for the period's end.
- Changing back to the current plan withdraws a waiting plan change.
- With no days left, a plan change or a cancellation takes effect at once, and a new pause is refused.
- Trial and gift days can be paused too. A `pause` during another pause replaces its end.
- Days that a pause with no end holds have to fit in the calendar if the customer resumes on the
  report's date. So there's no report on them as of 9999-12-31.
- Canceling leaves a pause in place if it holds days, and ends it if it doesn't.
- A canceled customer has to reactivate before changing plan or asking for a pause at the period's
  end. Reactivating doesn't bring back a plan change or a pause that the cancellation replaced. If
  no days are left, it makes a renewal due that day.
- An action isn't offered if it would make the account's days run past the year 9999. A renewal that
  would pay for grace is counted from the grace's first day for that too.
- The plans apply to the whole history, so a plan whose length changes needs a new id.
- There's no report if an entry up to its date names an unknown plan or has the id of a different
  entry, if days or a deadline would run past the year 9999, or if a file has an unknown field.
- If the account's days run past the year 9999 on the report's date, the error names the entry since
  which they haven't fitted. If only passing time made them run over, it names the pause with no end
  that held them then, even if a later entry replaced or ended it. But a payment, a gift or an
  extension whose own days can't fit, or a failure whose deadline can't, is named itself.
