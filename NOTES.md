# Notes

## Open questions about the spec

- **What if a canceled subscription is charged anyway?** The spec says both that every paid day is
  delivered and that a canceled subscription never renews. The cancellation wins: the renewal is
  refused, gives no days, and is reported as a payment to refund.
- **Should an upgrade start at once?** The spec speaks only of scheduled changes, and of no prices.
  So every plan change, up or down, waits for the period's end, and a day is always delivered on
  the plan that it was bought or given for.
- **Is there a grace period after a missed renewal?** None is given. Access stops on the day that
  the renewal was due, and a late payment buys a whole period from the day that it's made.
- **May a former subscriber who never had a trial take one?** No. A trial starts a subscription
  that renews, so it would be a way around a cancellation.
- **Should a pause change the length of a month that's bought or given during it?** It does, since
  the month is counted from the day that it's then due to start, even if the customer later resumes
  early. So a gift can be 28 days where it would have been 31, or the other way around. It could
  instead be counted as if there were no pause.
- **Should a `resume` on the day that a pause ends by itself withdraw a waiting pause?** It does,
  since the first pause is already over. If a billing system records each automatic return as a
  `resume`, the customer loses the pause that they scheduled, and is billed sooner. It could instead
  be taken as the end of the first pause.
- **Should reactivating bring back a downgrade that the cancellation replaced?** It doesn't. So a
  customer who downgrades, cancels and reactivates renews on their old plan, which may cost more.
- **Does a pause until 9999-12-31 mean a pause with no end?** It's taken as a date, so the days that
  it holds run past the calendar, and there's no report while it lasts. After a gift or a renewal
  during it there's none even once the customer resumes. Nor is there a report as of 9999-12-31 on
  an account whose days are held by a pause with no end.

## Rules that must always hold

1. I get every day that I paid for or was given, once, on the plan that it was for.
2. Pausing never costs me a day.
3. Once I cancel, nothing renews until I myself reactivate or subscribe again.
4. Every date has exactly one answer: the timeline has no gaps and no overlaps.
5. Nobody gets a second trial.
6. A change that I asked for never vanishes: it waits, takes effect, or names what replaced it.
7. An action that I'm offered is one that I can take.

## Other rules

- Dates are whole days, with no time zone. An event happens at the start of its day.
- Entries are numbered from 1 as they're listed, though a JSON error's path counts from 0. They
  happen in order of date, and as they're listed within a date. So a cancellation or a plan change
  on a renewal's day stops or changes that renewal only if it's listed first.
- A blank `id` is the same as none, so such an entry is never taken for a copy of another.
- A month is a calendar month, counted from the day that it's due to start. It becomes a fixed
  number of days when it's bought or given. Periods that follow one another keep their billing day,
  as in January 31, February 28, March 31.
- A gift waits its turn even if it's for a better plan. It puts off the period's end, and so the
  renewal and every waiting change. It never starts or reactivates a subscription.
- A renewal that comes early, or during a pause, is accepted and waits its turn. It buys the plan
  that's waiting, if there is one, and puts off a waiting pause.
- A missed renewal stays due from the day that it was missed, until a gift or a reactivation moves
  it. A reactivation does so even on the day of the cancellation that it undoes.
- A renewal on an account that never had a trial or subscribed is refused and marked for a refund,
  so a history has to be complete.
- `subscribe` is accepted at any time. It ends a pause, replaces every waiting change, and undoes a
  cancellation. It's offered only to customers who have no renewal coming.
- Changing back to the current plan withdraws a waiting plan change.
- With no days left, a plan change or a cancellation takes effect at once, and a new pause is refused.
- Trial and gift days can be paused too. A `pause` during another pause replaces its end.
- Canceling leaves a pause in place if it holds days, and ends it if it doesn't.
- A canceled customer has to reactivate before changing plan or asking for a pause at the period's
  end. Reactivating doesn't bring back the changes that the cancellation replaced. If no days are
  left, it makes a renewal due that day.
- An action isn't offered if it would make the account's days run past the year 9999.
- The plans apply to the whole history, so a plan whose length changes needs a new id.
- There's no report if an entry up to its date names an unknown plan or has the id of a different
  entry, if days would run past the year 9999, or if a file has an unknown field.
