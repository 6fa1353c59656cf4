# Notes

## Open questions about the spec

- **What if a canceled subscription is charged anyway?** The spec says both that every paid day is
  delivered and that a canceled subscription never renews. The cancellation wins: the renewal is
  refused, gives no days, and is reported as a payment to refund.
- **Should an upgrade start at once?** The spec speaks only of scheduled changes, and of no prices.
  So every plan change, up or down, waits for the period's end, and a day is always delivered on
  the plan that it was bought or given for.
- **Is there a grace period after a missed renewal?** None is given. Access stops on the day that
  the renewal was due, and a late payment buys a whole period from the day that it's made.
- **May a former subscriber who never had a trial take one?** No. A trial starts a subscription
  that renews, so it would be a way around a cancellation.

## Rules that must always hold

1. I get every day that I paid for or was given, once, on the plan that it was for.
2. Pausing never costs me a day.
3. Once I cancel, nothing renews until I myself reactivate or subscribe again.
4. Every date has exactly one answer: the timeline has no gaps and no overlaps.
5. Nobody gets a second trial.
6. A change that I asked for never vanishes: it waits, takes effect, or names what replaced it.
7. An action that I'm offered is one that I can take.
