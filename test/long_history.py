#!/usr/bin/env python3
"""Runs the built program on a history that fills the calendar, listed newest first.

The customer renews every month from the year 1 to 9998, billed on the 31st, and each month they
also downgrade, cancel and reactivate. Python's calendar says what the timeline should be.
"""
import datetime

from support import month_ends, report_on

billing_dates = month_ends()
one_day = datetime.timedelta(days=1)

history = []
for date in reversed(billing_dates[:-1]):
    payment = {"type": "subscribe", "plan": "pro"} if date == billing_dates[0] else {"type": "renew"}
    events = [payment, {"type": "change_plan", "plan": "basic"}, {"type": "cancel"}, {"type": "reactivate"}]
    history += [{"date": str(date), **event} for event in events]

plans = [{"id": "basic", "features": []}, {"id": "pro", "features": ["export"]}]
summary, timeline, entries = report_on(billing_dates[-1], plans, history)

assert f"Next renewal  pro, on {billing_dates[-1]}\n" in summary, summary
assert [row.split()[:5] for row in timeline.splitlines()[2:-1]] == [
    [str(start), str(end - one_day), str((end - start).days), "pro", "payment"]
    for start, end in zip(billing_dates, billing_dates[1:])
]
assert len(entries.splitlines()) == 1 + len(history)
