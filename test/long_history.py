#!/usr/bin/env python3
"""Runs the built program on a history that fills the calendar, listed newest first.

The customer renews every month from the year 1 to 9998, billed on the 31st, and each month they
also downgrade, cancel and reactivate. Python's calendar says what the timeline should be.
"""
import calendar
import datetime
import json
import os
import subprocess

billing_dates = [
    datetime.date(year, month, calendar.monthrange(year, month)[1])
    for year in range(1, 9999)
    for month in range(1, 13)
]
one_day = datetime.timedelta(days=1)

history = []
for date in reversed(billing_dates[:-1]):
    payment = {"type": "subscribe", "plan": "pro"} if date == billing_dates[0] else {"type": "renew"}
    events = [payment, {"type": "change_plan", "plan": "basic"}, {"type": "cancel"}, {"type": "reactivate"}]
    history += [{"date": str(date), **event} for event in events]

with open("plans.json", "w") as file:
    json.dump([{"id": "basic", "features": []}, {"id": "pro", "features": ["export"]}], file)
with open("history.json", "w") as file:
    json.dump(history, file)

output = subprocess.run(
    [os.environ["PROGRAM"], "plans.json", "history.json", "--on", str(billing_dates[-1])],
    check=True, capture_output=True, text=True, timeout=120,
).stdout
summary, timeline, entries = output.split("\n\n")

assert f"Next renewal  pro, on {billing_dates[-1]}\n" in summary, summary
assert [row.split()[:5] for row in timeline.splitlines()[2:-1]] == [
    [str(start), str(end - one_day), str((end - start).days), "pro", "payment"]
    for start, end in zip(billing_dates, billing_dates[1:])
]
assert len(entries.splitlines()) == 1 + len(history)
