#!/usr/bin/env python3
"""Runs the built program on a history that fills the calendar with grace periods.

The customer is billed on the 31st from the year 1 to 9998. Every renewal fails three times, and is
paid three days late. Python's calendar says what the timeline should be.
"""
import datetime

from support import month_ends, report_on

billing_dates = month_ends()
one_day = datetime.timedelta(days=1)

history = [{"date": str(billing_dates[0]), "type": "subscribe", "plan": "pro"}]
expected = []
for start, end in zip(billing_dates[1:], billing_dates[2:]):
    paid = start + 3 * one_day
    history += [{"date": str(start + days * one_day), "type": "payment_failed"} for days in range(3)]
    history.append({"date": str(paid), "type": "renew"})
    expected.append([str(start), str(paid - one_day), "3", "pro", "grace"])
    expected.append([str(paid), str(end - one_day), str((end - paid).days), "pro", "payment"])

plans = [{"id": "pro", "features": ["export"], "grace_days": 7}]
summary, timeline, entries = report_on(billing_dates[-1], plans, history)

assert f"Next renewal  pro, on {billing_dates[-1]}\n" in summary, summary
assert [row.split()[:5] for row in timeline.splitlines()[3:-1]] == expected
assert entries.count("after 3 days of grace") == len(billing_dates) - 2
