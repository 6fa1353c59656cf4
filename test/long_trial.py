#!/usr/bin/env python3
"""Runs the built program on a trial that's extended 400,000 times, between 80,000 gifts.

Half of the gifts come before the trial, and half wait behind it. Each extension adds one day, on
the day after the trial's last.
"""
import datetime

from support import report_on

start = datetime.date(1, 1, 1)
gifts, extensions, trial_days = 40_000, 400_000, 14


def months_after(date, months):
    year, month = divmod(date.year * 12 + date.month - 1 + months, 12)
    return date.replace(year=year, month=month + 1)


def days_after(date, days):
    return date + datetime.timedelta(days=days)


trial_start = months_after(start, gifts)
first_end = days_after(trial_start, trial_days)
gifted_days = (months_after(first_end, gifts) - first_end).days
trial_end = days_after(first_end, extensions)

gift = {"date": str(start), "type": "gift", "plan": "basic", "months": 1}
history = [gift] * gifts + [{"date": str(start), "type": "trial", "plan": "pro"}] + [gift] * gifts
history += [
    {"date": str(days_after(first_end, day)), "type": "extend_trial", "days": 1}
    for day in range(extensions)
]

plans = [{"id": "basic", "features": []}, {"id": "pro", "features": [], "trial_days": trial_days}]
summary, timeline, entries = report_on(history[-1]["date"], plans, history)

assert f"Next renewal  pro, on {days_after(trial_end, gifted_days)}\n" in summary, summary
assert [row.split()[:4] for row in timeline.splitlines() if "trial" in row] == [
    [str(trial_start), str(days_after(trial_end, -1)), str(trial_days + extensions), "pro"]
]
assert timeline.count("gift") == 2 * gifts
assert entries.count("added 1 day\n") == extensions
