#!/usr/bin/env python3
"""Runs the built program on a billing day that's hidden by short months for 9,997 years.

The customer subscribes on March 31 of the year 1. Each of 49,985 gifts then ends with a month of 30
days or a February, and all of them are moved by a pause and moved back after each. The renewal that
follows has to find the 31st again.
"""
from support import report_on

today = {"date": "0001-03-31"}
history = [{**today, "type": "subscribe", "plan": "pro"}]
for months in [2, 3, 2, 3, 2] * 9997:
    history += [
        {**today, "type": "gift", "plan": "pro", "months": months},
        {**today, "type": "pause", "until": "0001-04-05"},
        {**today, "type": "resume"},
    ]
history.append({**today, "type": "renew"})

plans = [{"id": "pro", "features": []}]
summary, timeline, entries = report_on(today["date"], plans, history)

assert "Next renewal  pro, on 9998-05-31\n" in summary, summary
assert timeline.splitlines()[-2].split()[:3] == ["9998-04-30", "9998-05-30", "31"]
