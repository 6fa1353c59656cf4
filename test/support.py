"""What the long_*.py scripts share. This has no #! line, so it isn't run as a script itself."""
import calendar
import datetime
import json
import os
import subprocess


def report_on(date, plans, history):
    """Runs the built program, and returns its report's summary, timeline and entries."""
    with open("plans.json", "w") as file:
        json.dump(plans, file)
    with open("history.json", "w") as file:
        json.dump(history, file)

    output = subprocess.run(
        [os.environ["PROGRAM"], "plans.json", "history.json", "--on", str(date)],
        check=True, capture_output=True, text=True, timeout=120,
    ).stdout
    summary, timeline, entries = output.split("\n\n")
    return summary, timeline, entries


def month_ends():
    """Returns the last day of every month from the year 1 to 9998."""
    return [
        datetime.date(year, month, calendar.monthrange(year, month)[1])
        for year in range(1, 9999)
        for month in range(1, 13)
    ]
