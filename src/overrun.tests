// When an account's days run past the year 9999, and which entry is named then.
import time { Date }
import ./helpers {
  catalog, date, days_after, every_run, expect_lines, pause, pause_later, pause_until, report_on,
  subscribe, trial,
}
import ./history { Entry, Event, Pause }
import ./report { BadEntry }

test "no day is dropped at the calendar's end" {
  start = ("9999-11-01", subscribe("pro"))
  report = report_on("9999-11-02", [start, ("9999-11-02", pause_until("9999-12-02"))])
  expect report.may_use("read", date("9999-12-30"))
    and not report.may_use("read", date("9999-12-31"))
  late = each(pause_until("9999-12-03"), pause_later(31))
  expect report_on("9999-11-02", [start, ("9999-11-02", late)]) fails BadEntry {
    number: 2,
    problem: :past_calendar,
  }
}

test "a pause with no end holds days for millennia, until they don't fit in the calendar" {
  held = [
    ("2027-01-01", subscribe("yearly")),
    ("2027-01-01", each(pause(), pause_until("9999-12-31"))),
    ("5000-01-01", Event.renew),
    ("9990-01-01", Event.renew),
  ]
  resumed = report_on("9993-01-01", held + [("9993-01-01", Event.resume)])

  // The last was bought as the year 9992.
  expect resumed.account.ledger.days_left == 365 + 365 + 366
  expect resumed.next_renewal()?.due == date("9996-01-02")
  expect report_on("9997-01-01", held + [("9997-01-01", Event.renew)]) fails BadEntry {
    number: 5,
    problem: :past_calendar,
  }
}

test "a pause that held its days for too long is named, and not the resume that ends it" {
  held = [("2027-01-01", subscribe("pro")), ("2027-01-10", pause())]
  expect_lines("9999-12-09", held + [("9999-12-09", Event.resume)], [
    "Days left 22",
    "Next renewal pro, on 9999-12-31",
  ])

  expect report_on("9999-12-10", held + [("9999-12-10", Event.resume)]) fails BadEntry {
    number: 2,
    problem: :past_calendar,
  }
}

type Length = Int where 1 <= it <= 60

// Each of these can be played however late it is. A payment that can't is named for itself.
type Move =
  | pause_until(days_before_last: Length)
  | pause
  | pause_later(Length)
  | resume
  | cancel
  | reactivate

const last_day = "9999-12-31"

fn Move.event(self) -> Event {
  match self {
    :pause_until(days) => :pause(Pause { until: date(last_day).plus_days(-days) })
    :pause => pause()
    :pause_later(days) => pause_later(days)
    :resume => :resume
    :cancel => :cancel
    :reactivate => :reactivate
  }
}

// Goes through the reports just before and just after each entry, and the one on `today`, to find
// what followed the last of them that could be made.
fn culprit(listed: [Entry], today: Date) -> Size? {
  var moments = List<(Size, Date)>()
  for at, entry in listed { moments.extend([(at, entry.date), (at + 1, entry.date)]) }
  moments.push((listed.size, today))

  for at, (count, day) in reverse moments {
    sound = report.explain(catalog(), listed[..count], day) catch _ { continue }
    (next_count, _) = try moments.get(at + 1)
    if next_count > count { return next_count }

    // Only time came next, so a pause that never ends was holding the days.
    :paused(entry) = sound.span_on(date(last_day)).status else panic("nothing holds them")
    return entry
  }

  panic("an empty history has a report")
}

fn expect_culprit(first: Event, steps: [(Size, Move)], today: Date) {
  var listed: List<Entry> = [Entry { date: date("9999-11-01"), event: first }]
  for (days, move) in steps {
    day = listed[listed.size - 1].date.plus_days(days) else break
    if day <= today { listed.push(Entry { date: day, event: move.event() }) }
  }

  if culprit(listed, today) is some(number) {
    expected = BadEntry { number, problem: :past_calendar }
    _ = report.explain(catalog(), listed, today) catch BadEntry(bad) {
      expect bad == expected
      return
    }

    panic("there's a report")
  }
}

test "the entry that's named is the one since which the days haven't fitted" (
  steps: List<(Length, Move)>,
  days_before_last: Length,
) {
  today = days_after(date(last_day), 1 - days_before_last)
  expect_culprit(subscribe("pro"), steps.map(((days, move)) => (Size(days - 1), move)), today)
}

test "the right entry is named after every short run of pauses and returns" {
  first = each(subscribe("pro"), trial("pro"))
  today = date(each("9999-12-10", last_day))
  moves: List<Move> = [
    :pause_until(1),
    :pause_until(20),
    :pause,
    :pause_later(45),
    :resume,
    :cancel,
  ]
  waits: List<Size> = [0, 5, 35]
  steps = waits.flat_map(days => moves.map(move => (days, move)))
  for run in every_run([steps, steps, steps]) { expect_culprit(first, run, today) }
}
