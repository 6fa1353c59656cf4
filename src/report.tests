import ./agreement { diary, expect_agreement }
import ./describe
import ./helpers {
  catalog, change_plan, date, days_after, gift, pause, pause_later, pause_until, report_on,
  subscribe, trial, unpadded,
}
import ./histories { Length, Lived, Step, first_day, live }
import ./history { Event }

test "says what may be used on any date" {
  report =
    report_on("2027-01-20", [("2027-01-01", trial("pro")), ("2027-01-10", subscribe("basic"))])
  expect report.may_use("export", date(each("2027-01-01", "2027-01-14")))
  expect not report.may_use("export", date("2027-01-15"))
  expect report.may_use("read", date("2027-02-14"))
  expect report.plan_on(date(each("0000-01-01", "2026-12-31", "2027-02-15", "9999-12-31"))) is none
}

test "an empty history has one span" {
  expect report_on(each("0000-01-01", "9999-12-31"), []).spans().map(span => span.status)
    == [:not_subscribed]
}

test "entries are sorted by date, keep their numbers, and are left out if they're later" {
  report = report_on("2027-02-01", [
    ("2027-02-02", :reactivate),
    ("2027-02-01", :cancel),
    ("2027-02-01", :renew),
    ("2027-01-01", subscribe("pro")),
  ])
  expect report.records.map(record => (record.number, record.outcome, record.needs_refund()))
    == [(4, :accepted, false), (2, :accepted, false), (3, :refused(:canceled), true)]
  expect report.later_entries == 1
  expect report.span_on(date("2027-02-01")).status == :canceled(2)
}

test "an entry that's recorded twice counts once, and its id can't be used for another" {
  first = Entry { date: date("2027-01-01"), event: gift("pro", 1), id: "card-1" }
  report = explain(catalog(), [first, first, Entry { ..first, id: "card-2" }], first.date)
  expect report.records.map(record => record.outcome) == [:accepted, :repeat(1), :accepted]
  expect report.ledger.grants.map(grant => grant.days) == [31, 28]
  expect explain(
    catalog(),
    [first, Entry { ..first, event: gift("pro", 2) }],
    first.date,
  ) fails BadEntry { number: 2, problem: :reused_id(1) }
}

test "an id belongs to the entry that happened first, wherever that's listed" {
  first = Entry { date: date("2027-01-01"), event: gift("pro", 1), id: "card-1" }
  later = Entry { ..first, date: date("2027-01-02") }
  expect explain(catalog(), [later, first], first.date).records.size == 1
  expect explain(catalog(), [later, first], later.date) fails BadEntry {
    number: 1,
    problem: :reused_id(2),
  }
}

test "a history that can't be answered names its entry" {
  expect report_on("2027-01-01", [
    ("2027-01-01", :cancel),
    ("2027-01-01", change_plan("gold")),
  ]) fails BadEntry { number: 2, problem: :unknown_plan("gold") }
  expect report_on("9999-12-31", [("9999-12-01", subscribe("pro"))]) fails BadEntry {
    number: 1,
    problem: :past_calendar,
  }
}

test "no day is dropped at the calendar's end" {
  start = ("9999-11-01", subscribe("pro"))
  report = report_on("9999-11-02", [start, ("9999-11-02", pause_until("9999-12-02"))])
  expect report.may_use("read", date("9999-12-30"))
    and not report.may_use("read", date("9999-12-31"))
  late = each(pause_until("9999-12-03"), pause_later(31))
  expect report_on("9999-11-02", [start, ("9999-11-02", late)]) fails BadEntry {
    number: 2,
    problem: :past_calendar,
  }
}

test "gifts and pauses put off the next renewal, which is on the plan that's waiting" {
  report = report_on("2027-01-20", [
    ("2027-01-01", subscribe("pro")),
    ("2027-01-05", change_plan("basic")),
    ("2027-01-06", gift("pro", 1)),
    ("2027-01-10", pause_until("2027-01-25")),
    ("2027-01-11", pause_later(10)),
  ])
  expect report.period_end() == date("2027-03-16")
  expect report.next_renewal() == Renewal { plan: "basic", due: date("2027-03-26") }
}

test "a missed renewal stays due from the day that it was missed" {
  report = report_on("2027-06-01", [
    ("2027-01-01", subscribe("pro")),
    ("2027-05-01", change_plan("basic")),
  ])
  expect report.next_renewal() == Renewal { plan: "basic", due: date("2027-02-01") }
  expect report.period_end() is none
}

test "reactivating makes a renewal due that day, even on the day of the cancellation" {
  report = report_on("2027-06-01", [
    ("2027-01-01", subscribe("pro")),
    (each("2027-04-30", "2027-05-01"), :cancel),
    ("2027-05-01", :reactivate),
  ])
  expect report.next_renewal() == Renewal { plan: "pro", due: date("2027-05-01") }
}

test "a pause with no end leaves the renewal without a date, and a cancellation removes it" {
  start = ("2027-01-01", subscribe("pro"))
  expect report_on("2027-01-20", [start, ("2027-01-10", pause())]).next_renewal()
    == Renewal { plan: "pro", due: none }
  expect report_on("2027-01-20", [start, ("2027-01-10", :cancel)]).next_renewal() is none
}

// Lives through a history in any order. It sorts nothing, but reads the whole list every day.
fn relive(listed: [Entry], last: Date) -> Lived {
  var lived = Lived { ..Lived.new(), entries: listed }
  loop {
    for index, entry in listed {
      if entry.date == lived.model.today { lived.play(index + 1, entry) }
    }

    if lived.model.today == last { return lived }
    lived.model.live_a_day()
  }
}

// Where a billing system lists an entry, and where it lists it again, if it does.
type Filing { place: u8, second_place: u8?, has_id: Bool }

fn jumbled(steps: [(Step, Filing)]) -> List<Entry> {
  var filed = List<(u8, Entry)>()
  for index, plain in live(steps.map(step => step.0)).entries {
    filing = steps[index].1
    entry = if filing.has_id { Entry { ..plain, id: "id-{index}" } } else { plain }
    filed.push((filing.place, entry))
    if filing.second_place is some(place) { filed.push((place, entry)) }
  }

  filed.sorted_by(pair => pair.0).map(pair => pair.1)
}

test "agrees with the model on any date, when entries are jumbled and repeated" (
  steps: List<(Step, Filing)>,
  pick: u8,
  days_later: Length,
) {
  listed = jumbled(steps)
  near = if listed.is_empty() { date(first_day) } else { listed[pick % listed.size].date }
  expect_agreement(relive(listed, days_after(near, days_later)))
}

test "a later entry never changes an earlier day" (steps: List<Step>, days: u8) {
  lived = live(steps)
  day = days_after(date(first_day), days)
  expect diary(explain(catalog(), lived.entries, day), day)
    == diary(explain(catalog(), lived.entries, lived.model.today), day)
}

test "a later report never changes a fate" (steps: List<Step>, days: u8) {
  lived = live(steps)
  day = min(days_after(date(first_day), days), lived.model.today)
  later = explain(catalog(), lived.entries, lived.model.today).account.queue
  for entry, fate in explain(catalog(), lived.entries, day).account.queue.fates {
    expect later.fates.get(entry) == fate
  }
}

test "every action that's offered is then accepted" (steps: List<Step>) {
  lived = live(steps)
  today = lived.model.today
  for action in explain(catalog(), lived.entries, today).actions() {
    report =
      explain(catalog(), lived.entries + [Entry { date: today, event: action.event() }], today)
    expect report.records.last()?.outcome == :accepted
  }
}

test "a renewal that's paid when it's due leaves no unpaid day" (steps: List<Step>) {
  lived = live(steps)
  renewal = explain(catalog(), lived.entries, lived.model.today).next_renewal() else return
  due = max(renewal.due else return, lived.model.today)
  report = explain(catalog(), lived.entries + [Entry { date: due, event: :renew }], due)
  expect report.plan_on(due)?.id == renewal.plan
  expect report.span_on(due).status == :access(report.ledger.grants.size - 1)
}

test "a pause with no end holds days for millennia, until they don't fit in the calendar" {
  held = [
    ("2027-01-01", subscribe("yearly")),
    ("2027-01-01", each(pause(), pause_until("9999-12-31"))),
    ("5000-01-01", Event.renew),
    ("9990-01-01", Event.renew),
  ]
  resumed = report_on("9993-01-01", held + [("9993-01-01", Event.resume)])

  // The last was bought as the year 9992.
  expect resumed.account.ledger.days_left == 365 + 365 + 366
  expect resumed.next_renewal()?.due == date("9996-01-02")
  expect report_on("9997-01-01", held + [("9997-01-01", Event.renew)]) fails BadEntry {
    number: 5,
    problem: :past_calendar,
  }
}

// Returns the words of a report on these entries, with another id for the plan pro.
fn described_as(id: Str, listed: [Entry], today: Date) -> Text {
  renamed = Catalog.new(catalog().plans
    .values()
    .map(plan => if plan.id == "pro" { Plan { ..plan, id } } else { plan }))
  describe.text(
    explain(
      renamed,
      listed.map(entry => Entry {
        ..entry,
        event: match entry.event {
          :trial(named) if named.plan == "pro" => trial(id)
          :subscribe(named) if named.plan == "pro" => subscribe(id)
          :change_plan(named) if named.plan == "pro" => change_plan(id)
          :gift(given) if given.plan == "pro" => gift(id, given.months)
          else => entry.event
        },
      }),
      today,
    )
  )
}

test "wherever a report names a plan, its id is in quotes just if it's none or blank" (
  steps: List<Step>,
) {
  lived = live(steps)
  marked = described_as("PLAN", lived.entries, lived.model.today)
  names: List<(Str, Str)> = [
    ("none", `"none"`),
    ("", `""`),
    (" ", `" "`),
    ("\u{200B}", "\"\u{200B}\""),
    ("None", "None"),
    ("none of it", "none of it"),
  ]
  for (id, name) in names {
    expect unpadded(described_as(id, lived.entries, lived.model.today))
      == unpadded(marked.replace("PLAN", name))
  }
}
