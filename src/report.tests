// Reading a report, and how a history is replayed: its order, its ids and its bad entries.
import ./agreement { diary, expect_agreement }
import ./helpers { catalog, change_plan, date, days_after, gift, report_on, subscribe, trial }
import ./histories { Length, Lived, Step, first_day, live }

test "says what may be used on any date" {
  report =
    report_on("2027-01-20", [("2027-01-01", trial("pro")), ("2027-01-10", subscribe("basic"))])
  expect report.may_use("export", date(each("2027-01-01", "2027-01-14")))
  expect not report.may_use("export", date("2027-01-15"))
  expect report.may_use("read", date("2027-02-14"))
  expect report.plan_on(date(each("0000-01-01", "2026-12-31", "2027-02-15", "9999-12-31"))) is none
}

test "an empty history has one span" {
  expect report_on(each("0000-01-01", "9999-12-31"), []).spans().map(span => span.status)
    == [:not_subscribed]
}

test "entries are sorted by date, keep their numbers, and are left out if they're later" {
  report = report_on("2027-02-01", [
    ("2027-02-02", :reactivate),
    ("2027-02-01", :cancel),
    ("2027-02-01", :renew),
    ("2027-01-01", subscribe("pro")),
  ])
  expect report.records.map(record => (record.number, record.outcome, record.needs_refund()))
    == [(4, :accepted, false), (2, :accepted, false), (3, :refused(:canceled), true)]
  expect report.later_entries == 1
  expect report.span_on(date("2027-02-01")).status == :canceled(2)
}

test "an entry that's recorded twice counts once, and its id can't be used for another" {
  first = Entry { date: date("2027-01-01"), event: gift("pro", 1), id: "card-1" }
  report = explain(catalog(), [first, first, Entry { ..first, id: "card-2" }], first.date)
  expect report.records.map(record => record.outcome) == [:accepted, :repeat(1), :accepted]
  expect report.ledger.grants.map(grant => grant.days) == [31, 28]
  expect explain(
    catalog(),
    [first, Entry { ..first, event: gift("pro", 2) }],
    first.date,
  ) fails BadEntry { number: 2, problem: :reused_id(1) }
}

test "an id belongs to the entry that happened first, wherever that's listed" {
  first = Entry { date: date("2027-01-01"), event: gift("pro", 1), id: "card-1" }
  later = Entry { ..first, date: date("2027-01-02") }
  expect explain(catalog(), [later, first], first.date).records.size == 1
  expect explain(catalog(), [later, first], later.date) fails BadEntry {
    number: 1,
    problem: :reused_id(2),
  }
}

test "a history that can't be answered names its entry" {
  expect report_on("2027-01-01", [
    ("2027-01-01", :cancel),
    ("2027-01-01", change_plan("gold")),
  ]) fails BadEntry { number: 2, problem: :unknown_plan("gold") }
  expect report_on("9999-12-31", [("9999-12-01", subscribe("pro"))]) fails BadEntry {
    number: 1,
    problem: :past_calendar,
  }
}

// Lives through a history in any order. It sorts nothing, but reads the whole list every day.
fn relive(listed: [Entry], last: Date) -> Lived {
  var lived = Lived { ..Lived.new(), entries: listed }
  loop {
    for index, entry in listed {
      if entry.date == lived.model.today { lived.play(index + 1, entry) }
    }

    if lived.model.today == last { return lived }
    lived.model.live_a_day()
  }
}

// Where a billing system lists an entry, and where it lists it again, if it does.
type Filing { place: u8, second_place: u8?, has_id: Bool }

fn jumbled(steps: [(Step, Filing)]) -> List<Entry> {
  var filed = List<(u8, Entry)>()
  for index, plain in live(steps.map(step => step.0)).entries {
    filing = steps[index].1
    entry = if filing.has_id { Entry { ..plain, id: "id-{index}" } } else { plain }
    filed.push((filing.place, entry))
    if filing.second_place is some(place) { filed.push((place, entry)) }
  }

  filed.sorted_by(pair => pair.0).map(pair => pair.1)
}

test "agrees with the model on any date, when entries are jumbled and repeated" (
  steps: List<(Step, Filing)>,
  pick: u8,
  days_later: Length,
) {
  listed = jumbled(steps)
  near = if listed.is_empty() { date(first_day) } else { listed[pick % listed.size].date }
  expect_agreement(relive(listed, days_after(near, days_later)))
}

test "a later entry never changes an earlier day" (steps: List<Step>, days: u8) {
  lived = live(steps)
  day = days_after(date(first_day), days)
  expect diary(explain(catalog(), lived.entries, day), day)
    == diary(explain(catalog(), lived.entries, lived.model.today), day)
}
