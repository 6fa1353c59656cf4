// A report's words and layout.
import ./helpers {
  catalog, change_plan, date, entries, gift, pause, pause_later, pause_until, subscribe, text_on,
  trial, unpadded,
}
import ./histories { Step, live }
import ./history { Entry }
import ./plans { Catalog, Plan }

test "explains a lost access" {
  described = text_on("2027-04-10", [
    ("2027-01-01", trial("pro")),
    ("2027-01-15", :renew),
    ("2027-01-20", change_plan("basic")),
    ("2027-01-25", pause_until("2027-02-04")),
    ("2027-02-10", :cancel),
    ("2027-02-12", gift("basic", 1)),
    ("2027-02-25", :renew),
    ("2027-04-01", trial("yearly")),
    ("2027-05-01", :reactivate),
  ])
  expect described == """
    Date          2027-04-10
    Access        none: canceled (entry 5)
    May use       nothing
    Days left     0
    Next renewal  none, since it's canceled
    Actions       subscribe to basic
                  subscribe to pro
                  subscribe to yearly
                  reactivate

    From        To          Days  Access  Why
    ...         2026-12-31        none    not subscribed
    2027-01-01  2027-01-14    14  pro     trial (entry 1)
    2027-01-15  2027-01-24    10  pro     payment (entry 2)
    2027-01-25  2027-02-03    10  none    paused (entry 4)
    2027-02-04  2027-02-24    21  pro     payment (entry 2)
    2027-02-25  2027-03-24    28  basic   gift (entry 6)
    2027-03-25  ...               none    canceled (entry 5)

    Entry  Date        Event                    Outcome
        1  2027-01-01  start a trial of pro     added 14 days
        2  2027-01-15  renew                    added 31 days
        3  2027-01-20  change to basic          replaced by entry 5
        4  2027-01-25  pause until 2027-02-04   done
        5  2027-02-10  cancel                   took effect on 2027-03-25
        6  2027-02-12  gift 1 month of basic    added 28 days
        7  2027-02-25  renew                    REFUND DUE: the subscription is canceled
        8  2027-04-01  start a trial of yearly  refused: the account has already had its trial

    Left out: 1 entry after 2027-04-10

    """
}

test "lists the changes that are waiting" {
  described = text_on("2027-01-20", [
    ("2027-01-01", subscribe("pro")),
    ("2027-01-05", change_plan("basic")),
    ("2027-01-06", pause_later(10)),
  ])
  expect described.contains(
    "May use       read, export\nDays left     12\nNext renewal  basic, on 2027-02-11\n"
  )
  expect described.contains("""
    Entry  Waiting for the period's end, on 2027-02-01
        2  change to basic
        3  pause for 10 days
    """)
  expect described.contains("pause for 10 days at the period's end  waiting\n")
}

test "says when a renewal is overdue or has no date" {
  start = ("2027-01-01", subscribe("pro"))
  expect text_on("2027-02-01", [start])
    .contains("pro, on 2027-02-01\nActions       pay the renewal\n")
  expect text_on("2027-02-02", [start]).contains("pro, overdue since 2027-02-01\n")
  expect text_on("2027-02-02", [start, ("2027-01-02", pause())])
    .contains("pro, on a date that's set when the customer resumes\n")
}

test "names the entry that settled each change, and the one that a repeat copies" {
  var listed = entries([
    ("2027-01-01", subscribe("pro")),
    ("2027-01-02", change_plan("yearly")),
    ("2027-01-03", change_plan("pro")),
    ("2027-01-04", change_plan("basic")),
    ("2027-01-05", :renew),
  ])
  listed[4].id = "invoice-1"
  listed.push(listed[4])
  expect text(report.explain(catalog(), listed, date("2027-01-05"))).ends_with("""
    Entry  Date        Event             Outcome
        1  2027-01-01  subscribe to pro  added 31 days
        2  2027-01-02  change to yearly  withdrawn by entry 3
        3  2027-01-03  change to pro     done
        4  2027-01-04  change to basic   took effect with the renewal in entry 5
        5  2027-01-05  renew             added 28 days
        6  2027-01-05  renew             ignored: it repeats entry 5

    """)
}

test "gives no date for the period's end during a pause with no end" {
  expect text_on("2027-01-20", [
    ("2027-01-01", subscribe("pro")),
    ("2027-01-02", pause()),
    ("2027-01-03", :cancel),
  ]).contains("Waiting for the period's end, after the customer resumes\n    3  cancel\n")
}

test "doesn't call a customer who never subscribed canceled" {
  expect text_on("2027-01-20", [("2027-01-01", gift("pro", 1))]).contains("Next renewal  none\n")
}

test "a plan called none, or with a blank id, isn't taken for no access" {
  id = each("none", "", " ")
  only = Catalog.new([Plan { id, features: ["read"] }])
  explained = report.explain(only, entries([("2027-01-01", subscribe(id))]), date("2027-01-02"))
  described = text(explained)
  name = "\"{id}\""
  expect described.contains("Access        {name}: payment (entry 1)\n")
  expect described.contains("Next renewal  {name}, on 2027-02-01\n")
  expect described.contains("2026-12-31        none    not subscribed\n")
  expect described.contains("2027-01-31    31  {name.pad_end(6)}  payment (entry 1)\n")
  expect described.contains("...               none    renewal not paid\n")
  expect described.ends_with("subscribe to {name}  added 31 days\n")

  // A caller still gets the id itself.
  expect explained.plan_on(explained.date)?.id == id and explained.next_renewal()?.plan == id
}

// Returns the words of a report on these entries, with another id for the plan pro.
fn described_as(id: Str, listed: [Entry], today: Date) -> Text {
  renamed = Catalog.new(catalog().plans
    .values()
    .map(plan => if plan.id == "pro" { Plan { ..plan, id } } else { plan }))
  text(
    report.explain(
      renamed,
      listed.map(entry => Entry {
        ..entry,
        event: match entry.event {
          :trial(named) if named.plan == "pro" => trial(id)
          :subscribe(named) if named.plan == "pro" => subscribe(id)
          :change_plan(named) if named.plan == "pro" => change_plan(id)
          :gift(given) if given.plan == "pro" => gift(id, given.months)
          else => entry.event
        },
      }),
      today,
    )
  )
}

test "wherever a report names a plan, its id is in quotes just if it's none or blank" (
  steps: List<Step>,
) {
  lived = live(steps)
  marked = described_as("PLAN", lived.entries, lived.model.today)
  names: List<(Str, Str)> = [
    ("none", `"none"`),
    ("", `""`),
    (" ", `" "`),
    ("\u{200B}", "\"\u{200B}\""),
    ("None", "None"),
    ("none of it", "none of it"),
  ]
  for (id, name) in names {
    expect unpadded(described_as(id, lived.entries, lived.model.today))
      == unpadded(marked.replace("PLAN", name))
  }
}
