// These tests run the real main on a simulated machine.
import server/scenarios { CommandResult, run_command, write_file }

const sample_plans: [u8] = embed "../samples/plans.json"
const sample_history: [u8] = embed "../samples/history.json"
const sample_report: [u8] = embed "../samples/report.txt"

fn with_samples(scene: fn()) {
  scenarios.run(main, autostart: false, () => {
    write_file("plans", sample_plans)
    write_file("history", sample_history)
    scene()
  })
}

test "explains the sample" with scenarios {
  with_samples(() => {
    expect run_command("plans history --on 2027-03-01")
      == CommandResult { stdout: sample_report.utf8_lossy() }
  })
}

test "reports on today unless it's given a date" with scenarios {
  with_samples(() => {
    expect run_command("plans history")
      == run_command("plans history --on {time.date(Clock.now())}")
  })
}

test "a mistake in a file exits with 1, and says where it is" with scenarios {
  with_samples(() => {
    write_file("twice", `[{"id": "a", "features": []}, {"id": "a", "features": []}]`)
    expect run_command("twice history")
      == CommandResult { exit_code: 1, stderr: "access: twice: two plans have the id a\n" }

    write_file("gold", `[{"date": "2027-01-01", "type": "subscribe", "plan": "gold"}]`)
    expect run_command("plans gold --on 2027-01-01") == CommandResult {
      exit_code: 1,
      stderr: "access: gold: entry 1: there's no plan with the id gold\n",
    }

    write_file("cut", `[{"date"`)
    expect run_command("plans cut")
      == CommandResult { exit_code: 1, stderr: "access: cut: must be JSON, but ends too soon\n" }
  })
}

test "a history that can't be answered exits with 1, and says why" with scenarios {
  (source, message) = each(
    (
      `[{"date": "2027-01-01", "type": "renew", "id": "a"}, {"date": "2027-01-02", "type": "renew", "id": "a"}]`,
      "entry 2: it has the id of entry 1, but isn't the same",
    ),
    (
      `[{"date": "9999-12-01", "type": "subscribe", "plan": "pro"}]`,
      "entry 1: its days would run past the year 9999",
    ),
    (
      `[{"date": "9999-12-30", "type": "trial", "plan": "pro"}, {"date": "9999-12-31", "type": "renew"}]`,
      "entry 2: its days would run past the year 9999",
    ),
    (
      `[{"date": "9999-12-30", "type": "trial", "plan": "pro"}]`,
      "entry 1: its days would run past the year 9999",
    ),
  )
  with_samples(() => {
    write_file("history", source)
    expect run_command("plans history --on 9999-12-31")
      == CommandResult { exit_code: 1, stderr: "access: history: {message}\n" }
  })
}

test "days that run past the calendar name the entry since which they haven't fitted"
    with scenarios {
  (later, day) = each(
    (
      `{"date": "2027-01-10", "type": "pause", "until": "9999-12-30"}, {"date": "2027-01-12", "type": "cancel"}`,
      "2027-01-20",
    ),
    (
      `{"date": "2027-01-05", "type": "pause_at_period_end", "days": 3000000}, {"date": "2027-01-10", "type": "pause", "until": "2027-01-25"}`,
      "2027-01-20",
    ),
    (`{"date": "2027-01-10", "type": "pause"}`, "9999-12-31"),
  )
  first = `{"date": "2027-01-01", "type": "subscribe", "plan": "pro"}`
  with_samples(() => {
    write_file("history", "[{first}, {later}]")
    expect run_command("plans history --on {day}") == CommandResult {
      exit_code: 1,
      stderr: "access: history: entry 2: its days would run past the year 9999\n",
    }
  })
}

test "a failure a day early leaves no report if its deadline is past the year 9999" with scenarios {
  with_samples(() => {
    write_file(
      "history",
      `
        [
          {"date": "9999-11-24", "type": "subscribe", "plan": "pro"},
          {"date": "9999-12-23", "type": "payment_failed"}
        ]
        `,
    )
    result = run_command("plans history --on 9999-12-23")
    expect result.exit_code == 0
    expect result.stdout.ends_with("2  9999-12-23  payment failed    grace: pay by 9999-12-31\n")

    write_file(
      "history",
      `
        [
          {"date": "9999-11-25", "type": "subscribe", "plan": "pro"},
          {"date": "9999-12-24", "type": "payment_failed"}
        ]
        `,
    )
    expect run_command("plans history --on 9999-12-24") == CommandResult {
      exit_code: 1,
      stderr: "access: history: entry 2: its days would run past the year 9999\n",
    }
  })
}

test "an extension that isn't of 1 to 90 days is a mistake in the file" with scenarios {
  days = each(`, "days": 0`, `, "days": 91`, `, "days": -1`, `, "days": 1.5`, `, "days": null`, "")
  with_samples(() => {
    trial = `{"date": "2027-01-01", "type": "trial", "plan": "pro"}`
    write_file(
      "history",
      "[{trial}, \{\"date\": \"2027-01-10\", \"type\": \"extend_trial\"{days}}]",
    )
    result = run_command("plans history --on 2027-01-10")
    expect result.exit_code == 1 and result.stdout == "" and result.stderr.contains("days")
  })
}

test "entries with a blank id all count, as they do without one" with scenarios {
  (first, second) = each(
    (`"type": "gift", "plan": "pro", "months": 1`, `"type": "gift", "plan": "pro", "months": 1`),
    (`"type": "subscribe", "plan": "pro"`, `"type": "renew"`),
  )
  id = each(`"id": ""`, `"id": "  "`)
  with_samples(() => {
    entries = [first, second].map(event => "\{\"date\": \"2027-01-01\", {id}, {event}}")
    write_file("history", "[{entries.join(", ")}]")
    expect run_command("plans history --on 2027-01-01").stdout.contains("Days left     59\n")
  })
}

test "a missing file or a wrong option exits with 2" with scenarios {
  with_samples(() => {
    expect run_command(each("plans x", "x history"))
      == CommandResult { exit_code: 2, stderr: "access: \"x\": no such file or folder\n" }
    expect run_command("plans history --on 2027-02-30").exit_code == 2
  })
}

test "a name can't send control characters to the terminal" with scenarios {
  with_samples(() => {
    write_file("plans", `[{"id": "a\u001b[2J", "features": ["b\u001b[2J"]}]`)
    write_file("history", `[{"date": "2027-01-01", "type": "subscribe", "plan": "a\u001b[2J"}]`)
    result = run_command("plans history --on 2027-01-01")
    expect result.exit_code == 0 and not result.stdout.bytes.has(0x1b)
  })
}
