test "each kind of entry is read" {
  entries = parse(`
    [
      {"date": "2027-01-01", "type": "trial", "plan": "pro"},
      {"date": "2027-01-02", "type": "subscribe", "plan": "basic"},
      {"type": "renew", "date": "2027-01-03", "id": "invoice-7"},
      {"date": "2027-01-04", "type": "gift", "plan": "pro", "months": 3},
      {"date": "2027-01-05", "type": "pause"},
      {"date": "2027-01-06", "type": "pause", "until": "2027-02-01"},
      {"date": "2027-01-07", "type": "resume"},
      {"date": "2027-01-08", "type": "pause_at_period_end", "days": 30},
      {"date": "2027-01-09", "type": "change_plan", "plan": "basic"},
      {"date": "2027-01-10", "type": "cancel"},
      {"date": "2027-01-11", "type": "reactivate"},
      {"date": "2027-01-12", "type": "payment_failed"},
      {"date": "2027-01-13", "type": "extend_trial", "days": 1},
      {"date": "2027-01-14", "type": "extend_trial", "days": 90}
    ]
    `)
  expect entries.map(entry => entry.event) == [
    :trial(OfPlan { plan: "pro" }),
    :subscribe(OfPlan { plan: "basic" }),
    :renew,
    :gift(Gift { plan: "pro", months: 3 }),
    :pause(Pause {}),
    :pause(Pause { until: time.Date.of(2027, 2, 1) }),
    :resume,
    :pause_at_period_end(Break { days: 30 }),
    :change_plan(OfPlan { plan: "basic" }),
    :cancel,
    :reactivate,
    :payment_failed,
    :extend_trial(Extension { days: 1 }),
    :extend_trial(Extension { days: 90 }),
  ]
  expect "{entries[2].date}" == "2027-01-03" and entries[2].id == "invoice-7"
}

test "an entry that could be misread is refused" {
  source = each(
    `[{"date": "2027-02-30", "type": "renew"}]`,
    `[{"type": "renew"}]`,
    `[{"date": "2027-01-01", "type": "pause", "untill": "2027-02-01"}]`,
    `[{"date": "2027-01-01", "type": "refund"}]`,
    `[{"date": "2027-01-01", "type": "renew", "plan": "pro"}]`,
    `[{"date": "2027-01-01", "type": "payment_failed", "plan": "pro"}]`,
    `[{"date": "2027-01-01", "type": "trial", "plan": "pro", "days": 3}]`,
    `[{"date": "2027-01-01", "type": "gift", "plan": "pro", "months": 0}]`,
  )
  expect parse(source) fails json.Error { .. }
}
