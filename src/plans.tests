test "a plan is monthly and has no trial unless it says otherwise" {
  catalog = parse(`
    [
      {"id": "basic", "features": ["read"]},
      {"id": "pro", "features": ["read", "export"], "months": 12, "trial_days": 14}
    ]
    `)
  expect catalog.plans.values() == [
    Plan { id: "basic", features: ["read"], months: 1, trial_days: none },
    Plan { id: "pro", features: ["read", "export"], months: 12, trial_days: 14 },
  ]
}

test "two plans can't share an id" {
  expect parse(
    `[{"id": "a", "features": []}, {"id": "a", "features": ["read"]}]`
  ) fails RepeatedPlan { id: "a" }
}

test "a misspelled field or an empty period is refused" {
  field = each(`"month": 12`, `"months": 0`, `"trial_days": 0`)
  expect parse(`[{"id": "a", "features": [], ` + field + "}]") fails json.Error { .. }
}

test "a plan has from 0 to 27 days of grace, and none unless it says so" {
  (field, days) = each(("", 0), (`, "grace_days": 0`, 0), (`, "grace_days": 27`, 27))
  expect parse(`[{"id": "a", "features": []` + field + "}]").plans.get("a")?.grace_days == days
}

test "any other days of grace are refused" {
  days = each("-1", "28", "1.5", `"7"`, "null")
  expect parse(`[{"id": "a", "features": [], "grace_days": ` + days + "}]") fails json.Error { .. }
}
