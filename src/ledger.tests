fn gift(days: Days) -> Grant { Grant { entry: 1, source: :gift, plan: "basic", days } }

test "grants are delivered in turn, and a wait uses none of their days" {
  var ledger = Ledger.new()
  ledger.wait(0, :not_subscribed)
  ledger.add(gift(30))
  ledger.add(gift(5))
  ledger.deliver(10)
  ledger.wait(100, :paused(3))
  expect (ledger.days_left, ledger.days_owed(0), ledger.days_owed(1)) == (25, 20, 5)

  ledger.deliver(1000)
  ledger.deliver(1000)
  expect (ledger.days_left, ledger.days_owed(0), ledger.days_owed(1)) == (0, 0, 0)
  expect ledger.timeline.spans[1..].map(span => (span.end, span.status))
    == [(10, :access(0)), (100, :paused(3)), (120, :access(0)), (125, :access(1))]
}
