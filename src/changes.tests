fn queue_of(changes: [Change]) -> Queue {
  var queue = Queue.new()
  for index, change in changes { queue.add(Request { entry: index + 1, change }) }
  queue
}

test "a plan change and a pause wait side by side, and each replaces its own kind" {
  queue = queue_of([:switch("basic"), :pause(10), :switch("yearly"), :pause(20)])
  expect queue.waiting.map(request => request.change) == [:switch("yearly"), :pause(20)]
  expect queue.fates == Map.of_pairs([(1, Fate.replaced(3)), (2, Fate.replaced(4))])
}

test "a cancellation replaces everything" {
  queue = queue_of([:switch("basic"), :pause(10), :cancel])
  expect queue.waiting == [Request { entry: 3, change: :cancel }]
  expect queue.fates == Map.of_pairs([(1, Fate.replaced(3)), (2, Fate.replaced(3))])
}

test "settling one change leaves the others waiting" {
  var queue = queue_of([:switch("basic"), :pause(10)])
  expect queue.settle(:cancel, :withdrawn(3)) is none
  expect queue.settle(:pause, :withdrawn(3)) == Request { entry: 2, change: :pause(10) }
  expect queue.waiting == [Request { entry: 1, change: :switch("basic") }]
  expect queue.fates == Map.of_pairs([(2, Fate.withdrawn(3))])
}
