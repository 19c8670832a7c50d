// The claims take the rate of fading from the code, so this is what holds it to NOTES.md.
test "an edit counts half as much after 14 more, and not before" {
  var history = EditHistory.new(2)
  history.record_edit(0)
  expect history.counts == [1.0, 0.0, 0.0]
  for _ in 0..13 { history.record_edit(1) }
  expect history.counts[0] > 0.5
  history.record_edit(1)
  expect history.counts[0] <= 0.5
}

test "the places share one more edit between them" {
  var history = EditHistory.new(3)
  expect history.weights() == [0.25, 0.25, 0.25, 0.25]
  history.record_edit(2)
  expect history.weights() == [0.25, 0.25, 1.25, 0.25]
}

test "each repeat weighs as much as a fresh edit, doesn't fade and makes nothing fade" {
  var history = EditHistory.new(3)
  history.record_edit(0)
  for _ in 0..4 { history.record_edit(3, is_in_group: true) }
  expect history.weights() == [0.95 + 0.25, 0.25, 0.25, 4.25]
  history.record_edit(1, is_in_group: true)
  expect history.weights() == [0.95 * 0.95 + 0.25, 1.25, 0.25, 0.95 + 0.25 + 3.0]
  history.close_group()
  expect history.weights() == [0.95 * 0.95 + 0.25, 1.25, 0.25, 0.95 + 0.25]
}
