// The claims take the rate of fading from the code, so this is what holds it to NOTES.md.
test "an edit counts half as much after 14 more, and not before" {
  var records = Records.new(2)
  records.count_edit(0)
  expect records.counts == [1.0, 0.0, 0.0]
  for _ in 0..13 { records.count_edit(1) }
  expect records.counts[0] > 0.5
  records.count_edit(1)
  expect records.counts[0] <= 0.5
}

test "the places share one more edit between them" {
  var records = Records.new(3)
  expect records.weights() == [0.25, 0.25, 0.25, 0.25]
  records.count_edit(2)
  expect records.weights() == [0.25, 0.25, 1.25, 0.25]
}

test "each repeat weighs as much as a fresh edit, doesn't fade and makes nothing fade" {
  var records = Records.new(3)
  records.count_edit(0)
  for _ in 0..4 { records.count_edit(3, is_in_group: true) }
  expect records.weights() == [0.95 + 0.25, 0.25, 0.25, 4.25]
  records.count_edit(1, is_in_group: true)
  expect records.weights() == [0.95 * 0.95 + 0.25, 1.25, 0.25, 0.95 + 0.25 + 3.0]
  records.close_group()
  expect records.weights() == [0.95 * 0.95 + 0.25, 1.25, 0.25, 0.95 + 0.25]
}
