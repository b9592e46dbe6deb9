test "an item keeps the place that it first got" {
  var numbering = Numbering()
  expect numbering.place_of([2, 0]) == 0
  expect numbering.place_of([1, 1]) == 1
  expect numbering.place_of([2, 0]) == 0
  expect numbering.list() == [[2, 0], [1, 1]]
}
