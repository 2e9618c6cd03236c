test "a reversal gives the same trip whichever way it's named, and can be undone" {
  var tour = Tour.new([0, 1, 2, 3, 4, 5])
  (outside, first, last) = each((0, 1, 2), (3, 2, 1), (2, 3, 0), (1, 0, 3))
  tour.reverse(outside, first, last)
  expect tour.opened_at(0) == [2, 1, 3, 4, 5]
  tour.undo_to(0)
  expect tour.opened_at(0) == [1, 2, 3, 4, 5]
}
