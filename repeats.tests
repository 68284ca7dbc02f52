test "a repeated sequence is stored once, and one that only has the same hash is kept" {
  var repeats = Repeats.new(), items: List<Int> = [1, 2]
  expect repeats.share(edit items, 0, 7) == 0
  items.extend([1, 2])
  expect repeats.share(edit items, 2, 7) == 0 and items == [1, 2]
  items.extend([1, 3])
  expect repeats.share(edit items, 2, 7) == 2 and items == [1, 2, 1, 3]
  items.extend([1, 3, 1])
  expect repeats.share(edit items, 4, 7) == 4 and items == [1, 2, 1, 3, 1, 3, 1]
}
