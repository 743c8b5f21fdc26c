fn divided() -> CallingList {
  var list = CallingList(Set.of([0, 1, 2, 3, 4, 5]))
  list.hand_over(Branch { head: 1, names: Set.of([1, 2, 3]), due: 90 })
  list.hand_over(Branch { head: 4, names: Set.of([4]), due: 60 })
  list
}

test "a branch leaves the caller's hands" {
  expect divided().in_hand == Set.of([0, 5]) and divided().next_due() == 60
}

test "a report brings back only its own branch" {
  var list = divided()
  list.take_back(2)
  expect list == divided()
  list.take_back(1)
  expect list.in_hand == Set.of([0, 1, 2, 3, 5])
}

test "a branch is reclaimed at the minute that it's due" {
  var list = divided()
  expect list.reclaim(59).is_empty()
  expect list.reclaim(60).map(branch => branch.head) == [4]
  expect list.in_hand == Set.of([0, 4, 5]) and list.next_due() == 90
}
