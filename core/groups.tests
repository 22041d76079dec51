test "a set has a fingerprint for each of its groups, whatever its order" {
  max_shared = each(0..7)
  prints = fingerprints([0, 1, 2, 3, 4, 5], max_shared).sorted()
  expect Set.of(prints).size == [6, 15, 20, 15, 6, 1, 0][max_shared]
  expect fingerprints([4, 2, 5, 0, 3, 1], max_shared).sorted() == prints
}

test "a set may overlap until the one that it shares too many with is removed" {
  var groups = Groups([[0, 1, 2], [2, 3, 4]], 1)
  expect groups.may_overlap([5, 1, 0]) and not groups.may_overlap([5, 3, 0])
  groups.remove([0, 1, 2])
  expect not groups.may_overlap([5, 1, 0]) and groups.may_overlap([4, 2, 0])
}

test "a fingerprint that two sets have isn't lost with one of them" {
  var groups = Groups([[0, 1, 2], [0, 1, 3]], 1)
  groups.remove([0, 1, 2])
  expect groups.may_overlap([0, 1, 4])
}

test are_groups_few {
  8, 3   => true
  9, 6   => false
  60, 30 => false
  60, 58 => true
}
