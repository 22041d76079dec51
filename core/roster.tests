fn four_workers() -> Roster {
  var roster = Roster(Limits { set_size: 2, max_shared: 1, max_per_zone: 1 })
  for zone in [0, 0, 2, 2] { roster.add_worker(zone) }
  roster
}

test "each worker lists its tenants" {
  var roster = four_workers()
  roster.add_tenant([0, 2])
  roster.add_tenant([1, 2])
  expect roster.sets == [[0, 2], [1, 2]]
  expect roster.tenants_of.map(tenants => tenants.keys()) == [[0], [1], [0, 1], []]
  expect roster.load(2) == 2
}

test "a set that's taken back no longer loads its workers" {
  var roster = four_workers()
  roster.add_tenant([0, 2])
  roster.add_tenant([1, 2])
  expect roster.take_back(0) == [0, 2]
  expect roster.sets == [[], [1, 2]]
  expect roster.tenants_of.map(tenants => tenants.keys()) == [[], [1], [1], []]
}

expect count_shared([1, 2, 3], [3, 4, 1]) == 2
expect four_workers().count_by_zone([0, 2, 3]) == [1, 0, 2]
