fn four_workers() -> Roster {
  var roster = Roster(Limits { set_size: 2, max_shared: 1, max_per_zone: 1 })
  for zone in [0, 0, 2, 2] { roster.add_worker(zone) }
  roster
}

test "each worker lists its tenants" {
  var roster = four_workers()
  roster.add_tenant([0, 2])
  roster.add_tenant([1, 2])
  expect roster.sets == [[0, 2], [1, 2]]
  expect roster.tenants_of.map(tenants => tenants.keys()) == [[0], [1], [0, 1], []]
  expect roster.load(2) == 2
}

test "a set that's taken back no longer loads its workers" {
  var roster = four_workers()
  roster.add_tenant([0, 2])
  roster.add_tenant([1, 2])
  expect roster.take_back(0) == [0, 2]
  expect roster.sets == [[], [1, 2]]
  expect roster.tenants_of.map(tenants => tenants.keys()) == [[], [1], [1], []]
}

expect count_shared([1, 2, 3], [3, 4, 1]) == 2
expect four_workers().count_by_zone([0, 2, 3]) == [1, 0, 2]

test "restoring to crowded workers builds the index, and it lasts until workers are dropped" {
  var roster = Roster(Limits { set_size: 2, max_shared: 1, max_per_zone: 2 })
  for _ in 0..260 { roster.add_worker(0) }
  for other in 2..260 {
    roster.add_tenant([0, other])
    expect roster.restore_tenant([1, other]) is none
  }

  // No set so far has had two crowded workers.
  expect roster.groups is none
  expect roster.restore_tenant([0, 1]) is none and roster.groups is not none

  roster.remove_tenant(roster.sets.size - 1)
  expect roster.groups is not none

  var smaller = roster.with_only(roster.workers_except([259]))
  expect smaller.groups is none
  expect smaller.restore_tenant([1, 0]) is none and smaller.groups is not none
}
