import ./roster { Limits }

// Any two workers make a set, and no two tenants may have the same pair.
fn roster_of(workers: Size, sets: [List<Size>], zones: Size = 1) -> Roster {
  var roster = Roster(Limits { set_size: 2, max_shared: 1, max_per_zone: 2 })
  for worker in 0..workers { roster.add_worker(worker % zones) }
  for set in sets { roster.add_tenant(set) }
  roster
}

test "a tenant gives up its first choice if a later one needs it" {
  // The free pairs are 0-1 and 0-2. The first tenant may try either, and the second needs 0-1.
  roster = roster_of(4, [[0], [1], [1, 2], [1, 3], [2, 3], [0, 3]], zones: each(1, 2))
  expect refilled(roster, each(0..20), 100).sets[..2] == [[0, 2], [1, 0]]
}

test "tenants that could each be filled alone are ruled out together" {
  expect refilled(roster_of(2, [[0], [1]]), 0, 100) fails :ruled_out
}

test "a tenant that's stuck by itself is found without trying the others' combinations" {
  // The last tenant has worker 0, which is already paired with every other.
  var sets = List<List<Size>>.filled_by(20, at => [at + 1])
  for worker in 1..30 { sets.push([0, worker]) }
  sets.push([0])
  expect refilled(roster_of(30, sets, zones: each(1, 2)), 0, 20) fails :ruled_out
}
