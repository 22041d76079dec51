import shards { Settings, Shards, Zone }
import ./helpers { assign_tenants, count_in_zone, loads_of, pairs, with_tenants, zones_of }

test "every pair across two zones is given out once, and then all are ruled out" {
  var shards = Shards(zones_of([3, 3]), pairs(each(0..5)))
  var given = Set<List<Text>>()
  for set in assign_tenants(edit shards, 9) { expect given.add(set.sorted()) }
  expect given.all(set => count_in_zone(set, "a") == 1 and count_in_zone(set, "b") == 1)

  before = shards.assignments()
  expect shards.assign("late") fails :ruled_out
  expect shards.assign("late", budget: 1) fails :out_of_budget
  expect shards.assignments() == before and shards.workers_of("late") is none
}

test "a tenant that asks again keeps its workers" {
  var shards = Shards(zones_of([3, 3]), pairs())
  first = shards.assign("ann")
  expect shards.assign("ann", budget: 0) == first and shards.workers_of("ann") == first
  expect shards.assignments().size == 1
}

test "load stays even while there's room" {
  loads = loads_of(with_tenants(200, [10, 10, 10], Settings { set_size: 3, max_shared: 2 }))
  expect loads.size == 30 and loads.all((_, load) => 19 <= load <= 21)
}

test "by default a set is spread as thinly as the zones allow" {
  var even = Shards(zones_of([9, 9, 9]), Settings { set_size: 6, max_shared: 3 })
  for set in assign_tenants(edit even, 10) {
    expect ["a", "b", "c"].all(zone => count_in_zone(set, zone) == 2)
  }

  var uneven = Shards(zones_of([9, 0, 1]), Settings { set_size: 4, max_shared: 3 })
  for set in assign_tenants(edit uneven, 10) { expect count_in_zone(set, "a") == 3 }
}

test "a looser max_per_zone lets tenants do without a small zone" {
  settings = Settings { set_size: 2, max_shared: 0 }
  var tight = Shards(zones_of([3, 1]), settings)
  var loose = Shards(zones_of([3, 1]), Settings { ..settings, max_per_zone: 2 })
  _ = tight.assign("ann")
  _ = loose.assign("ann")
  expect tight.assign("bo") fails :ruled_out
  expect loose.assign("bo").size == 2
}

test "the default can put a tiny zone's worker in every set, and one more per zone avoids that" {
  zones = zones_of([100, 100, 100, 1])
  var tight = Shards(zones, Settings { set_size: 4, max_shared: 1 })
  expect assign_tenants(edit tight, 100).all(set => set.has("d0"))
  expect tight.assign("late") fails :ruled_out

  var loose = Shards(zones, Settings { set_size: 4, max_shared: 1, max_per_zone: 2 })
  expect assign_tenants(edit loose, 4000) succeeds
}

test "a small zone doesn't have tenants refused while there's plenty of room" {
  // Each of zone c's 6 pairs can go to 50 tenants, which makes 300 at best.
  var shards = Shards(zones_of([100, 100, 4]), Settings { set_size: 6, max_shared: 2 })
  expect assign_tenants(edit shards, 280) succeeds
}

test "zones with one name are one zone" {
  zones = [Zone { name: "a", workers: ["a0"] }, Zone { name: "a", workers: ["a1"] }]
  var shards = Shards(zones, pairs())
  expect shards.assign("ann").sorted() == ["a0", "a1"]
}

test "a new worker makes room" {
  var shards = Shards([], Settings { ..pairs(), max_per_zone: 1 })
  shards.add_worker("a0", "a")
  shards.add_worker("a1", "a")
  expect shards.assign("ann") fails :ruled_out
  expect shards.add_worker("a0", "b") fails :duplicate_worker("a0")
  shards.add_worker("b0", "b")
  expect shards.assign("ann").has("b0")
}

fn first_set(seed: Int) -> List<Text> {
  var shards = Shards(zones_of([50, 50]), pairs(seed))
  shards.assign("ann")
}

expect first_set(1) == first_set(1) and first_set(1) != first_set(2)

test "bad settings are refused" {
  zones = zones_of([2, 2])
  expect Shards(zones, Settings { ..pairs(), set_size: each(-1, 0) }) fails :bad_set_size
  expect Shards(zones, Settings { ..pairs(), max_shared: -1 }) fails :bad_max_shared
  expect Shards(zones, Settings { ..pairs(), max_per_zone: 0 }) fails :bad_max_per_zone
  expect Shards(zones, Settings { ..pairs(), set_size: 5 }) fails :too_few_workers
  expect Shards([], pairs()) fails :too_few_workers
  expect Shards(zones + zones, pairs()) fails :duplicate_worker("a0")
}

test "the largest settings are accepted, and larger ones refused" {
  most = 1 << 56
  settings = Settings {
    set_size: most,
    max_shared: most,
    max_per_zone: most,
    seed: Int.min_value(),
  }

  var shards = Shards(zones_of([2, 2]), settings)
  expect shards.assign("ann") fails :ruled_out
  expect Shards([], Settings { ..settings, set_size: most + 1 }) fails :bad_set_size
  expect Shards([], Settings { ..settings, max_shared: most + 1 }) fails :bad_max_shared
  expect Shards([], Settings { ..settings, max_per_zone: most + 1 }) fails :bad_max_per_zone
}

test "a released tenant's set can be given to another, and nobody else's changes" {
  var shards = with_tenants(4, [2, 2], pairs())
  leaving = "t{each(0..4)}"
  var expected = shards.assignments()
  freed = expected.swap_remove(leaving) else panic("it was assigned")

  expect shards.release(leaving) and not shards.release(leaving)
  expect shards.assignments() == expected
  expect shards.assign("new").sorted() == freed.sorted()
}
