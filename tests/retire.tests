import random { Rng }
import shards { Impact, Replacement, Settings, Shards, Zone, default_budget }
import ./helpers {
  assign_tenants, count_in_zone, fleet_of, pairs, saved_and_restored, with_tenants, zones_of,
}

test "only the retired worker is replaced, and it's never given out again" {
  var shards = with_tenants(12, [4, 4, 4], Settings { set_size: 3, max_shared: 2 })
  before = shards.assignments()
  replacements = shards.retire(["b1"])
  expect replacements.size == before.count((_, set) => set.has("b1"))
  expect replacements.all(each => each.removed == ["b1"] and count_in_zone(each.added, "b") == 1)
  for tenant, set in shards.assignments() {
    expect set.size == 3 and before[tenant].all(worker => set.has(worker) == (worker != "b1"))
  }

  for number in 0..20 { expect not shards.assign("new{number}").has("b1") }
  expect shards.retire(["b1"]) fails :unknown_worker("b1")
}

test "a refused retirement changes nothing, and a new worker in the zone lets it through" {
  var shards = with_tenants(4, [2, 2], pairs())
  before = shards
  expect shards.retire(["a0"]) fails :ruled_out
  expect shards.retire(["a0", "a9"]) fails :unknown_worker("a9")
  expect shards.assignments() == before.assignments()
  expect shards.impact_of_workers(["a0"]) == before.impact_of_workers(["a0"])

  shards.add_worker("a2", "a")
  expect shards.retire(["a0"], budget: 3) fails :out_of_budget
  expect shards.assignments() == before.assignments()
  expect shards.retire(["a0"], budget: 4).map(each => each.added) == [["a2"], ["a2"]]
}

test "a whole zone can be retired at once" {
  var shards = with_tenants(6, [3, 3, 3], pairs())
  _ = shards.retire(["a0", "a1", "a2", "a0"])
  expect shards.assignments()
    .all((_, set) => count_in_zone(set, "b") == 1 and count_in_zone(set, "c") == 1)
}

test "a tenant's whole set can be retired, and the names used again" {
  var shards = with_tenants(1, [1, 1], pairs())
  shards.add_worker("a1", "a")
  shards.add_worker("b1", "b")
  [replaced] = shards.retire(["b0", "a0"]) else panic("one tenant changed")
  expect replaced.removed.sorted() == ["a0", "b0"] and replaced.added.sorted() == ["a1", "b1"]

  shards.add_worker("a0", "b")
  expect shards.retire(["b1"]) == [Replacement { tenant: "t0", removed: ["b1"], added: ["a0"] }]
}

test "an unused worker is retired without a step" {
  var shards = with_tenants(0, [1, 1], pairs())
  expect shards.retire(["a0"], budget: 0) == []
  expect shards.assign("ann") fails :ruled_out
}

test "retiring no workers takes no step, and a zone that loses its last stays known" {
  var shards = fleet_of("a1 b1 c1", pairs(), ["ann a1 c1"])
  expect shards.retire([], budget: 0) == [] and shards.workers_of("ann") == ["a1", "c1"]
  expect shards.retire(["c1"]) == [Replacement { tenant: "ann", removed: ["c1"], added: ["b1"] }]

  if each(false, true) { shards = saved_and_restored(shards) }
  expect shards.zones().has(Zone { name: "c", workers: [] })
  expect shards.impact_of_zone("c") == Impact { wholly: [], partly: [] }
}

test "a full fleet can be renewed by adding a worker before each one is retired" {
  var shards = Shards(zones_of([5, 5, 5, 5]), Settings { set_size: 4, max_shared: each(0..4) })
  expect assign_tenants(edit shards, 1000) fails :ruled_out
  expect shards.assign("late") fails :ruled_out

  for zone in shards.zones() {
    for worker in zone.workers {
      shards.add_worker("{worker}-new", zone.name)
      _ = shards.retire([worker])
    }
  }

  expect shards.assignments().all((_, set) => set.all(worker => worker.ends_with("-new")))
}

test "the default budget grows with the number of places to fill" {
  var shards = with_tenants(6000, [1], Settings { set_size: 1, max_shared: 1 })
  for number in 1..100 { shards.add_worker("a{number}", "a") }
  expect shards.retire(["a0"], budget: default_budget) fails :out_of_budget
  expect shards.retire(["a0"]).size == 6000
}

// Returns where these tenants go when the worker that they all have is retired. Every other worker
// is unused, so only the seed decides.
fn moves(tenants: Size, seed: Int) -> List<Text> {
  var shards = Shards(zones_of([50]), Settings { set_size: 1, max_shared: 1, seed })
  for number in 0..tenants { shards.restore("t{number}", ["a0"]) }
  shards.retire(["a0"]).flat_map(each => each.added)
}

test "the seed decides between replacements that are equally used" {
  seed = each(0..10)
  expect moves(5, seed) == moves(5, seed) and moves(5, seed) != moves(5, seed + 1)
}

test "a retired worker's tenants are spread over the least used workers" {
  expect Set.of(moves(49, each(0..5))).size == 49
}

test "a worker that has 50,000 tenants can be retired" {
  var shards = with_tenants(200_000, [8, 8], Settings { set_size: 4, max_shared: 4 })
  expect shards.retire(["a0"]).size == 50_000
}

// Whether draining these workers and evacuating would move all of their tenants.
fn can_evacuate(take shards: Shards, workers: [Text]) -> Bool {
  shards.drain(workers)
  shards.evacuate().stuck.is_empty()
}

test "one worker can be retired from a busy fleet, and so can five" {
  var one = with_tenants(350, [30, 30, 30, 30], Settings { set_size: 5, max_shared: 1 })
  expect one.retire(["a0"]).size == 15

  var five = with_tenants(250, [25, 25, 25, 25], Settings { set_size: 4, max_shared: 1, seed: 3 })
  expect five.retire(["a0", "a1", "a2", "a3", "a4"]) succeeds
}

test "a long retirement keeps every limit, and a larger budget gives the same sets" {
  var shards = with_tenants(350, [30, 30, 30, 30], Settings { set_size: 5, max_shared: 1 })
  var twin = copy shards
  expect shards.retire(["a0"], budget: 2000) fails :out_of_budget
  expect shards.retire(["a0"]) == twin.retire(["a0"], budget: 1 << 56)
  expect saved_and_restored(shards).assignments() == shards.assignments()
}

test "a hard retirement can run out, and is still ruled out with enough steps" {
  // Eight tenants each need a worker of their own, and seven would be left.
  var shards = with_tenants(8, [15], Settings { set_size: 1, max_shared: 0 })
  before = shards.assignments()
  in_use = before.values().flat_map(set => set)
  expect shards.retire(in_use) fails :out_of_budget
  expect shards.retire(in_use, budget: 1_000_000) fails :ruled_out
  expect shards.assignments() == before
}

test "in three busy fleets, workers that could be evacuated can be retired" {
  (zones, zone_size, set_size, tenants) = each((4, 30, 5, 350), (4, 25, 4, 250), (3, 16, 3, 130))
  settings = Settings { set_size, max_shared: 1, seed: each(0..20) }
  shards = with_tenants(tenants, List<Size>.filled(zones, zone_size), settings)
  for count in [1, 3, 5] {
    workers = shards.zones()[0].workers[..count]
    var trial = copy shards
    if can_evacuate(shards, workers) { expect trial.retire(workers) succeeds }
  }
}

// Draws a fleet of small sets that has room for some hundreds of tenants.
fn empty_fleet(edit rng: Rng) -> Shards {
  set_size = rng.between(3, 6)
  max_shared = if set_size > 3 and rng.below(3) == 0 { 2 } else { 1 }
  zone_count = rng.between(1, 4)
  zone_size = rng.between(12, 24) * set_size / zone_count / max_shared
  Shards(zones_of(List<Size>.filled_by(zone_count, _ => zone_size + rng.below(3))), Settings {
    set_size,
    max_shared,
    max_per_zone: if rng.below(4) == 0 { set_size } else { none },
    seed: rng.below(1000),
  })
}

test "as any fleet fills up, workers that could be evacuated can be retired" {
  set_time_limit(120s)
  var rng = random.new(each(0..40))
  var shards = empty_fleet(edit rng)
  workers = shards.zones().flat_map(zone => zone.workers)
  shards.drain(rng.sample(workers, rng.below(2)))
  for number in 0..1500 {
    _ = shards.assign("t{number}") catch _ { break }
    if number % 5 != 0 { continue }

    retired = rng.sample(workers, rng.between(1, 5))
    var trial = copy shards
    if can_evacuate(shards, retired) { expect trial.retire(retired) succeeds }
  }
}
