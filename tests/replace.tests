import random
import shards { Replacement, Settings, Shards, Zone }
import ./helpers { assign_tenants, pairs, zones_of }

// Renewing succeeds, says just who moved, and changes nothing but those workers' names.
fn check_renewal(edit shards: Shards, leaving: [Text], arriving: [Text]) {
  before = shards
  sets = shards.assignments()
  for at, worker in leaving {
    replacements = shards.replace_worker(worker, arriving[at])
    tenants = sets.filter((_, set) => set.has(worker)).keys().sorted()
    expect replacements
      == tenants.map(tenant => Replacement { tenant, removed: [worker], added: [arriving[at]] })
  }

  expect shards.settings() == before.settings()
  expect shards.zones() == before.zones()
    .map(zone => Zone { ..zone, workers: renamed(zone.workers, leaving, arriving) })
  expect shards.assignments().keys() == sets.keys()
  for tenant, set in sets {
    expect shards.workers_of(tenant) == renamed(set, leaving, arriving)
  }
}

fn renamed(workers: [Text], leaving: [Text], arriving: [Text]) -> List<Text> {
  workers.map(worker => if leaving.find(worker) is some(at) { arriving[at] } else { worker })
}

test "three workers of a full fleet can be renewed, and then put back" {
  settings = Settings { set_size: 4, max_shared: 2, seed: each(0..3) }
  var shards = Shards(zones_of([10, 10, 10, 10]), settings)
  expect assign_tenants(edit shards, 10_000) fails _
  first = shards.assignments()

  check_renewal(edit shards, ["a1", "a2", "a3"], ["n1", "n2", "n3"])
  expect shards.zone_of("n1") == "a" and shards.zone_of("a1") is none

  check_renewal(edit shards, ["n1", "n2", "n3"], ["a1", "a2", "a3"])
  expect shards.assignments() == first
}

test "any workers of any fleet can be renewed, however full it is" {
  var rng = random.new(each(0..200))
  zones = zones_of(List<Size>.filled_by(rng.between(1, 4), _ => rng.between(1, 6)))
  set_size = rng.between(1, 4)
  var shards = Shards(zones, Settings {
    set_size,
    max_shared: rng.between(0, set_size),
    max_per_zone: rng.between(1, set_size),
    seed: rng.below(1000),
  })

  _ = assign_tenants(edit shards, rng.between(0, 300)) catch _ {}  // It may fill up first.
  leaving = rng.sample(zones.flat_map(zone => zone.workers), rng.between(1, 4))
  check_renewal(edit shards, leaving, leaving.map(worker => "new-{worker}"))
}

test "a bad name changes nothing, and a worker with no tenants can be replaced" {
  zones = [Zone { name: "a", workers: ["a1", "a2"] }, Zone { name: "b", workers: ["b1", "b2"] }]
  var shards = Shards(zones, pairs(each(0..3)))
  shards.restore("ann", ["a1", "b1"])
  before = shards.assignments()

  expect shards.replace_worker("x", "b2") fails :unknown_worker("x")
  expect shards.replace_worker("a1", "a2") fails :duplicate_worker("a2")
  expect shards.replace_worker("a1", "a1") fails :duplicate_worker("a1")
  expect shards.zones() == zones and shards.assignments() == before

  expect shards.replace_worker("a2", "a3") == []
  expect shards.zones() == [Zone { name: "a", workers: ["a1", "a3"] }, zones[1]]
}
