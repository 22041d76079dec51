import shards { Settings, Shards, Zone, default_budget }

// Returns zones a, b and so on, of these sizes. Zone a has workers a0, a1 and so on.
pub fn zones_of(sizes: [Size]) -> List<Zone> {
  List.filled_by(sizes.size, at => {
    name = "{Char(u8('a') + u8(at))}"
    Zone { name, workers: List.filled_by(sizes[at], number => "{name}{number}") }
  })
}

// Sets of two workers, where no two tenants may have the same pair.
pub fn pairs(seed: Int = 0) -> Settings { Settings { set_size: 2, max_shared: 1, seed } }

// The same, but both of a pair may be in one zone.
pub fn loose_pairs(seed: Int = 0) -> Settings { Settings { ..pairs(seed), max_per_zone: 2 } }

pub fn count_in_zone(workers: [Text], zone: Str) -> Int {
  workers.count(worker => worker.starts_with(zone))
}

// Assigns t0, t1 and so on, and returns their sets. It fails at the first that's refused.
pub fn assign_tenants(
  edit shards: Shards,
  count: Size,
  budget: Size = default_budget,
) -> List<List<Text>> {
  List.filled_by(count, number => shards.assign("t{number}", budget))
}

// Makes a fleet of zones_of these sizes, and assigns it that many tenants.
pub fn with_tenants(count: Size, zone_sizes: [Size], settings: Settings) -> Shards {
  var shards = Shards(zones_of(zone_sizes), settings)
  _ = assign_tenants(edit shards, count)
  shards
}

// Returns how many tenants each worker has, for the workers that have any.
pub fn loads_of(shards: Shards) -> Map<Text, Int> {
  var loads = Map<Text, Int>()
  for _, set in shards.assignments() {
    for worker in set { loads.increment(worker) }
  }

  loads
}

// Makes a fleet from workers such as "a1 a2 b1", each in the zone of its first letter, and restores
// tenants such as "ann a1 b1".
pub fn fleet_of(workers: Str, settings: Settings, tenants: [Text] = []) -> Shards {
  zones = workers.words().map(worker => Zone { name: worker[..1], workers: [worker] })
  var shards = Shards(zones, settings)
  for tenant in tenants {
    names: List<Text> = tenant.words().map(name => copy name)
    shards.restore(names[0], names[1..])
  }

  shards
}

// Returns a new fleet that's made from what this one would save, and checks that they agree.
pub fn saved_and_restored(shards: Shards) -> Shards {
  var restored = Shards(shards.zones(), shards.settings())
  restored.drain(shards.draining())
  for tenant, workers in shards.assignments() { restored.restore(tenant, workers) }
  expect restored.zones() == shards.zones() and restored.settings() == shards.settings()
  expect restored.assignments() == shards.assignments() and restored.draining() == shards.draining()
  restored
}

// Takes README.md's way past a refused move: restores the sets into a fleet that has the worker in
// that zone, and allows one more worker in a zone.
pub fn restored_with_move(shards: Shards, worker: Text, zone: Text) -> Shards {
  var zones = shards.zones()
  for edit each in zones { each.workers.retain(other => other != worker) }
  zones.push(Zone { name: zone, workers: [worker] })
  zones.retain(each => not each.workers.is_empty())

  max_per_zone = shards.settings().max_per_zone.map(most => most + 1)
  var restored = Shards(zones, Settings { ..shards.settings(), max_per_zone })
  for tenant, workers in shards.assignments() { restored.restore(tenant, workers) }
  expect restored.assignments() == shards.assignments() and restored.zone_of(worker) == zone
  restored
}
