// A search that wasted its budget would still meet every claim. So this checks, on fleets that are
// too large to try every subset of, that tenants aren't refused while sets are easy to find.

import random { Rng }
import shards { Refusal, Settings, Shards }
import ./helpers { assign_tenants, count_in_zone, zones_of }

// Goes through the workers in a random order, and takes each one that keeps to the limits. It never
// backs up, so the set may be short.
fn lucky_set(
  workers: [Text],
  tenants_of: Map<Text, List<Text>>,
  settings: Settings,
  edit rng: Rng,
) -> List<Text> {
  max_per_zone = settings.max_per_zone else panic("it's filled in")
  var set = List<Text>(), shared = Map<Text, Int>()
  for worker in rng.sample(workers, workers.size) {
    if set.size == settings.set_size or count_in_zone(set, worker[..1]) == max_per_zone { continue }
    if tenants_of[worker].any(tenant => shared.get(tenant) == settings.max_shared) { continue }
    for tenant in tenants_of[worker] { shared.increment(tenant) }
    set.push(worker)
  }

  set
}

fn tenants_by_worker(shards: Shards) -> Map<Text, List<Text>> {
  workers = shards.zones().flat_map(zone => zone.workers)
  var tenants_of = Map.of(workers, worker => (copy worker, List<Text>()))
  for tenant, set in shards.assignments() {
    for worker in set { tenants_of[worker].push(tenant) }
  }

  tenants_of
}

// Returns how many of a thousand guesses make a full set.
fn guesses_that_fit(shards: Shards, edit rng: Rng) -> Int {
  tenants_of = tenants_by_worker(shards)
  workers = tenants_of.keys()
  settings = shards.settings()
  List
    .filled_by(1000, _ => lucky_set(workers, tenants_of, settings, edit rng))
    .count(set => set.size == settings.set_size)
}

// Returns how many more tenants a few hundred lucky guesses find sets for.
fn easy_room(take shards: Shards, edit rng: Rng) -> Int {
  var tenants_of = tenants_by_worker(shards), found = 0
  workers = tenants_of.keys()
  for guess in 0..300 {
    set = lucky_set(workers, tenants_of, shards.settings(), edit rng)
    if set.size < shards.settings().set_size { continue }
    shards.restore("lucky{guess}", set)
    for worker in set { tenants_of[worker].push("lucky{guess}") }
    found += 1
  }

  found
}

// Draws a fleet that has small zones among large ones, and sets that have to use most of them.
fn uneven_fleet(edit rng: Rng) -> Shards {
  var sizes = List<Size>.filled_by(rng.between(2, 3), _ => rng.between(30, 80))
  per_zone = rng.between(2, 3)
  set_size = sizes.size * per_zone + rng.between(1, per_zone)
  for _ in 0..rng.between(1, 2) { sizes.push(rng.between(3, 6)) }
  rng.shuffle(edit sizes)
  Shards(zones_of(sizes), Settings {
    set_size,
    max_shared: rng.between(1, 2),
    max_per_zone: per_zone,
    seed: rng.below(1000),
  })
}

test "by the time that a tenant is refused, little room is easy to find" {
  set_time_limit(120s)
  var rng = random.new(each(0..40))
  var shards = uneven_fleet(edit rng)
  _ = assign_tenants(edit shards, 1000) catch _ {
    expect easy_room(shards, edit rng) <= 1 + shards.assignments().size / 50
  }
}

test "large sets are given out while one guess in twenty fits" {
  set_time_limit(120s)
  (zones, zone_size, set_size, max_shared) =
    each((3, 40, 19, 3), (4, 20, 13, 2), (2, 60, 11, 1), (3, 66, 20, 2))
  seed = each(0..10)
  settings = Settings { set_size, max_shared, seed }
  var shards = Shards(zones_of(List<Size>.filled(zones, zone_size)), settings)
  expect assign_tenants(edit shards, 1000) fails _
  if set_size == 19 { expect shards.workers_of("t8") is not none }

  var rng = random.new(seed)
  expect guesses_that_fit(shards, edit rng) < 50
}

test "a fleet of small sets still fills up, until every set is ruled out" {
  settings = Settings { set_size: 4, max_shared: 2, seed: each(0..20) }
  var shards = Shards(zones_of([8, 8, 8, 8]), settings)
  expect assign_tenants(edit shards, 1000) fails :ruled_out
  expect shards.assignments().size >= 375
}

// Draws a fleet whose sets are so large that two random ones would share about as many workers as
// they may. So it soon fills up.
fn fleet_of_large_sets(edit rng: Rng) -> Shards {
  zone_size = rng.between(20, 60)
  sizes = List<Size>.filled_by(rng.between(1, 5), _ => zone_size + rng.below(10))
  max_shared = rng.between(1, 6)
  set_size = (max_shared * sizes.sum()).isqrt() - rng.below(2)
  Shards(zones_of(sizes), Settings {
    set_size,
    max_shared,
    max_per_zone: if rng.below(4) == 0 { set_size } else { none },
    seed: rng.below(1000),
  })
}

// The calls that search.
type Call = assign | retire | evacuate

// Has a call find all of a new tenant's workers, and returns whether it did. For those that move
// tenants, the tenant starts on workers of its own.
fn Call.finds_set(self, edit shards: Shards, tenant: Str) -> Bool {
  if self == :assign {
    _ = shards.assign(tenant) catch _ { return false }
    return true
  }

  var trial = copy shards
  own = List.filled_by(Size(shards.settings().set_size), number => "own{number}")
  for worker in own { trial.add_worker(worker, worker) }
  trial.restore(tenant, own)
  if self == :evacuate {
    trial.drain(own)
    if not trial.evacuate().stuck.is_empty() { return false }
  }

  _ = trial.retire(own) catch Refusal(_) { return false }
  shards = trial
  true
}

test "no call gives up on a set while one guess in twenty fits" {
  set_time_limit(120s)
  var rng = random.new(each(0..40))
  call = each(Call.all)
  var shards = fleet_of_large_sets(edit rng), tenants = 0
  while call.finds_set(edit shards, "t{tenants}") { tenants += 1 }
  expect guesses_that_fit(shards, edit rng) < 50
}
