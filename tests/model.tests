// Compares the package with a model that tries every subset of the workers.

import random
import shards { BadInput, Impact, Loss, Refusal, Settings, Shards, Zone }
import ./helpers { restored_with_move, saved_and_restored, zones_of }

type Model {
  set_size: Int,
  max_shared: Int,
  max_per_zone: Int,
  workers: List<Text>,
  sets: Map<Text, List<Text>> = Map(),
  draining: List<Text> = [],
  moved_to: Map<Text, Text> = Map(),
}

// Until a worker is moved, its zone is the first letter of its name.
fn Model.zone_of(self, worker: Str) -> Str {
  if @moved_to.get(worker) is some(zone) { zone } else { worker[..1] }
}

fn Model.in_zone(self, workers: [Text], zone: Str) -> List<Text> {
  workers.filter(worker => @zone_of(worker) == zone)
}

fn subsets(items: [Text], size: Int) -> List<List<Text>> {
  if size == 0 { return [[]] }
  if items.size < size { return [] }
  subsets(items[1..], size - 1).map(rest => rest + [items[0]]) + subsets(items[1..], size)
}

fn Model.allows(self, set: [Text], others: [List<Text>]) -> Bool {
  set.size == @set_size
    and set.all(worker => @workers.has(worker) and set.count(each => each == worker) == 1)
    and set.all(worker => set.count(each => @zone_of(each) == @zone_of(worker)) <= @max_per_zone)
    and others.all(other => other.count(worker => set.has(worker)) <= @max_shared)
}

fn Model.healthy(self, workers: [Text]) -> List<Text> {
  workers.filter(worker => not @draining.has(worker))
}

// Whether all the partial sets can be filled, beside the full ones.
fn Model.can_fill(self, partial: [List<Text>], full: [List<Text>]) -> Bool {
  kept = partial.first() else return true
  subsets(@healthy(@workers), @set_size - kept.size).any(added => {
    set = kept + added
    @allows(set, full + partial[1..]) and @can_fill(partial[1..], full + [set])
  })
}

fn Model.spans(self, set: [Text]) -> Bool {
  set.any(worker => set.any(other => @zone_of(other) != @zone_of(worker)))
}

// Returns every set that has the kept workers and fits beside the other tenants'.
fn Model.choices(self, tenant: Str, kept: [Text]) -> List<List<Text>> {
  others = @sets.filter((other, _) => other != tenant).values()
  subsets(@healthy(@workers), @set_size - kept.size)
    .map(added => kept + added)
    .filter(set => @allows(set, others))
}

fn Model.load(self, worker: Text) -> Int { @sets.count((_, set) => set.has(worker)) }

fn Model.impact(self, failed: [Text]) -> Impact {
  var impact = Impact { wholly: [], partly: [] }
  for tenant in @sets.keys().sorted() {
    lost = @sets[tenant].count(worker => failed.has(worker))
    left = @sets[tenant].count(worker => not failed.has(worker))
    if left == 0 { impact.wholly.push(tenant) }
    if left > 0 and lost > 0 { impact.partly.push(Loss { tenant, lost, left }) }
  }

  impact
}

const plenty = 1_000_000

// A smaller budget either runs out and changes nothing, or ends just as a large one does, except
// that it may leave a tenant in one zone that the large one has span.
fn check_budget(
  shards: Shards,
  model: Model,
  budget: Size,
  call: fn(edit Shards, Size) fails Refusal | BadInput,
) {
  var hurried = copy shards, patient = copy shards
  hurried_end = ending(() => call(edit hurried, budget))
  patient_end = ending(() => call(edit patient, plenty))
  if hurried_end == :out_of_budget {
    expect hurried.assignments() == shards.assignments() and hurried.zones() == shards.zones()
  } else {
    expect hurried_end == patient_end and hurried.zones() == patient.zones()
    best = patient.assignments()
    expect hurried.assignments().keys() == best.keys()
    for tenant, set in hurried.assignments() {
      expect set == best[tenant] or (model.spans(best[tenant]) and not model.spans(set))
    }
  }
}

fn ending(call: fn() fails Refusal | BadInput) -> Refusal? {
  call() catch Refusal(refusal) { return refusal }
  none
}

fn check_assign(edit shards: Shards, edit model: Model, tenant: Str) {
  if model.sets.get(tenant) is some(set) {
    expect shards.assign(tenant) == set
  } else if model.can_fill([[]], model.sets.values()) {
    set = shards.assign(tenant, plenty)

    expect model.healthy(set) == set

    choices = model.choices(tenant, [])
    expect model.spans(set) == choices.any(choice => model.spans(choice))

    // No worker that could have been in such a set is less used than all of those that are.
    usable =
      choices.filter(choice => model.spans(choice) == model.spans(set)).flat_map(choice => choice)
    expect set.map(worker => model.load(worker)).min()
      == usable.map(worker => model.load(worker)).min()
    model.sets[tenant] = set
  } else {
    expect shards.assign(tenant, plenty) fails :ruled_out
  }
}

fn check_restore(edit shards: Shards, edit model: Model, tenant: Str, set: [Text]) {
  if not model.sets.has(tenant) and model.allows(set, model.sets.values()) {
    shards.restore(tenant, set)
    model.sets[tenant] = copy set
  } else {
    expect shards.restore(tenant, set) fails _
  }
}

fn check_retire(edit shards: Shards, edit model: Model, retired: [Text]) {
  after = Model { ..model, workers: model.workers.filter(worker => not retired.has(worker)) }
  kept = model.sets.values().map(set => set.filter(worker => not retired.has(worker)))
  partial = kept.filter(set => set.size < model.set_size)
  if not after.can_fill(partial, kept.filter(set => set.size == model.set_size)) {
    expect shards.retire(retired, plenty) fails :ruled_out
    return
  }

  affected = model.sets.filter((_, set) => set.any(worker => retired.has(worker))).keys()
  replacements = shards.retire(retired, plenty)
  expect replacements.map(each => each.tenant) == affected.sorted()
  model = after
  model.draining.retain(worker => not retired.has(worker))
  for each in replacements {
    expect model.healthy(each.added) == each.added
    edit set = model.sets[each.tenant]
    expect each.removed == set.filter(worker => retired.has(worker))
    set = set.filter(worker => not retired.has(worker)) + each.added
  }

  for each in replacements {
    set = model.sets[each.tenant]
    choices = model.choices(each.tenant, set.filter(worker => not each.added.has(worker)))
    expect model.spans(set) == choices.any(choice => model.spans(choice))
  }
}

fn check_replace(edit shards: Shards, edit model: Model, leaving: Text, arriving: Text) {
  affected = model.sets.filter((_, set) => set.has(leaving)).keys()
  expect shards.replace_worker(leaving, arriving).map(each => each.tenant) == affected.sorted()
  model.workers = model.workers.filter(worker => worker != leaving) + [arriving]
  model.draining.retain(worker => worker != leaving)
  for tenant in affected {
    edit set = model.sets[tenant]
    set = set.map(worker => if worker == leaving { arriving } else { worker })
  }
}

// Moves a worker to any zone, which may be its own or a new one, unless a set would break a limit.
fn check_move(edit shards: Shards, edit model: Model, edit rng: random.Rng) {
  worker = rng.choice(model.workers) else return
  zone: Text = ["a", "b", "c", "d"][rng.below(4)]
  var after = copy model
  after.moved_to[worker] = zone
  before = shards
  if after.sets.all((_, set) => after.allows(set, [])) {
    shards.move_worker(worker, zone)
    expect shards.zone_of(worker) == zone
    expect before.zones().all(known => shards.zones().any(each => each.name == known.name))
    model = after
  } else {
    expect shards.move_worker(worker, zone) fails BadInput.too_many_in_zone(_)
    expect shards.zones() == before.zones()
    _ = restored_with_move(shards, worker, zone)
  }

  expect shards.settings() == before.settings()
  check_state(saved_and_restored(shards), model, [])
}

// Returns every set that a tenant may move to, with the number of healthy workers that it gives up.
fn Model.ways_off(self, tenant: Str, max_extra: Size) -> List<(Int, List<Text>)> {
  @choices(tenant, [])
    .map(set => (@healthy(@sets[tenant]).count(worker => not set.has(worker)), set))
    .filter(((given_up, _)) => given_up <= max_extra)
}

// Carries out the moves in order, and judges each with everyone else as they stand.
fn check_evacuate(edit shards: Shards, edit model: Model, max_extra: Size, budget: Size) {
  evacuation = shards.evacuate(max_extra, budget)
  for move in evacuation.moves {
    before = model.sets[move.tenant]
    expect model.healthy(before) != before
    expect move.removed.all(worker => before.has(worker))
    expect move.added.all(worker => not before.has(worker))

    after = before.filter(worker => not move.removed.has(worker)) + move.added
    ways = model.ways_off(move.tenant, max_extra)
    fewest = ways.map(way => way.0).min()
    best = ways.filter(way => way.0 == fewest).map(way => way.1)
    expect best.any(set => set.sorted() == after.sorted())
    if budget == plenty {
      expect model.spans(after) == best.any(set => model.spans(set))

      // A tenant with one place to fill takes the least used worker that would do as well.
      if move.added is [added] {
        usable = best.filter(set => model.spans(set) == model.spans(after)).flat_map(set => set)
        expect usable.all(worker => before.has(worker) or model.load(worker) >= model.load(added))
      }
    }

    kept = shards.workers_of(move.tenant) else panic("a tenant was lost")
    expect kept.sorted() == after.sorted()
    model.sets[move.tenant] = kept
  }

  left = model.sets.filter((_, set) => model.healthy(set) != set).keys()
  expect evacuation.stuck.map(stuck => stuck.tenant) == left.sorted()
  for stuck in evacuation.stuck {
    match stuck.reason {
      :ruled_out => expect model.ways_off(stuck.tenant, max_extra).is_empty()
      :out_of_budget => expect budget != plenty
    }
  }
}

// Drains and undrains some workers.
fn change_marks(edit shards: Shards, edit model: Model, edit rng: random.Rng) {
  drained = rng.sample(model.workers, rng.below(3))
  undrained = rng.sample(model.workers, rng.below(3))
  shards.undrain(undrained)
  shards.drain(drained)
  model.draining = model.workers.filter(worker => {
    drained.has(worker) or (model.draining.has(worker) and not undrained.has(worker))
  })
}

fn check_state(shards: Shards, model: Model, failed: [Text]) {
  expect shards.assignments() == model.sets and shards.draining() == model.draining.sorted()
  expect shards.zones().flat_map(zone => zone.workers).sorted() == model.workers.sorted()
  sets = model.sets.values()
  for at, set in sets { expect model.allows(set, sets[..at]) }

  expect shards.impact_of_workers(failed) == model.impact(failed)
  expect shards.impact_of_zone("a") == model.impact(model.in_zone(model.workers, "a"))
  for zone in shards.zones() {
    workers = model.in_zone(model.workers, zone.name)
    expect zone.workers.sorted() == workers.sorted()
    expect shards.impact_of_zone(zone.name) == model.impact(workers)
  }

  if model.sets.get("t0") is some(set) { expect shards.impact_of_tenant("t0") == model.impact(set) }
}

// Runs random calls on a fleet that's small enough to fill up.
fn run_calls(seed: Int, with_draining: Bool = false, with_moves: Bool = false) {
  var rng = random.new(seed)
  zones = zones_of(List<Size>.filled_by(rng.between(1, 3), _ => rng.between(1, 3)))
  set_size = rng.between(1, 4)
  var model = Model {
    set_size,
    max_shared: rng.between(0, set_size),
    max_per_zone: rng.between(1, set_size),
    workers: zones.flat_map(zone => zone.workers),
  }

  settings = Settings {
    set_size,
    max_shared: model.max_shared,
    max_per_zone: model.max_per_zone,
    seed,
  }

  var shards = Shards(zones, settings)
  for step in 0..40 {
    if with_moves and rng.below(3) == 0 { check_move(edit shards, edit model, edit rng) }
    if with_draining and rng.below(4) == 0 { change_marks(edit shards, edit model, edit rng) }
    if with_draining and rng.below(8) == 0 {
      check_evacuate(edit shards, edit model, rng.below(3), plenty)
    }

    tenant = "t{rng.below(8)}"
    retired = rng.sample(model.workers, rng.between(1, 2))
    check_budget(shards, model, rng.below(6), (edit trial, budget) => {
      _ = trial.assign(tenant, budget)
    })

    check_budget(shards, model, rng.below(12), (edit trial, budget) => {
      _ = trial.retire(retired, budget)
    })

    match rng.below(11) {
      0..=4 => check_assign(edit shards, edit model, tenant)
      5 => check_restore(edit shards, edit model, tenant, rng.sample(model.workers, set_size))
      6 => expect shards.release(tenant) == (model.sets.swap_remove(tenant) is not none)
      7 => check_retire(edit shards, edit model, retired)
      8 => if retired.first() is some(worker) {
        check_replace(edit shards, edit model, worker, "{model.zone_of(worker)}-{step}")
      }
      else => if model.workers.size < 8 {
        zone = ["a", "b", "c"][rng.below(3)]
        shards.add_worker("{zone}-{step}", zone)
        model.workers.push("{zone}-{step}")
      }
    }

    check_state(shards, model, rng.sample(model.workers, rng.below(5)))
  }

  check_state(saved_and_restored(shards), model, [])
}

test "random calls agree with the model" {
  set_time_limit(120s)
  for seed in 0..1500 { run_calls(seed) }
}

test "so do random calls while workers are draining" {
  set_time_limit(120s)
  for seed in 0..1000 { run_calls(seed, with_draining: true) }
}

test "so do random calls while workers change zones" {
  set_time_limit(120s)
  with_draining = each(false, true)
  for seed in 0..500 { run_calls(seed, with_draining, with_moves: true) }
}

// Gives most of the sets that fit to tenants, and then retires some workers. Their tenants compete
// for the few sets that are left, so the search has to back up, often over several of them.
fn retire_from_crowded_fleet(seed: Int) {
  var rng = random.new(seed)
  set_size = rng.between(2, 3)
  zones = zones_of([rng.between(5, 7)])
  var model = Model {
    set_size,
    max_shared: set_size - 1,
    max_per_zone: set_size,
    workers: zones[0].workers,
  }

  var shards = Shards(zones, Settings { set_size, max_shared: set_size - 1, seed })
  retired = rng.sample(model.workers, rng.between(1, 2))
  var sets = subsets(model.workers, set_size)
  rng.shuffle(edit sets)

  // There are about as many tenants to move as there are sets for them to move to.
  moving = sets.filter(set => set.any(worker => retired.has(worker))).first_items(rng.between(3, 6))
  others = sets.filter(set => not set.any(worker => retired.has(worker)))
  for number, set in moving + others[min(moving.size + rng.below(2), others.size)..] {
    check_restore(edit shards, edit model, "t{number}", set)
  }

  check_retire(edit shards, edit model, retired)
  check_state(shards, model, [])
}

test "retirements from crowded fleets agree with the model" {
  set_time_limit(120s)
  for seed in 0..500 { retire_from_crowded_fleet(seed) }
}

// Gives random sets to tenants in a fleet whose limit allows a set in one zone, and then retires
// some workers. One tenant's replacements are often all that stops another from spanning.
fn retire_from_loose_fleet(seed: Int, with_draining: Bool = false) {
  var rng = random.new(seed)
  set_size = rng.between(2, 3)
  zones = zones_of([rng.between(4, 7), rng.between(2, 4)])
  var model = Model {
    set_size,
    max_shared: rng.between(0, set_size - 1),
    max_per_zone: set_size,
    workers: zones.flat_map(zone => zone.workers),
  }

  settings = Settings { set_size, max_shared: model.max_shared, max_per_zone: set_size, seed }
  var shards = Shards(zones, settings)
  for number in 0..rng.between(2, 8) {
    check_restore(edit shards, edit model, "t{number}", rng.sample(model.workers, set_size))
  }

  if with_draining { change_marks(edit shards, edit model, edit rng) }
  retired = rng.sample(model.workers, rng.between(1, 3))
  check_budget(shards, model, rng.below(20), (edit trial, budget) => {
    _ = trial.retire(retired, budget)
  })

  check_retire(edit shards, edit model, retired)
  check_state(shards, model, [])
}

test "retirements from fleets that allow a set in one zone agree with the model" {
  set_time_limit(120s)
  with_draining = each(false, true)
  for seed in 0..3000 { retire_from_loose_fleet(seed, with_draining) }
}

// Gives random sets to tenants, and then drains some workers. Many tenants have to give up healthy
// workers.
fn evacuate_crowded_fleet(seed: Int) {
  var rng = random.new(seed)
  set_size = rng.between(2, 4)
  zones = zones_of(List<Size>.filled_by(rng.between(2, 3), _ => rng.between(2, 4)))
  var model = Model {
    set_size,
    max_shared: rng.between(1, set_size - 1),
    max_per_zone: rng.between(1, set_size),
    workers: zones.flat_map(zone => zone.workers),
  }

  Model { max_shared, max_per_zone, .. } = model
  var shards = Shards(zones, Settings { set_size, max_shared, max_per_zone, seed })
  for number in 0..rng.between(5, 40) {
    check_restore(edit shards, edit model, "t{number}", rng.sample(model.workers, set_size))
  }

  model.draining = rng.sample(model.workers, rng.between(1, 2))
  shards.drain(model.draining)
  max_extra: Size = rng.below(set_size + 1)

  var twin = copy shards, other_twin = copy shards
  expect twin.evacuate(max_extra) == other_twin.evacuate(max_extra)

  for budget in [rng.below(12), plenty] {
    var trial = copy shards, trial_model = copy model
    check_evacuate(edit trial, edit trial_model, max_extra, budget)
    check_state(trial, trial_model, [])
  }
}

test "evacuations of crowded fleets agree with the model" {
  set_time_limit(120s)
  for seed in 0..3000 { evacuate_crowded_fleet(seed) }
}

// That's rare, except in fleets of this shape, where it happens on about one seed in a hundred.
test "so do those in which a tenant has to wait for another's move" {
  set_time_limit(120s)
  zones = zones_of([3, 3, 3])
  workers = zones.flat_map(zone => zone.workers)
  for seed in 0..1500 {
    var rng = random.new(seed)
    var model = Model { set_size: 3, max_shared: 1, max_per_zone: 3, workers }
    var shards = Shards(zones, Settings { set_size: 3, max_shared: 1, max_per_zone: 3, seed })
    for number in 0..50 {
      check_restore(edit shards, edit model, "t{number}", rng.sample(workers, 3))
    }

    model.draining = rng.sample(workers, 2)
    shards.drain(model.draining)
    check_evacuate(edit shards, edit model, 1, plenty)
    check_state(shards, model, [])
  }
}

test "so do other seeds, for as long as `stet test --for` runs" (seed: Int) {
  retire_from_crowded_fleet(seed)
  evacuate_crowded_fleet(seed)
  for with_draining in [false, true] {
    run_calls(seed, with_draining)
    run_calls(seed, with_draining, with_moves: true)
    retire_from_loose_fleet(seed, with_draining)
  }
}

test "the default max_per_zone is the smallest that allows a set" {
  zones = zones_of([each(0..4), each(0..4), each(0..4)])
  workers = zones.flat_map(zone => zone.workers)

  // Each zone is also given in two parts, which have to count as one.
  parts = zones.map(zone => Zone { ..zone, workers: zone.workers.first_items(1) })
    + zones.map(zone => Zone { ..zone, workers: zone.workers[min(1, zone.workers.size)..] })

  for set_size in 1..=workers.size {
    settings = Settings { set_size, max_shared: 0 }
    most = Shards(zones, settings).settings().max_per_zone else panic("it's filled in")
    model = Model { set_size, max_shared: 0, max_per_zone: most, workers }
    expect model.can_fill([[]], [])
      and not Model { ..model, max_per_zone: most - 1 }.can_fill([[]], [])
    expect Shards(parts, settings).settings().max_per_zone == most
  }

  expect Shards(zones, Settings {
    set_size: workers.size + 1,
    max_shared: 0,
  }) fails :too_few_workers
}
