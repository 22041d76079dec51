// Gives each tenant a small set of workers that overlaps little with anyone else's, and says who
// would be cut off if some workers failed.

pub module

must only panic explicitly
must terminate

part draining, laws, reports, retiring, terms, proofs/draining, proofs/retiring, proofs/shards

import random
import ./core/counting {
  in_zone, is_distinct, is_named, is_renumbered, is_spanning, is_subset, overlap,
}
import ./core/leave { could_move, leave_draining }
import ./core/refill { is_filled_from, is_refill, refilled }
import ./core/roster { Limits, Roster, builds_on, is_spread }
import ./core/search { can_fill, steps_taken }
import ./core/span { find_set }
import ./core/wanted { Quota }

// How many steps a search may take, unless the caller says. A step is one worker tried in a set.
pub const default_budget: Size = 10_000

// A worker's name has to be different from every other's, even in another zone.
pub data Zone { name: Text, workers: List<Text> }

pub data Settings {
  // How many workers each tenant gets.
  set_size: Int,
  // The most workers that two tenants may have in common.
  max_shared: Int,
  // The most workers that a set may have in one zone. If it's none, it's fixed at the smallest
  // number that lets a set be made from the first workers.
  max_per_zone: Int? = none,
  // Decides between workers that are equally used. The same seed and calls give the same sets.
  seed: Int = 0,
}

// Why no workers were found: either :ruled_out or :out_of_budget.
pub type Refusal = search.Refusal

pub type BadInput =
  | bad_set_size
  | bad_max_shared
  | bad_max_per_zone
  | too_few_workers
  | duplicate_worker(Text)
  | unknown_worker(Text)
  | unknown_zone(Text)
  | unknown_tenant(Text)
  | duplicate_tenant(Text)
  | wrong_set_size
  | too_many_in_zone(Text)
  | too_many_shared_with(Text)

pub BadInput is Shown {
  fn text(self) -> Text {
    match self {
      :bad_set_size => "set_size must be from 1 to 2^56"
      :bad_max_shared => "max_shared must be from 0 to 2^56"
      :bad_max_per_zone => "max_per_zone must be from 1 to 2^56"
      :too_few_workers => "there are fewer workers than set_size"
      :duplicate_worker(name) => "worker {name} is named twice"
      :unknown_worker(name) => "there's no worker {name}"
      :unknown_zone(name) => "there's no zone {name}"
      :unknown_tenant(name) => "there's no tenant {name}"
      :duplicate_tenant(name) => "tenant {name} already has workers"
      :wrong_set_size => "the set doesn't have set_size workers"
      :too_many_in_zone(name) => "the set has more than max_per_zone workers in zone {name}"
      :too_many_shared_with(name) => "the set has more than max_shared of tenant {name}'s workers"
    }
  }
}

// How a call changed one tenant's set.
pub data Replacement { tenant: Text, removed: List<Text>, added: List<Text> }

// A name's position in its Set is its number in the roster.
pub type Shards {
  roster: Roster,
  seed: Int,
  zone_names: Set<Text> = Set(),
  worker_names: Set<Text> = Set(),
  tenant_names: Set<Text> = Set(),
}
  claim @tenant_names.size == @roster.sets.size and @worker_names.size == @roster.zone_of.size
  claim @roster.zone_count <= @zone_names.size
  claim every set in @roster.sets { set.size == @roster.limits.set_size }

// Starts with no tenants. Zones that have the same name are one zone.
pub fn Shards.new(zones: [Zone], settings: Settings) -> Shards fails BadInput {
  claim if succeeds {
    result.settings().set_size == settings.set_size
      and result.settings().max_shared == settings.max_shared
      and result.settings().seed == settings.seed
      and (settings.max_per_zone is none or result.settings().max_per_zone == settings.max_per_zone)
  }

  claim if succeeds {
    result.has_just(zones) and every tenant: Text { result.workers_of(tenant) is none }
  }

  claim if succeeds {
    every worker: Text { not result.is_draining(worker) }
  }

  roster = Roster(limits_for(zones, settings))
  var shards = Shards { roster, seed: settings.seed }
  for at, zone in zones {
    invariant shards.has_just(zones[..at])

    shards.zone_names.add(zone.name)
    spec before = shards
    for done, worker in zone.workers {
      invariant every name: Text { shards.zone_names.has(name) == before.zone_names.has(name) }
      invariant every each in zone.workers[..done] { before.zone_of(each) is none }
      invariant every each: Text {
        shards.zone_of(each)
          == if zone.workers[..done].has(each) { some(zone.name) } else { before.zone_of(each) }
      }

      shards.add_worker(worker, zone.name)
    }
  }

  shards
}

fn limits_for(zones: [Zone], settings: Settings) -> Limits fails BadInput {
  set_size = positive(settings.set_size) else fail :bad_set_size
  max_shared = Size.of(settings.max_shared) else fail :bad_max_shared
  max_per_zone = match settings.max_per_zone {
    some(given) => positive(given) else fail :bad_max_per_zone
    none => tightest_spread(zones, set_size) else fail :too_few_workers
  }

  Limits { set_size, max_shared, max_per_zone }
}

fn positive(number: Int) -> Size? {
  if number > 0 { Size.of(number) } else { none }
}

// Returns the smallest max_per_zone that lets these zones fill a set.
fn tightest_spread(zones: [Zone], set_size: Size) -> Size? {
  var size_by_name = Map<Text, Size>()
  for zone in zones {
    edit size = size_by_name.get_or_insert(zone.name, 0)
    size = size.plus_capped(zone.workers.size)
  }

  sizes = size_by_name.values()
  for max_per_zone in 1..=try sizes.max() {
    if can_fill(sizes, set_size, max_per_zone) { return max_per_zone }
  }

  none
}

// Adds a worker to a zone, which may be a new one. Nobody's set changes.
pub fn Shards.add_worker(edit self, worker: Str, zone: Str) fails BadInput {
  claim fails == ((old self).zone_of(worker) is not none)
  claim if succeeds { @zone_of(worker) == zone } else { identical(self, old self) }
  claim every other: Text {
    other == worker or @zone_of(other) == (old self).zone_of(other)
  }

  claim every tenant: Text { @workers_of(tenant) == (old self).workers_of(tenant) }
  claim every each: Text { @is_draining(each) == (old self).is_draining(each) }
  claim @settings() == (old self).settings()
  claim if succeeds {
    every name: Text {
      @zone_names.has(name) == (name == zone or (old @zone_names).has(name))
    }
  }

  if @worker_names.has(worker) { fail :duplicate_worker(worker) }
  zone_number = @zone_names.position(zone) else @zone_names.size
  @zone_names.add(zone)
  @worker_names.add(worker)
  @roster.add_worker(zone_number)
}

// Puts a worker in a zone, which may be a new one. It keeps its tenants and any draining mark, so
// it's refused if one of them would then have more than max_per_zone workers there.
pub fn Shards.move_worker(edit self, worker: Str, zone: Str) fails BadInput {
  // It's only refused for a reason that's true.
  claim if (old self).zone_of(worker) is none {
    fails :unknown_worker(name) and name == worker
  } else if (old self).would_crowd(worker, zone) {
    fails :too_many_in_zone(name) and name == zone
  } else {
    succeeds
  }

  claim if succeeds { @zone_of(worker) == zone } else { identical(self, old self) }
  claim if (old self).zone_of(worker) == zone { succeeds and identical(self, old self) }
  claim every other: Text {
    other == worker or @zone_of(other) == (old self).zone_of(other)
  }

  claim every tenant: Text { @workers_of(tenant) == (old self).workers_of(tenant) }
  claim every each: Text { @is_draining(each) == (old self).is_draining(each) }
  claim @settings() == (old self).settings()
  claim if succeeds {
    every name: Text {
      @zone_names.has(name) == (name == zone or (old @zone_names).has(name))
    }
  }

  number = @worker_names.position(worker) else fail :unknown_worker(worker)
  zone_number = @zone_names.position(zone) else @zone_names.size
  proof naming_keeps_crowding(self, number, worker, zone)
  if not @roster.can_move(number, zone_number) { fail :too_many_in_zone(zone) }
  @zone_names.add(zone)
  @roster.move_worker(number, zone_number)
}

// Gives a tenant workers that aren't draining, and returns them. They're in at least two zones, if
// such a set can be found within the budget. A tenant that already has some keeps them.
pub fn Shards.assign(edit self, tenant: Str, budget: Size = default_budget) -> List<Text>
    fails Refusal {
  claim terminates
  claim if succeeds { @workers_of(tenant) == result } else { identical(self, old self) }
  claim if (old self).workers_of(tenant) is not none { succeeds and identical(self, old self) }
  claim @differs_only_in(tenant, old self)
  claim steps_taken() <= budget and if fails :out_of_budget { steps_taken() == budget }
  claim if fails :ruled_out {
    every set: List<Text> { not (@has_room_for(set) and @adds_no_draining(set, [])) }
  }

  claim if succeeds and (old self).workers_of(tenant) is none { @adds_no_draining(result, []) }

  // A new tenant isn't put in one zone needlessly, while there are steps left.
  claim if succeeds and (old self).workers_of(tenant) is none and steps_taken() < budget {
    @spans_if_it_can(tenant, [])
  }

  prove every set: List<Text> {
    if @has_room_for(set) and @adds_no_draining(set, []) {
      any numbers: List<Size> {
        @roster.fits_in_full(numbers) and builds_on(numbers, [], @roster.draining)
      }
    }
  } by {
    room_is_in_roster(self, set)
  }

  if @workers_of(tenant) is some(workers) { return workers }

  number = @tenant_names.size
  var steps_left = budget
  set = find_set(@roster, [], Quota {}, random.stream(@seed, number), edit steps_left)
  @roster.add_tenant(set)

  prove builds_on(@roster.sets[number], [], @roster.draining)
  prove steps_left == 0 or @roster.spans_if_it_can(number, [])
  @tenant_names.add(tenant)
  prove if steps_left > 0 { @spans_if_it_can(tenant, []) } by {
    naming_keeps_spanning(self, number, [], [])
  }

  prove every worker in @roster.sets[number] { not @is_draining(@worker_names.keys()[worker]) }
  names_of(@worker_names, @roster.sets[number])
}

// Gives a tenant exactly these workers, such as those that it had before a restart, if that keeps
// to every limit. They may be draining.
pub fn Shards.restore(edit self, tenant: Str, workers: [Text]) fails BadInput {
  claim if succeeds {
    @workers_of(tenant) is some(set) and set == workers
  } else {
    identical(self, old self)
  }

  claim succeeds == ((old self).workers_of(tenant) is none and (old self).has_room_for(workers))
  claim @differs_only_in(tenant, old self)

  if @tenant_names.has(tenant) { fail :duplicate_tenant(tenant) }
  if workers.size != @roster.limits.set_size { fail :wrong_set_size }
  set = numbers_of(@worker_names, workers)
  proof naming_keeps_room(self, set, workers)
  match @roster.restore_tenant(set) {
    some(:repeats(worker)) => fail :duplicate_worker(@worker_names.key_at(worker))
    some(:crowds(zone)) => fail :too_many_in_zone(@zone_names.key_at(zone))
    some(:overlaps(other)) => fail :too_many_shared_with(@tenant_names.key_at(other))
    none => {}
  }

  @tenant_names.add(tenant)
}

// Forgets a tenant, so that others can have its workers. Returns false if it had none.
pub fn Shards.release(edit self, tenant: Str) -> Bool {
  claim result == ((old self).workers_of(tenant) is not none) and @workers_of(tenant) is none
  claim @differs_only_in(tenant, old self)

  number = @tenant_names.position(tenant) else return false
  @roster.remove_tenant(number)
  @tenant_names.swap_remove(tenant)
}

// Returns a tenant's workers, or none if it hasn't been given any.
pub fn Shards.workers_of(self, tenant: Str) -> List<Text>? {
  names_of(@worker_names, @roster.sets[try @tenant_names.position(tenant)])
}

// Returns a worker's zone, or none if the worker isn't in service.
pub fn Shards.zone_of(self, worker: Str) -> Text? {
  copy @zone_names.key_at(@roster.zone_of[try @worker_names.position(worker)])
}

// Returns every tenant's workers.
pub fn Shards.assignments(self) -> Map<Text, List<Text>> {
  claim every tenant: Text { result.get(tenant) == @workers_of(tenant) }

  var all = Map<Text, List<Text>>()
  for number, set in @roster.sets {
    invariant every tenant: Text {
      all.get(tenant)
        == if @tenant_names.position(tenant) is some(at) and at < number {
          @workers_of(tenant)
        } else {
          none
        }
    }

    all[@tenant_names.key_at(number)] = names_of(@worker_names, set)
  }

  all
}

// Returns the workers that are in service.
pub fn Shards.zones(self) -> List<Zone> {
  claim @has_just(result)
  claim result.map(zone => zone.name) == @zone_names.keys()
  claim every zone in result {
    zone.workers == @worker_names.keys().filter(worker => @zone_of(worker) == zone.name)
  }

  var zones = @zone_names.map(name => Zone { name, workers: [] })
  for worker, zone in @roster.zone_of {
    invariant zones.size == @zone_names.size and every at, each in zones {
      each.name == @zone_names.keys()[at]
        and each.workers
          == @worker_names.keys()[..worker].filter(name => @zone_of(name) == each.name)
    }

    zones[zone].workers.push(@worker_names.key_at(worker))
  }

  zones
}

// Returns the settings, with max_per_zone filled in. Save these and not your own, since the default
// may come out tighter once the workers have changed.
pub fn Shards.settings(self) -> Settings {
  Limits { set_size, max_shared, max_per_zone } = @roster.limits
  Settings { set_size, max_shared, max_per_zone, seed: @seed }
}

fn Replacement.between(tenant: Str, before: [Text], after: [Text]) -> Replacement {
  claim result.tenant == tenant and result.is_between(before, after)

  removed = before.filter(worker => not after.has(worker))
  added = after.filter(worker => not before.has(worker))
  Replacement { tenant, removed, added }
}

fn numbers_of(workers: Set<Text>, names: [Text]) -> List<Size> fails BadInput {
  claim fails == names.any(name => not workers.has(name))
  claim if succeeds {
    result.size == names.size and every at, number in result {
      number < workers.size and workers.keys()[number] == names[at]
    }
  }

  names.map(name => workers.position(name) else fail BadInput.unknown_worker(name))
}

fn names_of(names: Set<Text>, numbers: [Size]) -> List<Text> {
  proved require every number in numbers { number < names.size }
  claim result.size == numbers.size
    and every at, number in numbers { result[at] == names.keys()[number] }

  numbers.map(number => copy names.key_at(number))
}
