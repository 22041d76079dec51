// Gives each tenant a small set of workers that overlaps little with anyone else's, and says who
// would be cut off if some workers failed.

pub module

must only panic explicitly
must terminate

part draining, laws, proofs/draining, proofs/shards

import random
import ./core/counting {
  in_zone, is_distinct, is_named, is_renumbered, is_spanning, is_subset, overlap,
}
import ./core/leave { could_move, leave_draining }
import ./core/refill { is_refill, refilled }
import ./core/roster { Limits, Roster, builds_on, is_spread }
import ./core/search { Search, can_fill, steps_taken }
import ./core/span { try_to_span }

// How many steps a search may take, unless the caller says. A step is one worker tried in a set.
pub const default_budget: Size = 10_000

// A worker's name has to be different from every other's, even in another zone.
pub data Zone { name: Text, workers: List<Text> }

pub data Settings {
  // How many workers each tenant gets.
  set_size: Int,
  // The most workers that two tenants may have in common.
  max_shared: Int,
  // The most workers that a set may have in one zone. If it's none, it's fixed at the smallest
  // number that lets a set be made from the first workers.
  max_per_zone: Int? = none,
  // Decides between workers that are equally used. The same seed and calls give the same sets.
  seed: Int = 0,
}

// Why no workers were found: either :ruled_out or :out_of_budget.
pub type Refusal = search.Refusal

pub type BadInput =
  | bad_set_size
  | bad_max_shared
  | bad_max_per_zone
  | too_few_workers
  | duplicate_worker(Text)
  | unknown_worker(Text)
  | unknown_zone(Text)
  | unknown_tenant(Text)
  | duplicate_tenant(Text)
  | wrong_set_size
  | too_many_in_zone(Text)
  | too_many_shared_with(Text)

pub BadInput is Shown {
  fn text(self) -> Text {
    match self {
      :bad_set_size => "set_size must be from 1 to 2^56"
      :bad_max_shared => "max_shared must be from 0 to 2^56"
      :bad_max_per_zone => "max_per_zone must be from 1 to 2^56"
      :too_few_workers => "there are fewer workers than set_size"
      :duplicate_worker(name) => "worker {name} is named twice"
      :unknown_worker(name) => "there's no worker {name}"
      :unknown_zone(name) => "there's no zone {name}"
      :unknown_tenant(name) => "there's no tenant {name}"
      :duplicate_tenant(name) => "tenant {name} already has workers"
      :wrong_set_size => "the set doesn't have set_size workers"
      :too_many_in_zone(name) => "the set has more than max_per_zone workers in zone {name}"
      :too_many_shared_with(name) => "the set has more than max_shared of tenant {name}'s workers"
    }
  }
}

// How a call changed one tenant's set.
pub data Replacement { tenant: Text, removed: List<Text>, added: List<Text> }

// Who a failure would cut off. Each list is in order of the tenants' names.
pub data Impact { wholly: List<Text>, partly: List<Loss> }

// A tenant that would lose some of its workers, and how many it would have left.
pub data Loss { tenant: Text, lost: Size, left: Size }

// A name's position in its Set is its number in the roster.
pub type Shards {
  roster: Roster,
  seed: Int,
  zone_names: Set<Text> = Set(),
  worker_names: Set<Text> = Set(),
  tenant_names: Set<Text> = Set(),
}
  claim @tenant_names.size == @roster.sets.size and @worker_names.size == @roster.zone_of.size
  claim @roster.zone_count <= @zone_names.size
  claim every set in @roster.sets { set.size == @roster.limits.set_size }

// Whether the settings, the workers and their marks are as they were.
pub spec fn Shards.has_workers_of(self, before: Shards) -> Bool {
  @roster.has_workers_of(before.roster)
    and @seed == before.seed
    and identical(@zone_names, before.zone_names)
    and identical(@worker_names, before.worker_names)
}

// Whether those and every other tenant's set are as they were.
pub spec fn Shards.differs_only_in(self, tenant: [u8], before: Shards) -> Bool {
  @has_workers_of(before) and every other: Text {
    other == tenant or @workers_of(other) == before.workers_of(other)
  }
}

// Whether the settings, the workers and every tenant's set are as they were.
pub spec fn Shards.differs_only_in_marks(self, before: Shards) -> Bool {
  @settings() == before.settings()
    and identical(@zone_names, before.zone_names)
    and (every worker: Text { @zone_of(worker) == before.zone_of(worker) })
    and every tenant: Text { @workers_of(tenant) == before.workers_of(tenant) }
}

// Starts with no tenants. Zones that have the same name are one zone.
pub fn Shards.new(zones: [Zone], settings: Settings) -> Shards fails BadInput {
  claim if succeeds {
    result.settings().set_size == settings.set_size
      and result.settings().max_shared == settings.max_shared
      and result.settings().seed == settings.seed
      and (settings.max_per_zone is none or result.settings().max_per_zone == settings.max_per_zone)
  }

  claim if succeeds {
    result.has_just(zones) and every tenant: Text { result.workers_of(tenant) is none }
  }

  claim if succeeds {
    every worker: Text { not result.is_draining(worker) }
  }

  roster = Roster(limits_for(zones, settings))
  var shards = Shards { roster, seed: settings.seed }
  for at, zone in zones {
    invariant shards.has_just(zones[..at])

    shards.zone_names.add(zone.name)
    spec before = shards
    for done, worker in zone.workers {
      invariant every name: Text { shards.zone_names.has(name) == before.zone_names.has(name) }
      invariant every each in zone.workers[..done] { before.zone_of(each) is none }
      invariant every each: Text {
        shards.zone_of(each)
          == if zone.workers[..done].has(each) { some(zone.name) } else { before.zone_of(each) }
      }

      shards.add_worker(worker, zone.name)
    }
  }

  shards
}

fn limits_for(zones: [Zone], settings: Settings) -> Limits fails BadInput {
  set_size = positive(settings.set_size) else fail :bad_set_size
  max_shared = Size.of(settings.max_shared) else fail :bad_max_shared
  max_per_zone = match settings.max_per_zone {
    some(given) => positive(given) else fail :bad_max_per_zone
    none => tightest_spread(zones, set_size) else fail :too_few_workers
  }

  Limits { set_size, max_shared, max_per_zone }
}

fn positive(number: Int) -> Size? {
  if number > 0 { Size.of(number) } else { none }
}

// Returns the smallest max_per_zone that lets these zones fill a set.
fn tightest_spread(zones: [Zone], set_size: Size) -> Size? {
  var size_by_name = Map<Text, Size>()
  for zone in zones {
    edit size = size_by_name.get_or_insert(zone.name, 0)
    size = size.plus_capped(zone.workers.size)
  }

  sizes = size_by_name.values()
  for max_per_zone in 1..=try sizes.max() {
    if can_fill(sizes, set_size, max_per_zone) { return max_per_zone }
  }

  none
}

// Adds a worker to a zone, which may be a new one. Nobody's set changes.
pub fn Shards.add_worker(edit self, worker: Str, zone: Str) fails BadInput {
  claim fails == ((old self).zone_of(worker) is not none)
  claim if succeeds { @zone_of(worker) == zone } else { identical(self, old self) }
  claim every other: Text {
    other == worker or @zone_of(other) == (old self).zone_of(other)
  }

  claim every tenant: Text { @workers_of(tenant) == (old self).workers_of(tenant) }
  claim every each: Text { @is_draining(each) == (old self).is_draining(each) }
  claim @settings() == (old self).settings()
  claim if succeeds {
    every name: Text {
      @zone_names.has(name) == (name == zone or (old @zone_names).has(name))
    }
  }

  if @worker_names.has(worker) { fail :duplicate_worker(worker) }
  zone_number = @zone_names.position(zone) else @zone_names.size
  @zone_names.add(zone)
  @worker_names.add(worker)
  @roster.add_worker(zone_number)
}

// Puts a worker in a zone, which may be a new one. It keeps its tenants and any draining mark, so
// it's refused if one of them would then have more than max_per_zone workers there.
pub fn Shards.move_worker(edit self, worker: Str, zone: Str) fails BadInput {
  // It's only refused for a reason that's true.
  claim if (old self).zone_of(worker) is none {
    fails :unknown_worker(name) and name == worker
  } else if (old self).would_crowd(worker, zone) {
    fails :too_many_in_zone(name) and name == zone
  } else {
    succeeds
  }

  claim if succeeds { @zone_of(worker) == zone } else { identical(self, old self) }
  claim if (old self).zone_of(worker) == zone { succeeds and identical(self, old self) }
  claim every other: Text {
    other == worker or @zone_of(other) == (old self).zone_of(other)
  }

  claim every tenant: Text { @workers_of(tenant) == (old self).workers_of(tenant) }
  claim every each: Text { @is_draining(each) == (old self).is_draining(each) }
  claim @settings() == (old self).settings()
  claim if succeeds {
    every name: Text {
      @zone_names.has(name) == (name == zone or (old @zone_names).has(name))
    }
  }

  number = @worker_names.position(worker) else fail :unknown_worker(worker)
  zone_number = @zone_names.position(zone) else @zone_names.size
  proof naming_keeps_crowding(self, number, worker, zone)
  if not @roster.can_move(number, zone_number) { fail :too_many_in_zone(zone) }
  @zone_names.add(zone)
  @roster.move_worker(number, zone_number)
}

// Gives a tenant workers that aren't draining, and returns them. They're in at least two zones, if
// such a set can be found within the budget. A tenant that already has some keeps them.
pub fn Shards.assign(edit self, tenant: Str, budget: Size = default_budget) -> List<Text>
    fails Refusal {
  claim terminates
  claim if succeeds { @workers_of(tenant) == result } else { identical(self, old self) }
  claim if (old self).workers_of(tenant) is not none { succeeds and identical(self, old self) }
  claim @differs_only_in(tenant, old self)
  claim steps_taken() <= budget and if fails :out_of_budget { steps_taken() == budget }
  claim if fails :ruled_out {
    every set: List<Text> { not (@has_room_for(set) and @adds_no_draining(set, [])) }
  }

  claim if succeeds and (old self).workers_of(tenant) is none { @adds_no_draining(result, []) }

  // A new tenant isn't put in one zone needlessly, while there are steps left.
  claim if succeeds and (old self).workers_of(tenant) is none and steps_taken() < budget {
    @spans_if_it_can(tenant, [])
  }

  prove every set: List<Text> {
    if @has_room_for(set) and @adds_no_draining(set, []) {
      any numbers: List<Size> {
        @roster.fits_in_full(numbers) and builds_on(numbers, [], @roster.draining)
      }
    }
  } by {
    room_is_in_roster(self, set)
  }

  if @workers_of(tenant) is some(workers) { return workers }

  number = @tenant_names.size
  var sets = Search(@roster, [], random.stream(@seed, number)), steps_left = budget
  @roster.add_tenant(sets.next(@roster, edit steps_left))
  if @roster.is_spanning_optional() {
    _ = try_to_span(edit @roster, number, 0, @seed, edit steps_left)
  }

  prove builds_on(@roster.sets[number], [], @roster.draining)
  prove steps_left == 0 or @roster.spans_if_it_can(number, [])
  @tenant_names.add(tenant)
  prove if steps_left > 0 { @spans_if_it_can(tenant, []) } by {
    naming_keeps_spanning(self, number, [], [])
  }

  prove every worker in @roster.sets[number] { not @is_draining(@worker_names.keys()[worker]) }
  names_of(@worker_names, @roster.sets[number])
}

// Gives a tenant exactly these workers, such as those that it had before a restart, if that keeps
// to every limit. They may be draining.
pub fn Shards.restore(edit self, tenant: Str, workers: [Text]) fails BadInput {
  claim if succeeds {
    @workers_of(tenant) is some(set) and set == workers
  } else {
    identical(self, old self)
  }

  claim succeeds == ((old self).workers_of(tenant) is none and (old self).has_room_for(workers))
  claim @differs_only_in(tenant, old self)

  if @tenant_names.has(tenant) { fail :duplicate_tenant(tenant) }
  if workers.size != @roster.limits.set_size { fail :wrong_set_size }
  set = numbers_of(@worker_names, workers)
  proof naming_keeps_room(self, set, workers)
  match @roster.conflict(set) {
    some(:repeats(worker)) => fail :duplicate_worker(@worker_names.key_at(worker))
    some(:crowds(zone)) => fail :too_many_in_zone(@zone_names.key_at(zone))
    some(:overlaps(other)) => fail :too_many_shared_with(@tenant_names.key_at(other))
    none => {}
  }

  @roster.add_tenant(set)
  @roster.index_if_crowded(set)
  @tenant_names.add(tenant)
}

// Forgets a tenant, so that others can have its workers. Returns false if it had none.
pub fn Shards.release(edit self, tenant: Str) -> Bool {
  claim result == ((old self).workers_of(tenant) is not none) and @workers_of(tenant) is none
  claim @differs_only_in(tenant, old self)

  number = @tenant_names.position(tenant) else return false
  @roster.remove_tenant(number)
  @tenant_names.swap_remove(tenant)
}

// Takes workers out of service, and gives their tenants others in their place. Either every tenant
// gets a full set, or nothing changes. Those that move end up in at least two zones, where that can
// be done within the budget. None of them gains a draining worker, or loses one that isn't retired.
// The result is in order of the tenants' names.
//
// The budget is for the whole call. Even an easy place can take two steps to fill, so by default
// it's that many more than default_budget.
pub fn Shards.retire(edit self, workers: [Text], budget: Size? = none) -> List<Replacement>
    fails Refusal | BadInput {
  claim terminates
  claim if fails { identical(self, old self) }
  claim @settings() == (old self).settings() and identical(@zone_names, old @zone_names)
  claim if succeeds {
    every worker: Text {
      @zone_of(worker) == if workers.has(worker) { none } else { (old self).zone_of(worker) }
    }
  }

  claim if succeeds {
    every worker: Text {
      @is_draining(worker) == ((old self).is_draining(worker) and not workers.has(worker))
    }
  }

  spec allowed = budget else min(default_budget + 2 * (old self).places_of(workers), Size.largest())
  claim steps_taken() <= allowed and if fails :out_of_budget { steps_taken() == allowed }

  // It's only refused for a reason that's true.
  claim (fails BadInput) == workers.any(worker => (old self).zone_of(worker) is none)
  claim if fails :ruled_out {
    every sets: Map<Text, List<Text>> { not @could_retire(workers, sets) }
  }

  // Every tenant keeps each of its workers that isn't retired, and gains none that's draining.
  claim every tenant: Text {
    (@workers_of(tenant) is none) == ((old self).workers_of(tenant) is none)
  }

  claim every tenant: Text {
    if (old self).workers_of(tenant) is some(before) and @workers_of(tenant) is some(after) {
      @adds_no_draining(after, before)
        and every worker in before { workers.has(worker) or after.has(worker) }
    }
  }

  // No tenant that moves is left in one zone needlessly, while there are steps left.
  claim if succeeds and steps_taken() < allowed {
    every tenant: Text {
      if (old self).workers_of(tenant) is some(before) and overlap(before, workers) > 0 {
        @spans_if_it_can(tenant, before)
      }
    }
  }

  // The result has each tenant that lost a worker, once, with just how its set changed.
  claim if succeeds {
    is_in_order(result.map(change => change.tenant))
      and every change in result { @is_replacement(change, old self) }
  }

  claim if succeeds {
    every tenant: Text {
      if (old self).workers_of(tenant) is some(before) {
        (any change in result { change.tenant == tenant }) == (overlap(before, workers) > 0)
      }
    }
  }

  spec start = self
  retired = numbers_of(@worker_names, workers)
  losses = @roster.losses(retired)
  proof losses_add_up(self, workers, retired, losses)
  old_sets = @sets_of(losses.keys())

  staying = @roster.workers_except(retired)
  prove every sets: Map<Text, List<Text>> {
    if @could_retire(workers, sets) { @could_keep_only(staying, sets) }
  } by {
    retiring_keeps_the_rest(self, workers, staying, sets)
  }

  prove (budget else default_budget_for(losses)) == allowed
  @keep_only(staying, budget else default_budget_for(losses))
  prove every number, set in start.roster.sets {
    start.workers_of(start.tenant_names.keys()[number]) is some(named)
      and overlap(named, workers) == overlap(set, retired)
  } by {
    counting.naming_keeps_overlap(
      start.worker_names.keys(),
      set,
      retired,
      names_of(start.worker_names, set),
      workers,
    )
  }

  prove every tenant: Text {
    if start.workers_of(tenant) is some(before) {
      old_sets.has(tenant) == (overlap(before, workers) > 0)
    }
  }

  prove every tenant: Text {
    if start.workers_of(tenant) is some(before) and overlap(before, workers) > 0 {
      any worker in before { not start.stays(worker, staying) }
    }
  } by {
    prove every worker in workers { not start.stays(worker, staying) }
  }

  @replacements_since(old_sets)
}

fn default_budget_for(losses: Map<Size, Size>) -> Size {
  claim result == min(default_budget + 2 * losses.values().sum(), Size.largest())

  var budget = default_budget
  for _, places in losses { budget = budget.plus_capped(places).plus_capped(places) }

  budget
}

// Drops all the other workers, and fills the places that they leave.
fn Shards.keep_only(edit self, staying: [Size], budget: Size) fails Refusal {
  proved require is_distinct(staying) and every worker in staying { worker < @worker_names.size }
  claim if fails { identical(self, old self) }
  claim steps_taken() <= budget and if fails :out_of_budget { steps_taken() == budget }
  claim @settings() == (old self).settings() and identical(@tenant_names, old @tenant_names)
  claim if succeeds {
    every worker: Text {
      @zone_of(worker)
        == if (old self).stays(worker, staying) { (old self).zone_of(worker) } else { none }
    }
  }

  claim if succeeds {
    every worker: Text {
      @is_draining(worker) == ((old self).is_draining(worker) and (old self).stays(worker, staying))
    }
  }

  claim every tenant: Text {
    if (old self).workers_of(tenant) is some(before) and @workers_of(tenant) is some(after) {
      @adds_no_draining(after, before)
        and every worker in before { after.has(worker) or not (old self).stays(worker, staying) }
    }
  }

  claim if succeeds and steps_taken() < budget {
    every tenant: Text {
      if (old self).workers_of(tenant) is some(before) {
        @spans_if_it_can(tenant, before)
          or every worker in before { (old self).stays(worker, staying) }
      }
    }
  }

  claim if fails :ruled_out {
    every sets: Map<Text, List<Text>> { not @could_keep_only(staying, sets) }
  }

  spec start = self
  smaller = @roster.with_only(staying)
  spec short = smaller
  prove every sets: Map<Text, List<Text>> {
    if @could_keep_only(staying, sets) {
      any plan: List<List<Size>> { is_refill(plan, short) }
    }
  } by {
    sets_make_a_plan(self, staying, short, sets)
  }

  roster = refilled(smaller, @seed, budget)
  names = names_of(@worker_names, staying)
  prove is_distinct(names)
  @worker_names = Set.of(names)
  @roster = roster
  prove @worker_names.keys() == names
  prove every at, number in staying {
    @worker_names.position(start.worker_names.keys()[number]) == at
  }

  prove every tenant, set in start.roster.sets {
    every at, number in staying {
      if set.has(number) { short.sets[tenant].has(at) and @roster.sets[tenant].has(at) }
    }
  }

  prove every number, tenant in @tenant_names.keys() {
    if steps_taken() < budget and start.workers_of(tenant) is some(before) {
      @spans_if_it_can(tenant, before) or every worker in before { start.stays(worker, staying) }
    }
  } by {
    prove start.workers_of(tenant) == names_of(start.worker_names, start.roster.sets[number])
    moved_set_is_short(start, self, staying, short, number)
    if short.sets[number].size < short.limits.set_size {
      naming_keeps_spanning(
        self,
        number,
        short.sets[number],
        names_of(start.worker_names, start.roster.sets[number]),
      )
    }
  }
}

fn Shards.sets_of(self, tenants: [Size]) -> Map<Text, List<Text>> {
  proved require every number in tenants { number < @roster.sets.size }
  claim every tenant: Text {
    result.get(tenant)
      == if @tenant_names.position(tenant) is some(number) and tenants.has(number) {
        @workers_of(tenant)
      } else {
        none
      }
  }

  var sets = Map<Text, List<Text>>()
  for at, number in tenants {
    invariant every tenant: Text {
      sets.get(tenant)
        == if @tenant_names.position(tenant) is some(each) and tenants[..at].has(each) {
          @workers_of(tenant)
        } else {
          none
        }
    }

    sets[@tenant_names.key_at(number)] = names_of(@worker_names, @roster.sets[number])
  }

  sets
}

fn Shards.replacements_since(self, old_sets: Map<Text, List<Text>>) -> List<Replacement> {
  proved require every tenant, _ in old_sets { @tenant_names.has(tenant) }
  claim is_in_order(result.map(change => change.tenant))
  claim every tenant: Text {
    old_sets.has(tenant) == any change in result { change.tenant == tenant }
  }

  claim every change in result {
    old_sets.get(change.tenant) is some(before)
      and @workers_of(change.tenant) is some(after)
      and change.is_between(before, after)
  }

  tenants = old_sets.keys().sorted()
  prove is_in_order(tenants)
  tenants.map(
    tenant => Replacement.between(tenant, old_sets[tenant], @workers_of(tenant) else never)
  )
}

fn Replacement.between(tenant: Str, before: [Text], after: [Text]) -> Replacement {
  claim result.tenant == tenant and result.is_between(before, after)

  removed = before.filter(worker => not after.has(worker))
  added = after.filter(worker => not before.has(worker))
  Replacement { tenant, removed, added }
}

// Takes a worker out of service, and gives its zone and its tenants to a new one. That needs no
// search, so it works however full the fleet is. The result is in order of the tenants' names.
pub fn Shards.replace_worker(edit self, old_worker: Str, new_worker: Str) -> List<Replacement>
    fails BadInput {
  // It's only refused for a bad name.
  spec zone = (old self).zone_of(old_worker)
  claim if zone is none {
    fails :unknown_worker(name) and name == old_worker
  } else if (old self).zone_of(new_worker) is not none {
    fails :duplicate_worker(name) and name == new_worker
  } else {
    succeeds
  }

  claim if fails { identical(self, old self) }
  claim @settings() == (old self).settings() and identical(@zone_names, old @zone_names)
  claim if succeeds {
    @zone_of(new_worker) == zone and @zone_of(old_worker) is none
  }

  claim every other: Text {
    other == old_worker or other == new_worker or @zone_of(other) == (old self).zone_of(other)
  }

  claim if succeeds {
    every worker: Text {
      @is_draining(worker) == ((old self).is_draining(worker) and worker != old_worker)
    }
  }

  // Every set is as it was, but for that worker.
  claim if succeeds {
    every tenant: Text {
      if (old self).workers_of(tenant) is some(before) {
        @workers_of(tenant) is some(after) and is_swapped(before, after, old_worker, new_worker)
      } else {
        @workers_of(tenant) is none
      }
    }
  }

  // The result has each of its tenants, once.
  claim if succeeds {
    is_in_order(result.map(change => change.tenant)) and every change in result {
      change.removed == [old_worker] and change.added == [new_worker]
    }
  }

  claim if succeeds {
    every tenant: Text {
      (any change in result { change.tenant == tenant })
        == ((old self).workers_of(tenant) is some(before) and before.has(old_worker))
    }
  }

  number = @worker_names.position(old_worker) else fail :unknown_worker(old_worker)
  if @worker_names.has(new_worker) { fail :duplicate_worker(new_worker) }

  // The last name moves into the gap, so the new worker gets the old one's number.
  @worker_names.add(new_worker)
  @worker_names.swap_remove(old_worker)
  @roster.undrain([number])

  tenants = names_of(@tenant_names, @roster.tenants_of[number].keys()).sorted()
  prove is_distinct(tenants)
  prove is_in_order(tenants)
  prove every at, name in @tenant_names.keys() { tenants.has(name) == @roster.sets[at].has(number) }
  prove every tenant: Text {
    tenants.has(tenant)
      == ((old self).workers_of(tenant) is some(before) and before.has(old_worker))
  }

  tenants.map(tenant => Replacement { tenant, removed: [old_worker], added: [new_worker] })
}

// Returns a tenant's workers, or none if it hasn't been given any.
pub fn Shards.workers_of(self, tenant: Str) -> List<Text>? {
  names_of(@worker_names, @roster.sets[try @tenant_names.position(tenant)])
}

// Returns a worker's zone, or none if the worker isn't in service.
pub fn Shards.zone_of(self, worker: Str) -> Text? {
  copy @zone_names.key_at(@roster.zone_of[try @worker_names.position(worker)])
}

// Returns every tenant's workers.
pub fn Shards.assignments(self) -> Map<Text, List<Text>> {
  claim every tenant: Text { result.get(tenant) == @workers_of(tenant) }

  var all = Map<Text, List<Text>>()
  for number, set in @roster.sets {
    invariant every tenant: Text {
      all.get(tenant)
        == if @tenant_names.position(tenant) is some(at) and at < number {
          @workers_of(tenant)
        } else {
          none
        }
    }

    all[@tenant_names.key_at(number)] = names_of(@worker_names, set)
  }

  all
}

// Returns the workers that are in service.
pub fn Shards.zones(self) -> List<Zone> {
  claim @has_just(result)
  claim result.map(zone => zone.name) == @zone_names.keys()
  claim every zone in result {
    zone.workers == @worker_names.keys().filter(worker => @zone_of(worker) == zone.name)
  }

  var zones = @zone_names.map(name => Zone { name, workers: [] })
  for worker, zone in @roster.zone_of {
    invariant zones.size == @zone_names.size and every at, each in zones {
      each.name == @zone_names.keys()[at]
        and each.workers
          == @worker_names.keys()[..worker].filter(name => @zone_of(name) == each.name)
    }

    zones[zone].workers.push(@worker_names.key_at(worker))
  }

  zones
}

// Returns the settings, with max_per_zone filled in. Save these and not your own, since the default
// may come out tighter once the workers have changed.
pub fn Shards.settings(self) -> Settings {
  Limits { set_size, max_shared, max_per_zone } = @roster.limits
  Settings { set_size, max_shared, max_per_zone, seed: @seed }
}

// Says who would be cut off if every worker in a zone failed.
pub fn Shards.impact_of_zone(self, zone: Str) -> Impact fails BadInput {
  spec failed = @worker_names.keys().filter(worker => @zone_of(worker) == zone)
  claim fails == not @zone_names.has(zone)
  claim if succeeds { @is_impact(result, failed) }

  // If sets have to span zones, one zone's failure leaves everyone a worker.
  claim if succeeds and @roster.limits.max_per_zone < @roster.limits.set_size {
    result.wholly.is_empty()
  }

  if not @zone_names.has(zone) { fail :unknown_zone(zone) }
  prove every tenant: Text {
    if @workers_of(tenant) is some(set) { overlap(set, failed) <= @roster.limits.max_per_zone }
  } by {
    no_set_crowds_a_zone(self, tenant, zone)
  }

  @impact_of_workers(@worker_names.keys().filter(worker => @zone_of(worker) == zone))
}

// Says who would be cut off if all of a tenant's workers failed. That includes the tenant itself.
pub fn Shards.impact_of_tenant(self, tenant: Str) -> Impact fails BadInput {
  claim if @workers_of(tenant) is some(set) { succeeds and @is_impact(result, set) } else { fails }

  // If sets have to differ, a tenant can't take anyone else down with it.
  claim if succeeds and @roster.limits.max_shared < @roster.limits.set_size {
    every cut_off in result.wholly { cut_off == tenant }
  }

  prove every other: Text {
    if other != tenant and @workers_of(other) is some(set) and @workers_of(tenant) is some(failed) {
      overlap(set, failed) <= @roster.limits.max_shared
    }
  } by {
    no_two_tenants_share_too_many(self, other, tenant)
  }

  @impact_of_workers(@workers_of(tenant) else fail :unknown_tenant(tenant))
}

// Says who would be cut off if these workers failed.
pub fn Shards.impact_of_workers(self, workers: [Text]) -> Impact fails BadInput {
  claim fails == workers.any(worker => @zone_of(worker) is none)
  claim if succeeds { @is_impact(result, workers) }

  failed = numbers_of(@worker_names, workers)
  losses = @roster.losses(failed)
  prove every number, set in @roster.sets {
    @workers_of(@tenant_names.keys()[number]) is some(named)
      and named.size == set.size
      and overlap(named, workers) == overlap(set, failed)
  } by {
    counting.naming_keeps_overlap(
      @worker_names.keys(),
      set,
      failed,
      names_of(@worker_names, set),
      workers,
    )
  }

  var wholly = List<Text>(), partly = List<Loss>()
  for number, lost in losses {
    invariant @has_only_true_losses(wholly, partly, workers)
    invariant every done, _ in losses {
      _rest.has(done) or is_listed(@tenant_names.keys()[done], wholly, partly)
    }

    invariant is_distinct(wholly) and partly.all_distinct(loss => loss.tenant)
    invariant every later, _ in losses {
      not (_rest.has(later) and is_listed(@tenant_names.keys()[later], wholly, partly))
    }

    tenant = @tenant_names.key_at(number)
    left = @roster.limits.set_size - lost
    if left == 0 { wholly.push(tenant) } else { partly.push(Loss { tenant, lost, left }) }
  }

  wholly.sort()
  partly.sort_by(loss => loss.tenant[..])
  prove is_in_order(wholly)
  prove partly.all_distinct(loss => loss.tenant)
  prove is_in_order(partly.map(loss => loss.tenant))
  Impact { wholly, partly }
}

fn numbers_of(workers: Set<Text>, names: [Text]) -> List<Size> fails BadInput {
  claim fails == names.any(name => not workers.has(name))
  claim if succeeds {
    result.size == names.size and every at, number in result {
      number < workers.size and workers.keys()[number] == names[at]
    }
  }

  names.map(name => workers.position(name) else fail BadInput.unknown_worker(name))
}

fn names_of(names: Set<Text>, numbers: [Size]) -> List<Text> {
  proved require every number in numbers { number < names.size }
  claim result.size == numbers.size
    and every at, number in numbers { result[at] == names.keys()[number] }

  numbers.map(number => copy names.key_at(number))
}
