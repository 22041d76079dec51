// Records which tenants have which workers. Tenants, workers and zones are all numbered from 0.

part restore

import ./counting { in_zone, is_distinct, is_renumbered, is_spanning, is_subset, overlap }
import ./groups as grouping { Groups, are_groups_few }

pub data Limits { set_size: Size, max_shared: Size, max_per_zone: Size }
  where set_size > 0 and max_per_zone > 0

pub type Roster {
  pub readonly limits: Limits,
  // Each worker's zone, which is less than zone_count.
  pub readonly zone_of: List<Size> = [],
  pub readonly zone_count: Size = 0,
  // Each tenant's workers.
  pub readonly sets: List<List<Size>> = [],
  // Each worker's tenants, so that nothing has to look at every set.
  pub readonly tenants_of: List<Set<Size>> = [],
  // The workers that no search may add to a set. They count in the limits like any other.
  pub readonly draining: Set<Size> = Set(),
  // The index for restoring. The top of restore.stet says when there is one.
  groups: Groups? = none,
}
  claim every worker in @draining { worker < @zone_of.size }
  claim every zone in @zone_of { zone < @zone_count }
  claim every set in @sets { is_spread(@limits, @zone_of, set) }

  // No two tenants share more workers than the limit allows.
  claim every tenant, set in @sets {
    every other, other_set in @sets {
      other == tenant or overlap(set, other_set) <= @limits.max_shared
    }
  }

  // tenants_of and sets always agree.
  claim @tenants_of.size == @zone_of.size
  claim every tenant, set in @sets {
    every worker in set { @tenants_of[worker].has(tenant) }
  }

  claim every worker, tenants in @tenants_of {
    every tenant in tenants { tenant < @sets.size and @sets[tenant].has(worker) }
  }

  claim if @groups is some(groups) {
    groups.max_shared == @limits.max_shared and groups.covers(@sets)
  }

// Whether a set has different workers that all exist, and not too many in any zone.
pub spec fn is_spread(limits: Limits, zone_of: [Size], set: [Size]) -> Bool {
  is_distinct(set)
    and (every worker in set { worker < zone_of.size })
    and every zone: Size { in_zone(zone_of, set, zone) <= limits.max_per_zone }
}

// Whether a tenant that has no workers could be given this set.
pub spec fn Roster.fits(self, set: [Size]) -> Bool {
  is_spread(@limits, @zone_of, set)
    and every other in @sets { overlap(set, other) <= @limits.max_shared }
}

pub spec fn Roster.fits_in_full(self, set: [Size]) -> Bool {
  @fits(set) and set.size == @limits.set_size
}

// Whether a set has all the kept workers, and no other that's draining.
pub spec fn builds_on(set: [Size], kept: [Size], draining: Set<Size>) -> Bool {
  is_subset(kept, set) and every worker in set { kept.has(worker) or not draining.has(worker) }
}

// Whether a tenant's set spans, or else no set that builds on the kept workers would, beside the
// others.
pub spec fn Roster.spans_if_it_can(self, tenant: Size, kept: [Size]) -> Bool {
  opaque

  tenant < @sets.size
    and (is_spanning(@zone_of, @sets[tenant]) or every set: List<Size> {
      not (@fits_in_place_of(tenant, set)
        and builds_on(set, kept, @draining)
        and is_spanning(@zone_of, set))
    })
}

// Whether this full set would keep to the limits in place of a tenant's own. It may have any
// workers, so it takes `builds_on` to judge the kept and draining ones.
pub spec fn Roster.fits_in_place_of(self, tenant: Size, set: [Size]) -> Bool {
  is_spread(@limits, @zone_of, set)
    and set.size == @limits.set_size
    and every other, other_set in @sets {
      other == tenant or overlap(set, other_set) <= @limits.max_shared
    }
}

// Whether two rosters differ in nothing but their tenants.
pub spec fn Roster.has_workers_of(self, other: Roster) -> Bool {
  @limits == other.limits
    and @zone_of == other.zone_of
    and @zone_count == other.zone_count
    and identical(@draining, other.draining)
}

pub proof fn subset_fits(roster: Roster, few: [Size], set: [Size]) {
  require roster.fits(set), is_distinct(few), is_subset(few, set)
  claim roster.fits(few)

  prove every zone: Size {
    in_zone(roster.zone_of, few, zone) <= in_zone(roster.zone_of, set, zone)
  } by {
    counting.subset_has_fewer_in_zone(roster.zone_of, few, set, zone)
  }

  prove every other in roster.sets { overlap(few, other) <= overlap(set, other) } by {
    counting.subset_overlaps_less(few, set, other)
  }
}

pub fn Roster.new(limits: Limits) -> Roster { Roster { limits } }

pub fn Roster.worker_count(self) -> Size { @zone_of.size }

pub fn Roster.load(self, worker: Size) -> Size {
  proved require worker < @zone_of.size

  @tenants_of[worker].size
}

pub fn Roster.add_worker(edit self, zone: Size) {
  proved require zone < Size.largest()
  claim @zone_of == old @zone_of + [zone] and @zone_count == max(old @zone_count, zone + 1)
  claim @sets == old @sets and @limits == old @limits and identical(@draining, old @draining)

  @zone_count = max(@zone_count, zone + 1)
  @zone_of.push(zone)
  @tenants_of.push(Set())
}

// Whether each of a worker's tenants would keep to max_per_zone, if the worker were in this zone.
pub fn Roster.can_move(self, worker: Size, zone: Size) -> Bool {
  proved require worker < @zone_of.size

  @tenants_of[worker].all(tenant => {
    @sets[tenant].count(its => its == worker or @zone_of[its] == zone) <= @limits.max_per_zone
  })
}

pub fn Roster.move_worker(edit self, worker: Size, zone: Size) {
  proved require worker < @zone_of.size and zone < Size.largest() and @can_move(worker, zone)

  @zone_count = max(@zone_count, zone + 1)
  @zone_of[worker] = zone
}

pub fn Roster.drain(edit self, workers: [Size]) {
  proved require every worker in workers { worker < @zone_of.size }

  @draining.extend(workers)
}

pub fn Roster.undrain(edit self, workers: [Size]) {
  for worker in workers { @draining.swap_remove(worker) }
}

pub fn Roster.add_tenant(edit self, set: [Size]) {
  proved require @fits(set)
  claim @sets == old @sets + [set] and @has_workers_of(old self)

  @sets.push([])
  @give(@sets.size - 1, set)
}

// The last tenant takes the removed one's number.
pub fn Roster.remove_tenant(edit self, tenant: Size) {
  proved require tenant < @sets.size
  claim @sets == (old @sets).swap_removed(tenant) and @has_workers_of(old self)

  _ = @take_back(tenant)
  last = @sets.size - 1
  if tenant != last {
    moved = @take_back(last)
    @give(tenant, moved)
  }

  _ = @sets.pop()
}

// Gives a set to a tenant that has no workers.
pub fn Roster.give(edit self, tenant: Size, set: [Size]) {
  proved require tenant < @sets.size and @sets[tenant].is_empty() and @fits(set)
  claim @sets == (old @sets).with_item_at(tenant, set) and @has_workers_of(old self)

  prove every other in @sets { overlap(other, set) == overlap(set, other) } by {
    counting.overlap_is_mutual(set, other)
  }

  for at, worker in set {
    invariant @tenants_of.size == @zone_of.size
    invariant every each, tenants in @tenants_of {
      every other: Size {
        tenants.has(other)
          == ((old @tenants_of)[each].has(other) or (other == tenant and set[..at].has(each)))
      }
    }

    @tenants_of[worker].add(tenant)
  }

  @sets[tenant] = copy set
  if edit @groups is some(groups) {
    spec before = groups
    groups.add(set)
    proof grouping.adding_covers(before, groups, old @sets, tenant, @sets[tenant])
  }
}

// Leaves a tenant with no workers, and returns those that it had.
pub fn Roster.take_back(edit self, tenant: Size) -> List<Size> {
  proved require tenant < @sets.size
  claim result == old @sets[tenant] and @fits(result)
  claim @sets == (old @sets).with_item_at(tenant, []) and @has_workers_of(old self)

  set = replace(edit @sets[tenant], [])
  for at, worker in set {
    invariant @tenants_of.size == @zone_of.size
    invariant every each, tenants in @tenants_of {
      every other: Size {
        tenants.has(other)
          == ((old @tenants_of)[each].has(other) and not (other == tenant and set[..at].has(each)))
      }
    }

    @tenants_of[worker].swap_remove(tenant)
  }

  if edit @groups is some(groups) {
    spec before = groups
    groups.remove(set)
    proof grouping.removing_covers(before, groups, old @sets, tenant)
  }

  set
}

// Whether this is what's left of a roster if only these workers stay.
pub spec fn Roster.is_only(self, staying: [Size], whole: Roster) -> Bool {
  @limits == whole.limits
    and @zone_count <= whole.zone_count
    and is_distinct(staying)
    and @zone_of.size == staying.size
    and (every at, worker in staying {
      worker < whole.zone_of.size and @zone_of[at] == whole.zone_of[worker]
    })
    and (every at, worker in staying { @draining.has(at) == whole.draining.has(worker) })
    and @sets.size == whole.sets.size
    and every tenant, set in whole.sets {
      is_renumbered(@sets[tenant], set, staying) and @sets[tenant].size <= set.size
    }
}

// Returns a roster of just the workers that stay, each numbered by its position in that list.
// It has no index, since that goes by the old numbers, and would slow the searches that refill it.
pub fn Roster.with_only(self, staying: [Size]) -> Roster {
  proved require is_distinct(staying) and every worker in staying { worker < @zone_of.size }
  claim result.is_only(staying, self)

  var smaller = Roster(@limits), new_number = List<Size?>.filled(@worker_count(), none)
  for at, worker in staying {
    invariant new_number.size == @zone_of.size
      and every i in 0..at { new_number[staying[i]] == some(i) }
    invariant every each, number in new_number {
      if number is some(i) { i < at and staying[i] == each }
    }

    smaller.add_worker(@zone_of[worker])
    if @draining.has(worker) { smaller.drain([at]) }
    new_number[worker] = at
  }

  spec empty = smaller
  for tenant, set in @sets {
    invariant smaller.has_workers_of(empty) and smaller.sets.size == tenant

    renumbered = set.filter_map(worker => new_number[worker])
    prove is_renumbered(renumbered, set, staying)
    prove is_distinct(renumbered)
    prove every zone: Size {
      in_zone(smaller.zone_of, renumbered, zone) <= in_zone(@zone_of, set, zone)
    } by {
      counting.renumbering_keeps_zones(@zone_of, smaller.zone_of, renumbered, set, staying, zone)
    }

    prove every done in 0..tenant {
      overlap(renumbered, smaller.sets[done]) <= overlap(set, @sets[done])
    } by {
      counting.renumbering_keeps_overlap(renumbered, set, smaller.sets[done], @sets[done], staying)
    }

    smaller.add_tenant(renumbered)
  }

  smaller
}

// Returns how many workers two sets have in common.
pub fn count_shared(set: [Size], other: [Size]) -> Size {
  claim result == overlap(set, other)

  set.count(worker => other.has(worker))
}

// Returns how many of these workers are in each zone.
pub fn Roster.count_by_zone(self, workers: [Size]) -> List<Size> {
  proved require every worker in workers { worker < @zone_of.size }
  claim result.size == @zone_count
  claim every zone, count in result { count == in_zone(@zone_of, workers, zone) }

  var counts = List<Size>.filled(@zone_count, 0)
  for worker in workers { counts[@zone_of[worker]] += 1 }

  counts
}

// Whether these workers are in at least two zones.
pub fn Roster.spans(self, workers: [Size]) -> Bool {
  proved require every worker in workers { worker < @zone_of.size }
  claim result == is_spanning(@zone_of, workers)

  workers.any(worker => @zone_of[worker] != @zone_of[workers[0]])
}

// Whether it's up to the search if a set spans. Otherwise every full set does, or none can.
pub fn Roster.is_spanning_optional(self) -> Bool {
  claim result or every tenant, set in @sets {
    set.size != @limits.set_size or every kept: List<Size> { @spans_if_it_can(tenant, kept) }
  }

  prove every set in @sets {
    if set.size > @limits.max_per_zone { is_spanning(@zone_of, set) }
  } by {
    if not is_spanning(@zone_of, set) { counting.one_zone_has_all(@zone_of, set) }
  }

  1 < @limits.set_size <= @limits.max_per_zone and @zone_of.any(zone => zone != @zone_of[0])
}

pub fn Roster.workers_except(self, left_out: [Size]) -> List<Size> {
  claim is_distinct(result)
  claim every worker: Size {
    result.has(worker) == (worker < @zone_of.size and not left_out.has(worker))
  }

  excluded = Set.of(left_out)
  List<Size>.filled_by(@worker_count(), worker => worker).filter(worker => not excluded.has(worker))
}

// Returns whether each worker is one of these.
fn Roster.marks(self, workers: [Size]) -> List<Bool> {
  proved require every worker in workers { worker < @zone_of.size }
  claim result.size == @zone_of.size
  claim every worker in 0..result.size { result[worker] == workers.has(worker) }

  var is_marked = List.filled(@worker_count(), false)
  for worker in workers { is_marked[worker] = true }

  is_marked
}

// Returns how many of the failed workers each tenant has, for the tenants that have any.
pub fn Roster.losses(self, failed: [Size]) -> Map<Size, Size> {
  proved require every worker in failed { worker < @zone_of.size }
  claim @are_true_losses(result, failed)
  claim every tenant, set in @sets { result.has(tenant) or overlap(set, failed) == 0 }

  is_failed = @marks(failed)
  var losses = Map<Size, Size>()
  for at, worker in failed {
    invariant @are_true_losses(losses, failed)
    invariant every done in failed[..at] {
      done < @tenants_of.size and every tenant in @tenants_of[done] { losses.has(tenant) }
    }

    for tenant in @tenants_of[worker] {
      if not losses.has(tenant) { losses[tenant] = @sets[tenant].count(its => is_failed[its]) }
    }
  }

  losses
}

pub spec fn Roster.are_true_losses(self, losses: Map<Size, Size>, failed: [Size]) -> Bool {
  every tenant, lost in losses {
    tenant < @sets.size and lost == overlap(@sets[tenant], failed) and lost > 0
  }
}
