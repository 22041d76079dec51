// Adds a set that no search found, so it has to be checked against every limit. In a crowded
// roster, an index of the tenants' groups makes that quick. The index never changes an answer, and
// it takes time and memory to keep, so it only exists for a while:
// - A roster starts without one, and `restore_tenant` builds it once a set's workers are crowded.
// - From then on, `give` and `take_back` keep it up to date, whichever call they're part of.
// - `with_only` leaves it behind, so a retirement leaves none until a restore needs it again.

part of roster

// With more tenants than this on a worker, it's quicker to look up a set's groups than to compare.
const crowded_load = 250

// Why a set doesn't fit: it has a worker twice, has too many in a zone, or shares too many with a
// tenant.
pub type Conflict = repeats(Size) | crowds(Size) | overlaps(Size)

// Adds a tenant with this set, or else returns a reason why it doesn't fit.
pub fn Roster.restore_tenant(edit self, set: [Size]) -> Conflict? {
  proved require every worker in set { worker < @zone_of.size }
  claim (result is none) == (old self).fits(set) and @has_workers_of(old self)
  claim if result is none { @sets == old @sets + [set] } else { identical(self, old self) }

  if @conflict(set) is some(conflict) { return conflict }
  @add_tenant(set)
  if @groups is none and @is_worth_indexing(set) { @groups = Groups(@sets, @limits.max_shared) }
  none
}

// Whether `overlapping_tenant` has to look at many tenants for a set like this, and an index
// would be small enough.
fn Roster.is_worth_indexing(self, set: [Size]) -> Bool {
  proved require every worker in set { worker < @zone_of.size }

  are_groups_few(@limits.set_size, @limits.max_shared)
    and set.count(worker => @load(worker) > crowded_load) > @limits.max_shared
}

// Returns a reason why a new tenant couldn't have this set, if there is one.
fn Roster.conflict(self, set: [Size]) -> Conflict? {
  proved require every worker in set { worker < @zone_of.size }
  claim (result is none) == @fits(set)

  for at, worker in set {
    if set[..at].has(worker) { return :repeats(worker) }
  }

  for zone, count in @count_by_zone(set) {
    if count > @limits.max_per_zone { return :crowds(zone) }
  }

  :overlaps(try @overlapping_tenant(set))
}

// Returns a tenant that has more than max_shared of these workers, if there is one.
fn Roster.overlapping_tenant(self, set: [Size]) -> Size? {
  proved require is_distinct(set) and every worker in set { worker < @zone_of.size }
  claim if result is some(tenant) {
    tenant < @sets.size and overlap(set, @sets[tenant]) > @limits.max_shared
  } else {
    every other in @sets { overlap(set, other) <= @limits.max_shared }
  }

  if @groups is some(groups) and not groups.may_overlap(set) {
    prove every tenant, other in @sets { overlap(set, other) <= @limits.max_shared } by {
      grouping.nobody_overlaps(groups, @sets, set, tenant)
    }

    return none
  }

  is_in_set = @marks(set)
  prove every other in @sets { other.count(its => is_in_set[its]) == overlap(set, other) } by {
    counting.overlap_is_mutual(set, other)
  }

  // Such a tenant still has one of them if max_shared are left out, so the busiest can be.
  busiest_first = set.sorted_by(worker => -@load(worker))
  skipped = min(@limits.max_shared, set.size)
  for at, worker in busiest_first[skipped..] {
    invariant every done in busiest_first[skipped..][..at] {
      every tenant in @tenants_of[done] { overlap(set, @sets[tenant]) <= @limits.max_shared }
    }

    for tenant in @tenants_of[worker] {
      if @sets[tenant].count(its => is_in_set[its]) > @limits.max_shared { return tenant }
    }
  }

  prove every other in @sets { overlap(set, other) <= @limits.max_shared } by {
    if overlap(set, other) > @limits.max_shared {
      prove every worker in set {
        if other.has(worker) { busiest_first[..skipped].has(worker) }
      }

      counting.subset_counts_less(
        set,
        busiest_first[..skipped],
        worker => other.has(worker),
        _ => true,
      )
    }
  }

  none
}
