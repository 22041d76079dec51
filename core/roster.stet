// Records which tenants have which workers. Tenants, workers and zones are all numbered from 0.

pub data Limits { set_size: Size, max_shared: Size, max_per_zone: Size }

pub type Roster {
  pub readonly limits: Limits,
  // Each worker's zone, which is less than zone_count.
  pub readonly zone_of: List<Size> = [],
  pub readonly zone_count: Size = 0,
  // Each tenant's workers.
  pub readonly sets: List<List<Size>> = [],
  // Each worker's tenants, so that nothing has to look at every set.
  pub readonly tenants_of: List<List<Size>> = [],
}

// Why a set doesn't fit: it has a worker twice, has too many in a zone, or shares too many with a
// tenant.
pub type Conflict = repeats(Size) | crowds(Size) | overlaps(Size)

pub fn Roster.new(limits: Limits) -> Roster { Roster { limits } }

pub fn Roster.worker_count(self) -> Size { @zone_of.size }

pub fn Roster.load(self, worker: Size) -> Size { @tenants_of[worker].size }

pub fn Roster.add_worker(edit self, zone: Size) {
  @zone_count = max(@zone_count, zone + 1)
  @zone_of.push(zone)
  @tenants_of.push([])
}

pub fn Roster.add_tenant(edit self, set: [Size]) {
  @sets.push([])
  @give(@sets.size - 1, set)
}

// The last tenant takes the removed one's number.
pub fn Roster.remove_tenant(edit self, tenant: Size) {
  _ = @take_back(tenant)
  last = @sets.size - 1
  if tenant != last {
    moved = @take_back(last)
    @give(tenant, moved)
  }

  _ = @sets.pop()
}

// Gives a set to a tenant that has no workers.
pub fn Roster.give(edit self, tenant: Size, set: [Size]) {
  for worker in set { @tenants_of[worker].push(tenant) }
  @sets[tenant] = copy set
}

// Leaves a tenant with no workers, and returns those that it had.
pub fn Roster.take_back(edit self, tenant: Size) -> List<Size> {
  set = replace(edit @sets[tenant], [])
  for worker in set { @tenants_of[worker].retain(other => other != tenant) }
  set
}

// Returns a roster of just the workers that stay, each numbered by its position in that list.
pub fn Roster.with_only(self, staying: [Size]) -> Roster {
  var smaller = Roster(@limits), new_number = List<Size?>.filled(@worker_count(), none)
  for at, worker in staying {
    smaller.add_worker(@zone_of[worker])
    new_number[worker] = at
  }

  for set in @sets {
    smaller.add_tenant(set.filter_map(worker => new_number[worker]))
  }

  smaller
}

// Returns how many workers two sets have in common.
pub fn count_shared(set: [Size], other: [Size]) -> Size { set.count(worker => other.has(worker)) }

// Returns how many of these workers are in each zone.
pub fn Roster.count_by_zone(self, workers: [Size]) -> List<Size> {
  var counts = List<Size>.filled(@zone_count, 0)
  for worker in workers { counts[@zone_of[worker]] += 1 }
  counts
}

pub fn Roster.workers_in(self, zone: Size) -> List<Size> {
  var workers = List<Size>()
  for worker, its_zone in @zone_of {
    if its_zone == zone { workers.push(worker) }
  }

  workers
}

// Returns how many of the failed workers each tenant has, for the tenants that have any.
pub fn Roster.losses(self, failed: [Size]) -> Map<Size, Size> {
  var is_failed = List.filled(@worker_count(), false)
  for worker in failed { is_failed[worker] = true }

  var losses = Map<Size, Size>()
  for worker in failed {
    for tenant in @tenants_of[worker] {
      if not losses.has(tenant) { losses[tenant] = @sets[tenant].count(its => is_failed[its]) }
    }
  }

  losses
}

// Returns a reason why a new tenant couldn't have this set, if there is one.
pub fn Roster.conflict(self, set: [Size]) -> Conflict? {
  for at, worker in set {
    if set[..at].has(worker) { return :repeats(worker) }
  }

  for zone, count in @count_by_zone(set) {
    if count > @limits.max_per_zone { return :crowds(zone) }
  }

  for tenant, count in @losses(set) {
    if count > @limits.max_shared { return :overlaps(tenant) }
  }

  none
}
