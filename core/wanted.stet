// Says which sets a search is for, among those that keep to the limits.

import ./counting { is_spanning, is_subset }

const no_sets = Set<List<Size>>()

pub data Wanted {
  // Whether a set has to have workers in at least two zones.
  must_span: Bool = false,
  quota: Quota = Quota {},
  // Sets that the caller has already tried. They're borrowed, since there may be thousands.
  skipped: read Set<List<Size>> = no_sets,
}

// Whether a set is of the wanted kind, even if it's one to skip.
pub spec fn Wanted.is_met_by(self, zone_of: [Size], set: [Size]) -> Bool {
  @quota.is_met_by(set) and if @must_span { is_spanning(zone_of, set) }
}

// Whether a full set is one of these, in any order.
pub spec fn is_among(set: [Size], sets: Set<List<Size>>) -> Bool {
  any other in sets { is_subset(other, set) }
}

// Asks for a set that has at least `count` of these workers, whichever they are.
pub data Quota { workers: Set<Size> = Set(), count: Size = 0 }

pub spec fn Quota.is_met_by(self, set: [Size]) -> Bool {
  set.count(worker => @workers.has(worker)) >= @count
}

pub fn Quota.is_short(self, workers: [Size]) -> Bool {
  claim result == not @is_met_by(workers)

  workers.count(worker => @workers.has(worker)) < @count
}
