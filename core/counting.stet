// The terms that claims use for sets of workers, and some facts about them. None of it is compiled.

pub spec fn is_distinct<T: Exact>(items: [T]) -> Bool { items.all_distinct(item => item) }

pub spec fn is_subset<T: Exact>(some_items: [T], items: [T]) -> Bool {
  every item in some_items { items.has(item) }
}

// How many of a set's workers another set has too.
pub spec fn overlap<T: Exact>(set: [T], other: [T]) -> Int {
  set.count(worker => other.has(worker))
}

// How many of a set's workers are in a zone.
pub spec fn in_zone(zone_of: [Size], set: [Size], zone: Int) -> Int {
  set.count(worker => worker < zone_of.size and zone_of[worker] == zone)
}

// Whether a set has workers in at least two zones.
pub spec fn is_spanning(zone_of: [Size], set: [Size]) -> Bool {
  any worker in set {
    any other in set {
      worker < zone_of.size and other < zone_of.size and zone_of[worker] != zone_of[other]
    }
  }
}

// Whether `after` has the workers of `before` that stay, each as its position in `staying`.
pub spec fn is_renumbered(after: [Size], before: [Size], staying: [Size]) -> Bool {
  (every at in after { at < staying.size })
    and every at, worker in staying { after.has(at) == before.has(worker) }
}

pub proof fn subset_counts_less<T: Exact>(few: [T], many: [T], f: fn(T) -> Bool, g: fn(T) -> Bool) {
  require is_distinct(few),
    every item in few {
      if f(item) { many.has(item) and g(item) }
    }

  claim few.count(f) <= many.count(g)

  pigeonhole(few.filter(f), item => item, many.filter(g))
}

pub proof fn overlap_is_mutual<T: Exact>(set: [T], other: [T]) {
  require is_distinct(set), is_distinct(other)
  claim overlap(set, other) == overlap(other, set)

  // The first count is at most the second.
  subset_counts_less(set, other, worker => other.has(worker), worker => set.has(worker))

  // And the second is at most the first.
  subset_counts_less(other, set, worker => set.has(worker), worker => other.has(worker))
}

pub proof fn subset_overlaps_less(few: [Size], set: [Size], other: [Size]) {
  require is_distinct(few), is_subset(few, set)
  claim overlap(few, other) <= overlap(set, other)

  subset_counts_less(few, set, worker => other.has(worker), worker => other.has(worker))
}

pub proof fn subset_has_fewer_in_zone(zone_of: [Size], few: [Size], set: [Size], zone: Int) {
  require is_distinct(few), is_subset(few, set)
  claim in_zone(zone_of, few, zone) <= in_zone(zone_of, set, zone)

  subset_counts_less(
    few,
    set,
    worker => worker < zone_of.size and zone_of[worker] == zone,
    worker => worker < zone_of.size and zone_of[worker] == zone,
  )
}

pub proof fn one_zone_has_all(zone_of: [Size], set: [Size]) {
  require set.size > 0, every worker in set { worker < zone_of.size }
  require not is_spanning(zone_of, set)
  claim in_zone(zone_of, set, zone_of[set[0]]) == set.size
}

// If the items that pass `f` have different labels, all among those that pass `g`, there are no
// more of them.
pub proof fn labels_count_less<T: Exact>(
  few: [Size],
  labels: [T],
  many: [T],
  f: fn(Size) -> Bool,
  g: fn(T) -> Bool,
) {
  require is_distinct(few), is_distinct(labels)
  require every at in few {
    at < labels.size and if f(at) { many.has(labels[at]) and g(labels[at]) }
  }

  claim few.count(f) <= many.count(g)

  if labels.size > 0 {
    pigeonhole(few.filter(f), at => labels.get(at) else labels[0], many.filter(g))
  }
}

pub proof fn renumbering_keeps_zones(
  old_zones: [Size],
  new_zones: [Size],
  after: [Size],
  before: [Size],
  staying: [Size],
  zone: Int,
) {
  require is_distinct(after), is_distinct(staying), is_renumbered(after, before, staying)
  require new_zones.size == staying.size,
    every at, worker in staying {
      worker < old_zones.size and new_zones[at] == old_zones[worker]
    }

  claim in_zone(new_zones, after, zone) <= in_zone(old_zones, before, zone)

  labels_count_less(
    after,
    staying,
    before,
    at => at < new_zones.size and new_zones[at] == zone,
    worker => worker < old_zones.size and old_zones[worker] == zone,
  )
}

pub proof fn renumbering_keeps_overlap(
  after: [Size],
  before: [Size],
  other_after: [Size],
  other_before: [Size],
  staying: [Size],
) {
  require is_distinct(after), is_distinct(staying)
  require is_renumbered(after, before, staying), is_renumbered(other_after, other_before, staying)
  claim overlap(after, other_after) <= overlap(before, other_before)

  labels_count_less(
    after,
    staying,
    before,
    at => other_after.has(at),
    worker => other_before.has(worker),
  )
}

// Whether `named` has the name of each worker in `set`.
pub spec fn is_named(named: [Text], set: [Size], names: [Text]) -> Bool {
  named.size == set.size
    and every at, worker in set { worker < names.size and named[at] == names[worker] }
}

pub proof fn naming_keeps_count(
  names: [Text],
  set: [Size],
  named: [Text],
  f: fn(Size) -> Bool,
  g: fn(Text) -> Bool,
) {
  require is_named(named, set, names), every at, worker in set { f(worker) == g(named[at]) }
  claim named.count(g) == set.count(f)

  if set.size > 0 {
    naming_keeps_count(names, set[..set.size - 1], named[..set.size - 1], f, g)
  }
}

pub proof fn naming_keeps_overlap(
  names: [Text],
  set: [Size],
  other: [Size],
  named: [Text],
  other_named: [Text],
) {
  require is_distinct(names), is_named(named, set, names), is_named(other_named, other, names)
  claim overlap(named, other_named) == overlap(set, other)
}

// Bounds how many of a set's workers are in the first few zones, given a bound for each.
pub proof fn first_zones_limit_size(zone_of: [Size], set: [Size], sizes: [Size], most: Size) {
  require every zone, size in sizes { in_zone(zone_of, set, zone) <= min(size, most) }
  claim in_first_zones(zone_of, set, sizes.size) <= sizes.sum(size => min(size, most))

  if sizes.size > 0 {
    first_zones_limit_size(zone_of, set, sizes[..sizes.size - 1], most)
  }
}

// The first few zones' counts add up to the number of workers that are in them.
pub proof fn first_zones_add_up(zone_of: [Size], set: [Size], sizes: [Size]) {
  require every zone, size in sizes { size == in_zone(zone_of, set, zone) }
  claim sizes.sum() == in_first_zones(zone_of, set, sizes.size)

  if sizes.size > 0 { first_zones_add_up(zone_of, set, sizes[..sizes.size - 1]) }
}

pub spec fn in_first_zones(zone_of: [Size], set: [Size], zones: Int) -> Int {
  set.count(worker => worker < zone_of.size and zone_of[worker] < zones)
}

// A sum over a list is the sum at some of its positions, if all the others add nothing.
pub proof fn sum_at_positions(counts: [Int], positions: [Size], values: [Size]) {
  require is_distinct(positions), values.size == positions.size
  require every i, at in positions { at < counts.size and counts[at] == values[i] }
  require every at, count in counts { count == 0 or positions.has(at) }
  claim counts.sum() == values.sum()

  if positions.size > 0 {
    spec last = positions.size - 1
    sum_at_positions(counts.with_item_at(positions[last], 0), positions[..last], values[..last])
  }
}
