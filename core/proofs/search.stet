// Why the search only drops candidates that are in no set that fits.

part of search

// Two workers that could each be added can both be, unless a tenant or a zone is at its limit.
proof fn when_both_fit(roster: Roster, earlier: [Size], newest: Size, worker: Size) {
  require roster.fits(earlier + [newest]), roster.fits(earlier + [worker])

  spec chosen = earlier + [newest]
  claim worker < roster.zone_of.size
    and roster.fits(chosen + [worker])
      == (worker != newest
        and not is_barred_by(roster, chosen, newest, worker)
        and in_zone(roster.zone_of, chosen, roster.zone_of[worker]) < roster.limits.max_per_zone)

  prove every set in roster.sets {
    overlap(chosen + [worker], set) == overlap(chosen, set) + Int(set.has(worker))
  }
}

// A set that fits can be built up in any order.
proof fn any_next_fits(roster: Roster, chosen: [Size], set: [Size]) {
  require roster.fits(set), is_distinct(chosen), is_subset(chosen, set)
  claim every worker in set { chosen.has(worker) or roster.fits(chosen + [worker]) }

  prove every worker in set {
    if not chosen.has(worker) { roster.fits(chosen + [worker]) }
  } by {
    rosters.subset_fits(roster, chosen + [worker], set)
  }
}

// A set drawn from these workers has no more of them than can_fill counts.
proof fn zones_limit_size(roster: Roster, set: [Size], workers: [Size], zone_sizes: [Size]) {
  require roster.fits(set), is_subset(set, workers), zone_sizes.size == roster.zone_count
  require every zone, size in zone_sizes { size == in_zone(roster.zone_of, workers, zone) }
  claim set.size <= zone_sizes.sum(size => min(size, roster.limits.max_per_zone))

  prove every zone, size in zone_sizes {
    in_zone(roster.zone_of, set, zone) <= min(size, roster.limits.max_per_zone)
  } by {
    counting.subset_has_fewer_in_zone(roster.zone_of, set, workers, zone)
  }

  counting.first_zones_limit_size(roster.zone_of, set, zone_sizes, roster.limits.max_per_zone)
}
