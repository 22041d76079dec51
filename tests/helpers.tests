import shards { Zone }

// Returns zones a, b and so on, of these sizes. Zone a has workers a0, a1 and so on.
pub fn zones_of(sizes: [Size]) -> List<Zone> {
  List.filled_by(sizes.size, at => {
    name = "{Char(u8('a') + u8(at))}"
    Zone { name, workers: List.filled_by(sizes[at], number => "{name}{number}") }
  })
}

pub fn count_in_zone(workers: [Text], zone: Str) -> Int {
  workers.count(worker => worker.starts_with(zone))
}
