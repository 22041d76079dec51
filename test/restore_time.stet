// Restores 200,000 tenants on 64 workers, as after a restart. That has to take under ten seconds.
//
// The time is of a built program, on the real clock, so this is a script and not one of the tests
// in tests/. `stet test --scripts` looks for its scripts in test/.

import random
import shards { Settings, Shards, Zone }

// Adds each set of six that starts with these workers, has at most two in a zone of 16, and adds up
// to a multiple of 64. Any five of its workers decide the sixth, so no two sets share five.
fn add_sets(start: [Int], edit sets: List<List<Int>>) {
  decreases 6 - start.size

  if start.size >= 6 {
    sets.push(start)
    return
  }

  for worker in (start.last() else -1) + 1..64 {
    if start.size == 5 and (start.sum() + worker) % 64 != 0 { continue }
    if start.size >= 2 and start[start.size - 2] / 16 == worker / 16 { continue }
    add_sets(start + [worker], edit sets)
  }
}

fn name_of(worker: Int) -> Text { "z{worker / 16}w{worker % 16}" }

fn main() {
  var sets = List<List<Int>>(), rng = random.new(0)
  add_sets([], edit sets)
  if sets.size != 453_568 { panic("these aren't the sets that were meant") }
  saved = rng.sample(sets, 200_000).map(set => set.map(name_of))

  zones = List.filled_by(4, zone => {
    Zone { name: "z{zone}", workers: List.filled_by(16, number => name_of(16 * zone + number)) }
  })

  start = Clock.monotonic()
  var fleet = Shards(zones, Settings { set_size: 6, max_shared: 4 })
  for number, set in saved {
    fleet.restore("t{number}", set)
    if Clock.monotonic() - start >= 10s { panic("ten seconds have gone, at tenant {number}") }
  }

  Console.print("restored {saved.size} tenants in {Clock.monotonic() - start}")
}
