// Times each call on large fleets, and on some that fill up.

import shards { Settings, Shards, Zone }

fn timed<E>(label: Str, work: fn() -> Text fails E) fails E {
  start = Clock.monotonic()
  outcome = work()
  Console.print("  {label}: {outcome}, in {Clock.monotonic() - start}")
  _ = Stdout.flush()
}

fn fill(edit fleet: Shards, tenants: Int) -> Text {
  for number in 0..tenants {
    _ = fleet.assign("t{number}") catch refusal { return "{number} tenants, and then {refusal}" }
  }

  "{tenants} tenants"
}

fn assign_one_more(edit fleet: Shards) -> Text {
  _ = fleet.assign("late") catch refusal { return "{refusal}" }
  "assigned"
}

fn restore(fleet: Shards) -> Text {
  var restored = Shards(fleet.zones(), fleet.settings())
  for tenant, workers in fleet.assignments() { restored.restore(tenant, workers) }
  "every tenant"
}

fn move(edit fleet: Shards, worker: Str, zone: Str) -> Text {
  fleet.move_worker(worker, zone)
  "it's in {zone}"
}

fn retire(edit fleet: Shards, workers: [Text]) -> Text {
  replacements = fleet.retire(workers) catch refusal { return "{refusal}" }
  "{replacements.size} tenants moved"
}

fn evacuate(edit fleet: Shards, workers: [Text], max_extra: Size) -> Text {
  fleet.drain(workers)
  evacuation = fleet.evacuate(max_extra)
  "{evacuation.moves.size} tenants moved and {evacuation.stuck.size} stuck"
}

fn zones_of(names: [Str], zone_size: Size) -> List<Zone> {
  names.map(name => Zone { name, workers: List.filled_by(zone_size, number => "{name}{number}") })
}

fn run(zone_size: Size, set_size: Int, max_shared: Int, tenants: Int, max_per_zone: Int? = none) {
  Console.print("4 zones of {zone_size}, sets of {set_size}, at most {max_shared} shared")
  if max_per_zone is some(most) { Console.print("  with up to {most} in a zone") }
  zones = zones_of(["a", "b", "c", "d"], zone_size)
  var fleet = Shards(zones, Settings { set_size, max_shared, max_per_zone })
  timed("assign", () => fill(edit fleet, tenants))
  timed("one more", () => assign_one_more(edit fleet))
  timed("restore", () => restore(fleet))
  impact = fleet.impact_of_tenant("t0")
  Console.print("  t0's failure touches {impact.partly.size} others")
  timed("move one worker to a new zone", () => move(edit fleet, "c0", "e"))
  timed("move it back", () => move(edit fleet, "c0", "c"))
  timed("replace one worker", () => "{fleet.replace_worker("c0", "new").size} tenants moved")
  timed("retire one worker", () => retire(edit fleet, ["a0"]))
  timed("retire a tenth of a zone", () => retire(edit fleet, zones[1].workers[..zone_size / 10]))
  timed("evacuate one worker", () => evacuate(edit fleet, ["d0"], 0))
  timed("evacuate its stuck, giving up any", () => evacuate(edit fleet, [], Size.largest()))
  timed("evacuate a tenth of a zone", () => {
    evacuate(edit fleet, zones[3].workers[..zone_size / 10], 1)
  })
}

// Searches are slow where each worker has many tenants, so this times fewer of them.
fn run_crowded(names: [Str], zone_size: Size, set_size: Int, max_shared: Int, tenants: Int) {
  Console.print(
    "{names.size} zones of {zone_size}, sets of {set_size}, at most {max_shared} shared"
  )
  var fleet = Shards(zones_of(names, zone_size), Settings { set_size, max_shared })
  timed("assign", () => fill(edit fleet, tenants))
  timed("one more", () => assign_one_more(edit fleet))
  timed("restore", () => restore(fleet))
  timed("retire one worker", () => retire(edit fleet, ["a0"]))
  timed("evacuate one worker", () => evacuate(edit fleet, ["b0"], 0))
}

fn main() {
  run(10, 4, 2, 10_000)
  run(25, 4, 1, 10_000)
  run(25, 4, 2, 100_000)
  run(25, 8, 2, 100_000)
  run(100, 40, 8, 1000)
  run(512, 4, 1, 100_000)
  run(512, 4, 2, 200_000)
  run(512, 4, 2, 200_000, max_per_zone: 4)
  run(25_000, 4, 1, 10_000)
  run_crowded(["a", "b", "c", "d"], 16, 6, 4, 100_000)
  run_crowded(["a", "b", "c", "d"], 16, 10, 7, 25_000)
  run_crowded(["a", "b", "c", "d"], 16, 10, 7, 50_000)
  run_crowded(["a", "b", "c"], 100, 60, 30, 3000)
}
