// Times each call on large fleets, and on some that fill up.

import shards { Settings, Shards, Zone }

fn timed<E>(label: Str, work: fn() -> Text fails E) fails E {
  start = Clock.monotonic()
  outcome = work()
  Console.print("  {label}: {outcome}, in {Clock.monotonic() - start}")
  _ = Stdout.flush()
}

fn fill(edit fleet: Shards, tenants: Int) -> Text {
  for number in 0..tenants {
    _ = fleet.assign("t{number}") catch refusal { return "{number} tenants, and then {refusal}" }
  }

  "{tenants} tenants"
}

fn assign_one_more(edit fleet: Shards) -> Text {
  _ = fleet.assign("late") catch refusal { return "{refusal}" }
  "assigned"
}

fn restore(fleet: Shards) -> Text {
  var restored = Shards(fleet.zones(), fleet.settings())
  for tenant, workers in fleet.assignments() { restored.restore(tenant, workers) }
  "every tenant"
}

fn move(edit fleet: Shards, worker: Str, zone: Str) -> Text {
  fleet.move_worker(worker, zone)
  "it's in {zone}"
}

fn retire(edit fleet: Shards, workers: [Text]) -> Text {
  replacements = fleet.retire(workers) catch refusal { return "{refusal}" }
  "{replacements.size} tenants moved"
}

fn evacuate(edit fleet: Shards, workers: [Text], max_extra: Size) -> Text {
  fleet.drain(workers)
  evacuation = fleet.evacuate(max_extra)
  "{evacuation.moves.size} tenants moved and {evacuation.stuck.size} stuck"
}

// The zones are a, b and so on. Zone a has workers a0, a1 and so on.
fn zones_of(count: Size, zone_size: Size) -> List<Zone> {
  ["a", "b", "c", "d"][..count].map(name => Zone {
    name,
    workers: List.filled_by(zone_size, number => "{name}{number}"),
  })
}

// Times filling and restoring a fleet, and returns it.
fn filled(zones: [Zone], settings: Settings, tenants: Int) -> Shards {
  Settings { set_size, max_shared, max_per_zone, .. } = settings
  zone_size = zones[0].workers.size
  Console.print(
    "{zones.size} zones of {zone_size}, sets of {set_size}, at most {max_shared} shared"
  )
  if max_per_zone is some(most) { Console.print("  with up to {most} in a zone") }

  var fleet = Shards(zones, settings)
  timed("assign", () => fill(edit fleet, tenants))
  timed("one more", () => assign_one_more(edit fleet))
  timed("restore", () => restore(fleet))
  fleet
}

fn time_every_call(take fleet: Shards) {
  zones = fleet.zones()
  tenth = zones[0].workers.size / 10
  impact = fleet.impact_of_tenant("t0")
  Console.print("  t0's failure touches {impact.partly.size} others")
  timed("move one worker to a new zone", () => move(edit fleet, "c0", "e"))
  timed("move it back", () => move(edit fleet, "c0", "c"))
  timed("replace one worker", () => "{fleet.replace_worker("c0", "new").size} tenants moved")
  timed("retire one worker", () => retire(edit fleet, ["a0"]))
  timed("retire a tenth of a zone", () => retire(edit fleet, zones[1].workers[..tenth]))
  timed("evacuate one worker", () => evacuate(edit fleet, ["d0"], 0))
  timed("evacuate its stuck, giving up any", () => evacuate(edit fleet, [], Size.largest()))
  timed("evacuate a tenth of a zone", () => evacuate(edit fleet, zones[3].workers[..tenth], 1))
}

// Searches are slow where each worker has many tenants, so this times fewer of them.
fn time_two_searches(take fleet: Shards) {
  timed("retire one worker", () => retire(edit fleet, ["a0"]))
  timed("evacuate one worker", () => evacuate(edit fleet, ["b0"], 0))
}

fn sets_of(set_size: Int, max_shared: Int, max_per_zone: Int? = none) -> Settings {
  Settings { set_size, max_shared, max_per_zone }
}

fn main() {
  time_every_call(filled(zones_of(4, 10), sets_of(4, 2), 10_000))
  time_every_call(filled(zones_of(4, 25), sets_of(4, 1), 10_000))
  time_every_call(filled(zones_of(4, 25), sets_of(4, 2), 100_000))
  time_every_call(filled(zones_of(4, 25), sets_of(8, 2), 100_000))
  time_every_call(filled(zones_of(4, 100), sets_of(40, 8), 1000))
  time_every_call(filled(zones_of(4, 512), sets_of(4, 1), 100_000))
  time_every_call(filled(zones_of(4, 512), sets_of(4, 2), 200_000))
  time_every_call(filled(zones_of(4, 512), sets_of(4, 2, max_per_zone: 4), 200_000))
  time_every_call(filled(zones_of(4, 25_000), sets_of(4, 1), 10_000))
  time_two_searches(filled(zones_of(4, 16), sets_of(6, 4), 100_000))
  time_two_searches(filled(zones_of(4, 16), sets_of(10, 7), 25_000))
  time_two_searches(filled(zones_of(4, 16), sets_of(10, 7), 50_000))
  time_two_searches(filled(zones_of(3, 100), sets_of(60, 30), 3000))
}
