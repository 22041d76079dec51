import shards { Evacuation, Replacement, Settings, Shards, Stuck }
import ./helpers { fleet_of, loose_pairs, pairs, with_tenants, zones_of }

fn moved(tenant: Text, removed: Str, added: Str) -> Replacement {
  Replacement {
    tenant,
    removed: removed.words().map(worker => copy worker),
    added: added.words().map(worker => copy worker),
  }
}

// The order in which a tenant gains its workers means nothing.
fn moves_of(evacuation: Evacuation) -> List<Replacement> {
  evacuation.moves.map(move => Replacement { ..move, added: move.added.sorted() })
}

test "those who can move do, and the stuck can follow once there's room" {
  var shards = fleet_of("a1 a2 b1 b2", pairs(each(0..20)), ["ann a1 b1", "bo a1 b2", "cy a2 b1"])
  shards.drain(["a1"])
  expect shards.retire(["a1"]) fails :ruled_out
  expect shards.draining() == ["a1"]

  first = shards.evacuate()
  expect first.moves == [moved("bo", "a1", "a2")]
  expect first.stuck == [Stuck { tenant: "ann", reason: :ruled_out }]
  expect shards.workers_of("ann") == ["a1", "b1"]

  _ = shards.release("cy")
  expect shards.evacuate() == Evacuation { moves: [moved("ann", "a1", "a2")], stuck: [] }
  expect shards.draining() == ["a1"] and shards.retire(["a1"]) == []

  shards.add_worker("a1", "a")
  expect shards.draining() == []
}

test "with nothing draining, nobody moves" {
  var shards = fleet_of("a1 a2 b1 b2", pairs(), ["ann a1 b1"])
  expect shards.evacuate() == Evacuation { moves: [], stuck: [] }
}

test "the stuck are listed in order of name" {
  var shards = fleet_of("a1 b1 b2 b3", pairs(), ["cy a1 b1", "ann a1 b2", "bo a1 b3"])
  shards.drain(["a1"])
  expect shards.evacuate().stuck.map(each => each.tenant) == ["ann", "bo", "cy"]
}

test "a tenant moves to the least used worker that it can" {
  var shards =
    fleet_of("a1 a2 a3 a4 b1 b2", pairs(each(0..20)), ["ann a1 b1", "bo a2 b2", "cy a4 b2"])
  shards.drain(["a1"])
  expect shards.evacuate().moves == [moved("ann", "a1", "a3")]
}

test "a tenant spans if it has the steps, though one zone's workers are less used" {
  var shards = fleet_of("a1 a2 b1 b2 b3", loose_pairs(each(0..20)), ["ann a1 b1", "bo b2 b3"])
  shards.drain(["b1"])

  var hurried = copy shards
  expect hurried.evacuate(budget: 1).moves == [moved("ann", "b1", "a2")]
  expect shards.evacuate(budget: 2).moves[0].added[0].starts_with("b")
}

test "each tenant has a budget of its own" {
  var shards = Shards(zones_of([5, 50]), pairs())
  shards.restore("hard", ["a0", "b0"])
  for number in 1..50 { shards.restore("t{number}", ["a0", "b{number}"]) }
  shards.drain(["a0", "b0"])

  // A step fills one place.
  evacuation = shards.evacuate(budget: 1)
  expect evacuation.moves.size == 49
  expect evacuation.stuck == [Stuck { tenant: "hard", reason: :out_of_budget }]
  expect shards.evacuate(budget: 2).stuck == []
}

test "a tenant gives up a healthy worker only if it may, and has to" {
  var shards = fleet_of("a1 a2 b1 b2", pairs(each(0..20)), ["ann a1 b1", "cy a2 b1"])
  shards.drain(["a1"])
  var without_cy = copy shards
  expect shards.evacuate().stuck == [Stuck { tenant: "ann", reason: :ruled_out }]
  expect shards.evacuate(1, 0).stuck == [Stuck { tenant: "ann", reason: :out_of_budget }]
  expect moves_of(shards.evacuate(1)) == [moved("ann", "a1 b1", "a2 b2")]

  _ = without_cy.release("cy")
  expect without_cy.evacuate(1).moves == [moved("ann", "a1", "a2")]
}

fn with_ann_waiting_for_bo(seed: Int) -> Shards {
  tenants: List<Text> = ["ann a2 b2 c1", "bo a1 b2 c3", "cy a3 b1 c1", "di a3 b2 c2"]
  settings = Settings { set_size: 3, max_shared: 1, seed }
  var shards = fleet_of("a1 a2 a3 b1 b2 c1 c2 c3", settings, tenants)
  shards.drain(["a2", "c3"])
  shards
}

test "one tenant's move can make room for another that was stuck" {
  var shards = with_ann_waiting_for_bo(each(0..20))
  expect shards.evacuate().stuck
    == [Stuck { tenant: "ann", reason: :ruled_out }, Stuck { tenant: "bo", reason: :ruled_out }]

  evacuation = shards.evacuate(max_extra: 1)
  expect evacuation.moves.map(move => move.tenant) == ["bo", "ann"] and evacuation.stuck == []
  expect shards.assignments()["bo"].sorted() == ["a1", "b1", "c2"]
  expect shards.assignments()["ann"].sorted() == ["a1", "b2", "c1"]
}

test "a tenant that's tried again has only what's left of its budget" {
  var shards = with_ann_waiting_for_bo(0)
  expect shards.evacuate(1, budget: 3).stuck == [Stuck { tenant: "ann", reason: :out_of_budget }]
  expect shards.evacuate(1, budget: 3).stuck == []
}

test "a tenant never gives up a healthy worker just to span" {
  var shards = fleet_of("a1 a2 b1 b2", loose_pairs(each(0..20)), ["ann a1 b1"])
  shards.drain(["b1"])
  var with_bo = copy shards
  expect shards.evacuate(1).moves == [moved("ann", "b1", "b2")]

  with_bo.restore("bo", ["a1", "b2"])
  expect with_bo.evacuate(1).moves == [moved("ann", "b1", "a2")]
}

test "of two healthy workers that would do, a tenant gives up the busier" {
  tenants: List<Text> = ["ann a1 b1 c1", "bo a2 b1 c1", "cy a2 b1 c2", "di a2 b1 c3"]
  settings = Settings { set_size: 3, max_shared: 2, seed: each(0..20) }
  var shards = fleet_of("a1 a2 b1 b2 c1 c2 c3 c4", settings, tenants)
  shards.drain(["a1"])
  expect moves_of(shards.evacuate(1 << 56)) == [moved("ann", "a1 b1", "a2 b2")]
}

test "a large set that has nowhere to go doesn't try each way to give up workers" {
  set_time_limit(1s)
  var shards = Shards(zones_of([40]), Settings { set_size: 40, max_shared: 1 })
  set = shards.assign("ann")
  shards.drain(["a1"])
  expect shards.evacuate(39).stuck.map(each => each.tenant) == ["ann"]
  expect shards.workers_of("ann") == set
}

test "choosing which workers to give up takes steps, so the budget ends it" {
  // Ann needs b1, which bo has. She could then have 19 of his 39 in zone a, and the 19 others.
  // That's one too few, but there are billions of ways to find that out.
  zones = zones_of([58, 2])
  var shards = Shards(zones, Settings { set_size: 40, max_shared: 20, max_per_zone: 39 })
  shards.restore("ann", zones[0].workers[..39] + ["b0"])
  shards.restore("bo", zones[0].workers[19..] + ["b1"])
  shards.drain(["b0"])
  expect shards.evacuate(39).stuck == [Stuck { tenant: "ann", reason: :out_of_budget }]

  shards.add_worker("a58", "a")
  expect shards.evacuate(39).moves.map(move => move.removed.size) == [2]
}

test "a stuck tenant spends no more steps after a move that can't have helped it" {
  // It takes ann's one step to rule her out.
  tenants: List<Text> = ["ann a1 b1 c1", "bo a2 b2 c1", "cy a1 b2 c2"]
  var shards = fleet_of("a1 a2 b1 b2 c1 c2", Settings { set_size: 3, max_shared: 2 }, tenants)
  shards.drain(["a1", "b1"])
  evacuation = shards.evacuate(budget: 1)
  expect evacuation.moves == [moved("cy", "a1", "a2")]
  expect evacuation.stuck == [Stuck { tenant: "ann", reason: :ruled_out }]
}

test "a worker that couldn't be retired is emptied by changing a few more" {
  var shards =
    with_tenants(235, [8, 8, 8, 8], Settings { set_size: 4, max_shared: 2, seed: each(0..20) })
  shards.drain(["a1"])

  var sets = shards.assignments()
  on_a1 = sets.filter((_, set) => set.has("a1")).keys()
  evacuation = shards.evacuate(3)
  expect evacuation.moves.map(move => move.tenant).sorted() == on_a1.sorted()
  expect evacuation.stuck == []

  for move in evacuation.moves {
    after = sets[move.tenant].filter(worker => not move.removed.has(worker)) + move.added
    sets[move.tenant] = after
    expect sets.all((other, set) => other == move.tenant or set.count(each => after.has(each)) <= 2)
  }

  expect shards.retire(["a1"]) == []
}

test "an early move can strand a tenant that a retirement would have moved" {
  tenants: List<Text> = ["ann a1 b1 c1", "bo a2 b1 c2", "cy a4 b2 c2"]
  var shards = fleet_of("a1 a2 a3 a4 b1 b2 c1 c2", Settings { set_size: 3, max_shared: 1 }, tenants)
  var retiring = copy shards
  expect retiring.retire(["a1", "a2"]) == [moved("ann", "a1", "a4"), moved("bo", "a2", "a3")]

  shards.drain(["a1", "a2"])
  evacuation = shards.evacuate()
  expect evacuation.moves == [moved("ann", "a1", "a3")]
  expect evacuation.stuck == [Stuck { tenant: "bo", reason: :ruled_out }]
}
