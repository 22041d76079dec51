// Searches whose number of steps is known, so that a budget can be checked to the step.

import shards { Settings, Shards, default_budget }
import ./helpers { pairs, with_tenants, zones_of }

// Each worker in zone a is paired with b0, the only one in zone b. So a search for another pair
// takes one step for each of them, and then has nothing left to try.
fn full_fleet(tenants: Size) -> Shards {
  var shards = Shards(zones_of([tenants, 1]), pairs())
  for number in 0..tenants { shards.restore("t{number}", ["a{number}", "b0"]) }
  shards
}

test "the first set takes one step for each of its workers" {
  set_size: Size = each(1, 2, 7, 101, 300, 2100)
  var shards = Shards(zones_of([max(set_size, 300)]), Settings { set_size, max_shared: 0 })
  expect shards.assign("ann", budget: set_size - 1) fails :out_of_budget
  expect shards.assign("ann", budget: set_size).size == set_size
}

test "a tenant is ruled out on the step that tries the last candidate, and no sooner" {
  steps: Size = each(2, 3, 101, 1500)
  var shards = full_fleet(steps)
  expect shards.assign("late", budget: steps - 1) fails :out_of_budget
  expect shards.assign("late", budget: steps) fails :ruled_out
}

test "a long search that guesses in vain goes on where it was" {
  // Each of its 300 guesses tries one worker.
  var shards = full_fleet(3000)
  expect shards.assign("late", budget: 3299) fails :out_of_budget
  expect shards.assign("late", budget: 3300) fails :ruled_out
}

test "a guess is paid for from the budget, and a larger one gives the same set" {
  var shards = with_tenants(8, [40, 40, 40], Settings { set_size: 19, max_shared: 3 })
  expect shards.assign("t8", budget: 2019 + 18) fails :out_of_budget

  var twin = copy shards
  expect shards.assign("t8", budget: 2200) == twin.assign("t8", budget: 1 << 56)
}

// Every tenant has only a0, and any number of them can move to a1.
fn crowded_worker(tenants: Size) -> Shards {
  var shards = Shards(zones_of([2]), Settings { set_size: 1, max_shared: 1 })
  for number in 0..tenants { shards.restore("t{number}", ["a0"]) }
  shards
}

test "a retirement that never backs up takes two steps for each place" {
  places: Size = each(1, 2, 101, 700)
  var shards = crowded_worker(places)
  expect shards.retire(["a0"], budget: 2 * places - 1) fails :out_of_budget
  expect shards.retire(["a0"], budget: 2 * places).size == places
}

test "the largest budget is allowed" {
  var shards = crowded_worker(1)
  expect shards.assign("ann", budget: 1 << 56) == ["a1"]
  expect shards.retire(["a0"], budget: 1 << 56).size == 1
}

expect default_budget == 10_000
