// Fleets in which a worker has most of the tenants. These take a second or two, but would take far
// longer than a test's time limit if each call looked at all of that worker's tenants.

import shards { Settings, Shards }
import ./helpers { saved_and_restored, with_tenants, zones_of }

test "a few workers can have many tenants, if tenants may have the same set" {
  set_size = each(1, 3)
  shards = with_tenants(40_000, [2, 2], Settings { set_size, max_shared: set_size + each(0, 1) })
  expect saved_and_restored(shards).assignments().size == 40_000
}

test "so can the only worker in a zone, wherever it comes in a saved set" {
  position = each(0..3)
  var shards = Shards(zones_of([200, 200, 1]), Settings { set_size: 3, max_shared: 2 })
  for number in 0..40_000 {
    var workers: List<Text> = ["a{number % 200}", "b{number / 200}"]
    workers.insert(position, "c0")
    shards.restore("t{number}", workers)
  }

  expect shards.restore("late", ["c0", "b0", "a7"]) fails :too_many_shared_with("t7")
}

// Every tenant has all of the first workers.
fn all_on_the_same_workers(set_size: Size) -> Shards {
  with_tenants(100_000, [set_size], Settings { set_size, max_shared: set_size })
}

test "they can all be released, in either order" {
  var shards = all_on_the_same_workers(2)
  is_oldest_first = each(true, false)
  for count in 0..100_000 {
    expect shards.release("t{if is_oldest_first { count } else { 99_999 - count }}")
  }
}

test "they can all be evacuated, or found to be stuck" {
  var shards = all_on_the_same_workers(2)
  shards.drain(["a0"])
  expect shards.evacuate(1).stuck.size == 100_000

  shards.add_worker("new", "a")
  expect shards.evacuate(1).moves.size == 100_000
}

test "they can all be moved, whether or not they keep a busy worker" {
  var shards = all_on_the_same_workers(each(1, 2))
  shards.add_worker("new", "a")
  expect shards.retire(["a0"]).size == 100_000
}
