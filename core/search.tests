import random
import ./roster { Limits }

fn roster_of(limits: Limits, zones: [Size], sets: [List<Size>] = []) -> Roster {
  var roster = Roster(limits)
  for zone in zones { roster.add_worker(zone) }
  for set in sets { roster.add_tenant(set) }
  roster
}

fn first_set(roster: Roster, budget: Size, seed: Int = 0) -> List<Size> {
  var search = Search(roster, [], random.new(seed)), steps_left = budget
  search.next(roster, edit steps_left)
}

fn every_set(roster: Roster, kept: [Size] = [], wanted: Wanted = Wanted {}) -> List<List<Size>> {
  var search = Search(roster, kept, random.new(0)), steps_left: Size = 1000
  var sets = List<List<Size>>()
  loop {
    set = search.next(roster, edit steps_left, wanted) catch :ruled_out { return sets.sorted() }
    sets.push(set.sorted())
  }
}

const pairs = Limits { set_size: 2, max_shared: 1, max_per_zone: 1 }

test "each set that fits is found once" {
  roster = roster_of(pairs, [0, 0, 1, 1], [[0, 2]])
  expect every_set(roster) == [[0, 3], [1, 2], [1, 3]]
  expect every_set(roster, kept: [2]) == [[1, 2]]
}

test "a search that has to span finds just the sets that do" {
  roster = roster_of(Limits { ..pairs, max_per_zone: 2 }, [0, 0, 1, 1], [[0, 2]])
  expect every_set(roster) == [[0, 1], [0, 3], [1, 2], [1, 3], [2, 3]]
  expect every_set(roster, wanted: Wanted { must_span: true }) == [[0, 3], [1, 2], [1, 3]]
  expect every_set(roster, kept: [2], wanted: Wanted { must_span: true }) == [[1, 2]]
}

test "a search with a quota finds just the sets that meet it" {
  roster = roster_of(Limits { ..pairs, max_per_zone: 2 }, [0, 0, 1, 1], [[0, 2]])
  quota = Quota { workers: Set.of([0, 1]), count: 1 }
  expect every_set(roster, wanted: Wanted { quota }) == [[0, 1], [0, 3], [1, 2], [1, 3]]
  expect every_set(roster, wanted: Wanted { must_span: true, quota }) == [[0, 3], [1, 2], [1, 3]]
  expect every_set(roster, wanted: Wanted { quota: Quota { ..quota, count: 2 } }) == [[0, 1]]
  expect every_set(roster, wanted: Wanted { quota: Quota { ..quota, count: 3 } }) == []
}

test "with no sharing allowed, only unused workers are taken" {
  roster = roster_of(Limits { ..pairs, max_shared: 0 }, [0, 0, 1, 1], [[0, 2]])
  expect every_set(roster) == [[1, 3]]
}

test "the least used workers are tried first" {
  roster = roster_of(pairs, [0, 0, 0, 1, 1, 1], [[0, 3], [2, 4]])
  expect first_set(roster, 2, seed: each(0..20)).sorted() == [1, 5]
}

test "after the first worker, those in a zone that the set can't do without are tried first" {
  // Workers 8 and 9 are the most used, and every set needs one of them.
  limits = Limits { set_size: 3, max_shared: 2, max_per_zone: 1 }
  roster = roster_of(limits, [0, 0, 0, 0, 1, 1, 1, 1, 2, 2], [[0, 4, 8], [1, 5, 9]])
  expect first_set(roster, 3, seed: each(0..20)).map(worker => roster.load(worker)) == [0, 1, 0]
}

test "a step is one worker tried" {
  roster = roster_of(pairs, [0, 1])
  expect first_set(roster, each(0, 1)) fails :out_of_budget
  expect first_set(roster, 2).size == 2
}

test "a search that ends on its last step has ruled everything out" {
  roster = roster_of(pairs, [0, 1], [[0, 1]])
  expect first_set(roster, 0) fails :out_of_budget
  expect first_set(roster, 1) fails :ruled_out
}

test "a zone that's used up rules everything out without a step" {
  limits = Limits { set_size: 6, max_shared: 0, max_per_zone: 2 }
  zones = List<Size>.filled_by(100, worker => worker % 2) + [2, 2]
  expect first_set(roster_of(limits, zones, [[0, 1, 2, 3, 100, 101]]), 0) fails :ruled_out
}

// Returns every set that a run of guesses finds, on any of a hundred seeds.
fn guessed_sets(roster: Roster, kept: [Size] = [], wanted: Wanted = Wanted {}) -> List<List<Size>> {
  var sets = Set<List<Size>>()
  for seed in 0..100 {
    var search = Search(roster, kept, random.new(seed)), steps_left: Size = 1000
    found = search.guess(roster, edit steps_left, wanted)
    if found is some(set) { sets.add(set.sorted()) }
  }

  sets.keys().sorted()
}

test "guesses find just the sets that backing up does" {
  var roster = roster_of(Limits { ..pairs, max_per_zone: each(1, 2) }, [0, 0, 1, 1, 1], [[0, 2]])
  if each(false, true) { roster.drain([3]) }
  kept = each(List<Size>(), [2])
  must_span = each(false, true)
  quota = Quota { workers: Set.of([0, 1]), count: each(0..3) }
  wanted = Wanted { must_span, quota }
  expect guessed_sets(roster, kept, wanted) == every_set(roster, kept, wanted)
}

test "a set that's to be skipped isn't guessed in another order" {
  roster = roster_of(pairs, [0, 0, 1])
  skipped = Set<List<Size>>.of([[0, 2]])
  expect guessed_sets(roster, wanted: Wanted { skipped }) == [[1, 2]]
}

test "a search that has a quota to meet spends no steps on guesses" {
  // Every worker in zone 0 is already paired with the only one in zone 1.
  sets = List<List<Size>>.filled_by(2500, worker => [worker, 2500])
  roster = roster_of(pairs, List<Size>.filled(2500, 0) + [1], sets)
  quota = Quota { workers: Set.of(sets.map(set => set[0])), count: 1 }
  var search = Search(roster, [], random.new(0)), steps_left: Size = 2500
  expect search.next(roster, edit steps_left, Wanted { quota }) fails :ruled_out
}
