// Shows that a set shares too many workers with nobody, without looking at any tenant.
//
// A group is any max_shared + 1 of a set's workers, so two sets share too many exactly when they
// have a group in common. A group's fingerprint is the sum of its workers' codes, in any order.

part proofs/groups

import random
import ./counting { is_distinct, is_subset, overlap }

// Whether sets like these have few enough groups to keep them all. Sets of up to 8 have at most 70,
// and the others here no more than one for each worker. The rest can have billions.
pub fn are_groups_few(set_size: Size, max_shared: Size) -> Bool {
  set_size <= 8 or max_shared >= set_size - 2
}

// The fingerprints of all the tenants' groups.
pub type Groups {
  pub readonly max_shared: Size,
  taken: Set<u64> = Set(),
  // Those that two groups have had at once, by chance. They stay taken, which only costs time.
  ambiguous: Set<u64> = Set(),
}

// Whether every group of these sets is recorded, and would stay so if another set were removed.
pub spec fn Groups.covers(self, sets: [List<Size>]) -> Bool {
  opaque

  every tenant, set in sets {
    every print: u64 {
      if has_fingerprint(set, @max_shared, print) {
        @taken.has(print)
          and (@ambiguous.has(print) or every other, other_set in sets {
            other == tenant or not has_fingerprint(other_set, @max_shared, print)
          })
      }
    }
  }
}

pub fn Groups.new(sets: [List<Size>], max_shared: Size) -> Groups {
  claim result.max_shared == max_shared and result.covers(sets)

  var groups = Groups { max_shared }
  for set in sets { groups.add(set) }

  groups
}

pub fn Groups.add(edit self, set: [Size]) {
  claim @is_after_adding(set, old self)

  prints = fingerprints(set, @max_shared)
  for at, print in prints {
    invariant every each: u64 {
      @taken.has(each) == ((old @taken).has(each) or prints[..at].has(each))
        and if (old @ambiguous).has(each) or ((old @taken).has(each) and prints[..at].has(each)) {
          @ambiguous.has(each)
        }
    }

    if not @taken.add(print) { @ambiguous.add(print) }
  }
}

pub fn Groups.remove(edit self, set: [Size]) {
  claim @is_after_removing(set, old self)

  for print in fingerprints(set, @max_shared) {
    if not @ambiguous.has(print) { @taken.swap_remove(print) }
  }
}

// If this is false, no tenant has more than max_shared of these workers. If it's true, one nearly
// always does.
pub fn Groups.may_overlap(self, set: [Size]) -> Bool {
  claim result or @has_none_of(set)

  fingerprints(set, @max_shared).any(print => @taken.has(print))
}

// Returns the fingerprint of each of a set's groups. It subtracts what a group leaves out, since in
// a large set that's at most one worker.
fn fingerprints(set: [Size], max_shared: Size) -> List<u64> {
  claim every print: u64 { result.has(print) == has_fingerprint(set, max_shared, print) }

  left_out = Size.of(set.size - max_shared - 1) else return []
  codes = set.map(code_of)
  whole = u64.wrap(codes.sum(code => i128(code)))
  totals_of(codes, left_out).map(total => whole -% total)
}

// Returns what each choice of `count` codes adds up to.
fn totals_of(codes: [u64], count: Size) -> List<u64> {
  claim every total: u64 { result.has(total) == is_total_of(codes, count, total) }

  var totals_by_count = List.filled(count, List<u64>())
  totals_by_count.insert(0, [0])
  for at, code in codes {
    // Each list has the totals of that many of the codes so far.
    invariant totals_by_count.size == count + 1
      and every size, totals in totals_by_count { are_totals_of(codes[..at], size, totals) }

    for fewer in reverse 0..count {
      invariant totals_by_count.size == count + 1 and every size, totals in totals_by_count {
        if size <= fewer {
          are_totals_of(codes[..at], size, totals)
        } else {
          are_totals_of(codes[..at + 1], size, totals)
        }
      }

      proof one_more_code(codes, at, fewer, totals_by_count[fewer], totals_by_count[fewer + 1])
      with_it = totals_by_count[fewer].map(total => total +% code)
      totals_by_count[fewer + 1].append(with_it)
    }
  }

  totals_by_count[count]
}

// Codes look random, so that different groups seldom have the same sum.
fn code_of(worker: Size) -> u64 {
  var rng = random.new(worker)
  rng.next()
}
