// Why two sets that share too many workers always have a fingerprint in common.

part of groups

// Whether some `count` of the codes add up to this.
spec fn is_total_of(codes: [u64], count: Int, total: u64) -> Bool {
  claim if result { 0 <= count <= codes.size }

  last = codes.last() else return count == 0 and total == 0
  earlier = codes[..codes.size - 1]
  is_total_of(earlier, count, total) or is_total_of(earlier, count - 1, total -% last)
}

spec fn are_totals_of(codes: [u64], count: Int, totals: [u64]) -> Bool {
  opaque

  every total: u64 { totals.has(total) == is_total_of(codes, count, total) }
}

proof fn one_more_code(codes: [u64], at: Size, count: Int, fewer: [u64], totals: [u64]) {
  require at < codes.size
  require are_totals_of(codes[..at], count, fewer), are_totals_of(codes[..at], count + 1, totals)

  spec code = codes[at]
  spec with_it = fewer.map(total => total +% code)
  claim are_totals_of(codes[..at + 1], count + 1, totals + with_it)
}

spec fn has_fingerprint(set: [Size], max_shared: Size, print: u64) -> Bool {
  opaque

  spec codes = set.map(code_of)
  is_total_of(codes, set.size - max_shared - 1, u64.wrap(codes.sum()) -% print)
}

pub spec fn Groups.is_after_adding(self, set: [Size], before: Groups) -> Bool {
  @max_shared == before.max_shared and every print: u64 {
    is_new = has_fingerprint(set, @max_shared, print)
    @taken.has(print) == (before.taken.has(print) or is_new)
      and if before.ambiguous.has(print) or (before.taken.has(print) and is_new) {
        @ambiguous.has(print)
      }
  }
}

pub spec fn Groups.is_after_removing(self, set: [Size], before: Groups) -> Bool {
  @max_shared == before.max_shared
    and identical(@ambiguous, before.ambiguous)
    and every print in before.taken {
      @taken.has(print) or (has_fingerprint(set, @max_shared, print) and not @ambiguous.has(print))
    }
}

pub spec fn Groups.has_none_of(self, set: [Size]) -> Bool {
  every print in @taken { not has_fingerprint(set, @max_shared, print) }
}

pub proof fn adding_covers(
  before: Groups,
  after: Groups,
  sets: [List<Size>],
  tenant: Size,
  set: List<Size>,
) {
  require before.covers(sets), tenant < sets.size, after.is_after_adding(set, before)
  claim after.covers(sets.with_item_at(tenant, set))
}

pub proof fn removing_covers(before: Groups, after: Groups, sets: [List<Size>], tenant: Size) {
  require before.covers(sets), tenant < sets.size, after.is_after_removing(sets[tenant], before)
  claim after.covers(sets.with_item_at(tenant, []))
}

pub proof fn nobody_overlaps(groups: Groups, sets: [List<Size>], set: [Size], tenant: Size) {
  require groups.covers(sets), groups.has_none_of(set), tenant < sets.size
  require is_distinct(set), is_distinct(sets[tenant])
  claim overlap(set, sets[tenant]) <= groups.max_shared

  spec other = sets[tenant]
  spec common = set.filter(worker => other.has(worker))
  if common.size > groups.max_shared {
    spec group = common[..groups.max_shared + 1]
    prove is_distinct(common) and is_subset(group, common)
    group_has_fingerprint(set, group, groups.max_shared)
    group_has_fingerprint(other, group, groups.max_shared)
  }
}

proof fn group_has_fingerprint(set: [Size], group: [Size], max_shared: Size) {
  require is_distinct(set), is_distinct(group), is_subset(group, set), group.size == max_shared + 1
  claim has_fingerprint(set, max_shared, u64.wrap(group.sum(worker => code_of(worker))))

  spec inside = set.filter(worker => group.has(worker))
  prove is_permutation(inside, group)
  permutation_sum(inside, group, worker => code_of(worker))
  the_rest_have_a_total(set, group)
}

proof fn the_rest_have_a_total(set: [Size], group: [Size]) {
  spec codes = set.map(code_of)
  spec inside = set.filter(worker => group.has(worker))
  claim is_total_of(
    codes,
    set.size - inside.size,
    u64.wrap(codes.sum() - inside.sum(worker => code_of(worker))),
  )

  if set.size > 0 { the_rest_have_a_total(set[..set.size - 1], group) }
}
