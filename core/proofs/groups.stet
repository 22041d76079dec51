// Why two sets that share too many workers always have a fingerprint in common.

part of groups

// Whether some `count` of the codes add up to this.
spec fn is_total_of(codes: [u64], count: Int, total: u64) -> Bool {
  last = codes.last() else return count == 0 and total == 0
  earlier = codes[..codes.size - 1]
  is_total_of(earlier, count, total) or is_total_of(earlier, count - 1, total -% last)
}

spec fn has_fingerprint(set: [Size], max_shared: Size, print: u64) -> Bool {
  spec codes = set.map(code_of)
  is_total_of(codes, set.size - max_shared - 1, u64.wrap(codes.sum()) -% print)
}
