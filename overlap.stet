// Finds the ways in which the tail of one list matches the head of another.

import hint

// Sets `counts` to each count, from min_count up, for which the last items of `earlier` match as
// many first items of `later`. The shortest comes first.
//
// Each count is tried item by item. A prefix table, as in Knuth-Morris-Pratt, would be faster on
// long runs of repeats, but it infers matches that it hasn't tested. That goes wrong for a test
// with a tolerance, where a can match b, and b match c, without a matching c.
pub fn find_overlaps<T>(
  edit counts: List<Size>,
  earlier: [T],
  later: [T],
  min_count: Int,
  same: pure fn(T, T) -> Bool,
) {
  require min_count >= 0

  claim every count in counts { min_count <= count <= min(earlier.size, later.size) }
  claim every count: Size {
    counts.has(count) == (count >= min_count and is_overlap(earlier, later, count, same))
  }

  claim every i in 0..counts.size {
    every j in 0..i { counts[j] < counts[i] }
  }

  counts.clear()
  for count in min_count..min(earlier.size, later.size) + 1 {
    if overlaps_by(earlier, later, count, same) {
      hint.cold_path()  // Most counts don't match, and this keeps their loop tight.
      counts.push(count)
    }
  }
}

// Whether the last `count` items of `earlier` match as many first items of `later`.
pub fn overlaps_by<T>(earlier: [T], later: [T], count: Size, same: pure fn(T, T) -> Bool) -> Bool {
  require count <= earlier.size and count <= later.size

  claim result == is_overlap(earlier, later, count, same)

  start = earlier.size - count
  for i in 0..count {
    if not same(earlier[start + i], later[i]) { return false }
  }

  true
}

// Whether `later` matches `earlier` wherever they meet, if it starts `count` items from its end.
pub fn matches_from_end<T>(
  earlier: [T],
  later: [T],
  count: Size,
  same: pure fn(T, T) -> Bool,
) -> Bool {
  require count <= earlier.size

  claim result
    == every i in 0..min(count, later.size) { same(earlier[earlier.size - count + i], later[i]) }

  shared = min(count, later.size)
  overlaps_by(earlier[..earlier.size - count + shared], later, shared, same)
}

pub spec fn is_overlap<T: Exact>(
  earlier: [T],
  later: [T],
  count: Int,
  same: pure fn(T, T) -> Bool,
) -> Bool {
  0 <= count <= min(earlier.size, later.size)
    and every i in 0..count { same(earlier[earlier.size - count + i], later[i]) }
}
