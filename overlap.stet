// Finds the ways in which the tail of one list matches the head of another.

// Sets `counts` to each count, from min_count up, for which the last items of `earlier` match as
// many first items of `later`. The shortest comes first.
//
// Each count is tried item by item. A prefix table, as in Knuth-Morris-Pratt, would be faster on
// long runs of repeats, but it infers matches that it hasn't tested. That goes wrong for a test
// with a tolerance, where a can match b, and b match c, without a matching c.
pub fn find_overlaps<T>(
  edit counts: List<Size>,
  earlier: [T],
  later: [T],
  min_count: Int,
  same: pure fn(T, T) -> Bool,
) {
  require min_count >= 0

  claim every count in counts { min_count <= count <= min(earlier.size, later.size) }
  claim every count: Size {
    counts.has(count) == (count >= min_count and is_overlap(earlier, later, count, same))
  }

  claim every i in 0..counts.size {
    every j in 0..i { counts[j] < counts[i] }
  }

  counts.clear()
  var from = min_count
  while next_overlap(earlier, later, from, same) is some(count) {
    decreases earlier.size - from

    counts.push(count)
    from = count + 1
  }
}

// Returns the shortest overlap from `from` up. Most counts don't match, and their loop is faster
// here than beside the code that stores one.
fn next_overlap<T>(earlier: [T], later: [T], from: Int, same: pure fn(T, T) -> Bool) -> Size? {
  require from >= 0

  claim if result is some(count) { from <= count <= min(earlier.size, later.size) }
  claim if result is some(count) { is_overlap(earlier, later, count, same) }
  claim every count in from..(result else earlier.size + 1) {
    not is_overlap(earlier, later, count, same)
  }

  for count in from..min(earlier.size, later.size) + 1 {
    if overlaps_by(earlier, later, count, same) { return count }
  }

  none
}

// Whether the last `count` items of `earlier` match as many first items of `later`.
pub fn overlaps_by<T>(earlier: [T], later: [T], count: Size, same: pure fn(T, T) -> Bool) -> Bool {
  require count <= earlier.size and count <= later.size

  claim result == is_overlap(earlier, later, count, same)

  start = earlier.size - count
  for i in 0..count {
    if not same(earlier[start + i], later[i]) { return false }
  }

  true
}

// Whether `later` matches `earlier` wherever they meet, if it starts `count` items from its end.
pub fn matches_from_end<T>(
  earlier: [T],
  later: [T],
  count: Size,
  same: pure fn(T, T) -> Bool,
) -> Bool {
  require count <= earlier.size

  claim result
    == every i in 0..min(count, later.size) { same(earlier[earlier.size - count + i], later[i]) }

  shared = min(count, later.size)
  overlaps_by(earlier[..earlier.size - count + shared], later, shared, same)
}

pub spec fn is_overlap<T: Exact>(
  earlier: [T],
  later: [T],
  count: Int,
  same: pure fn(T, T) -> Bool,
) -> Bool {
  0 <= count <= min(earlier.size, later.size)
    and every i in 0..count { same(earlier[earlier.size - count + i], later[i]) }
}
