fn found<T>(earlier: [T], later: [T], min_count: Size, same: pure fn(T, T) -> Bool) -> List<Size> {
  var counts: List<Size> = [99]  // What an earlier search left has to go.
  find_overlaps(edit counts, earlier, later, min_count, same)
  counts
}

fn overlaps(earlier: Str, later: Str, min_count: Size) -> List<Size> {
  found(earlier.bytes, later.bytes, min_count, (a, b) => a == b)
}

test overlaps {
  "abcde", "cdefg", 1 => [3]
  "abcde", "cdefg", 3 => [3]
  "abcde", "cdefg", 4 => []
  "abc", "xyz", 1     => []
  "xabab", "ababy", 1 => [2, 4]
  "xabab", "ababy", 3 => [4]
  "aaa", "aaaa", 1    => [1, 2, 3]
  "abc", "abc", 1     => [3]
  "abc", "abcde", 1   => [3]
  "abcde", "de", 1    => [2]
  "abcde", "bcd", 1   => []
  "", "abc", 1        => []
  "abc", "", 1        => []
}

test "the equality test is given the earlier item first" {
  expect found(["x", "ab"], ["abc", "y"], 1, (a, b) => b.starts_with(a)) == [1]
  expect found(["x", "abc"], ["ab", "y"], 1, (a, b) => b.starts_with(a)) == []
}

test "a test with a tolerance finds just the overlaps that pass it" {
  // 1 is near 0 and near 2, but 0 isn't near 2.
  expect found([0, 1, 2], [1, 2, 0], 1, (a, b) => (a - b).abs() <= 1) == [1, 2]
  expect found([1, 1], [0, 2], 1, (a, b) => (a - b).abs() <= 1) == [1, 2]
}
