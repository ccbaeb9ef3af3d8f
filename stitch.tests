const plain = Options { min_overlap: 2 }
const one_at_each_edge = Options { min_overlap: 2, ignored_head: 1, ignored_tail: 1 }
const looking_back = Options { min_overlap: 2, look_back: 10 }

fn is_equal(a: Int, b: Int) -> Bool { a == b }

fn is_near(a: Int, b: Int) -> Bool { (a - b).abs() <= 1 }

// Stitches words letter by letter.
fn join_words(words: [Str], options: Options) -> Stitched<u8> {
  join(words.map(word => copy word.bytes), options, (a, b) => a == b)
}

// Joins the first few batches and adds the rest, for every way of splitting them.
fn stitch_each_way(
  batches: [List<Int>],
  options: Options,
  same: pure fn(Int, Int) -> Bool = is_equal,
) -> Stitched<Int> {
  joined = each(0..=batches.size)
  var stitched = join(batches[..joined], options, same)
  for batch in batches[joined..] { stitched.add(batch, same) }

  stitched
}

// Joining, adding and reading.

test "batches that overlap by different amounts become one list" {
  stitched = join_words(["abcde", "cdefg", "fghij"], plain)
  expect stitched.items().list() == "abcdefghij".bytes
  expect stitched.positions == [0, 2, 5]
  expect stitched.seams == [:joined(3), :joined(2)]
}

test "no batches give an empty list, and one batch has no seam" {
  nothing = join_words([], Options { min_overlap: 1 })
  expect nothing.items().is_empty() and nothing.positions.is_empty() and nothing.seams.is_empty()

  one = join_words(["abc"], Options { min_overlap: 1 })
  expect one.items().list() == "abc".bytes and one.positions == [0] and one.seams.is_empty()
}

test "a poll with nothing new adds nothing" {
  stitched = join_words(["abc", "abc", "bc"], plain)
  expect stitched.items().list() == "abc".bytes
  expect stitched.positions == [0, 0, 1]
  expect stitched.seams == [:joined(3), :joined(2)]
}

test "an ambiguous seam lists every trusted overlap, and uses the shortest" {
  stitched = join_words(["xababab", "abababy"], Options { min_overlap: 3 })
  expect stitched.items().list() == "xababababy".bytes
  expect stitched.positions == [0, 3]
  expect stitched.seams == [:ambiguous([4, 6])]
}

test "an overlap that's too short to trust is a possible gap, and both batches are kept" {
  stitched = join_words(["abcd", "cdef"], Options { min_overlap: 3 })
  expect stitched.items().list() == "abcdcdef".bytes
  expect stitched.positions == [0, 4]
  expect stitched.seams == [:possible_gap]
}

test "a feed of equal entries grows on every poll" {
  expect join_words(["777", "777", "777", "777"], Options { min_overlap: 1 }).items().size == 9
}

test "an overlap below the minimum isn't listed, and doesn't make a seam ambiguous" {
  stitched = join_words(["177", "772"], plain)
  expect stitched.items().list() == "1772".bytes
  expect stitched.seams == [:joined(2)]
}

test "the largest minimum trusts nothing" {
  stitched = join_words(["ab", "ab"], Options { min_overlap: Int.max_value() })
  expect stitched.seams == [:possible_gap]
}

test "an overlap never reaches back past the batch before" {
  stitched = join_words(["abc", "cd", "bcde"], Options { min_overlap: 1 })
  expect stitched.items().list() == "abcdbcde".bytes
  expect stitched.seams == [:joined(1), :possible_gap]
}

test "an empty batch has a position, and a possible gap on each side" {
  stitched = join_words(["abc", "", "bcd"], Options { min_overlap: 1 })
  expect stitched.items().list() == "abcbcd".bytes
  expect stitched.positions == [0, 3, 3]
  expect stitched.seams == [:possible_gap, :possible_gap]
}

test "a borrowed slice can be added as a batch" {
  var stitched = Stitched<u8>.new(Options { min_overlap: 1 })
  for start in 0..3 {
    stitched.add("abcde".bytes[start..start + 3], (a, b) => a == b)
  }

  expect stitched.items().list() == "abcde".bytes
}

test "a batch can be added to what join returns" {
  stitched = stitch_each_way([[1, 2, 3, 4], [3, 4, 5, 6], [5, 6, 7]], plain)
  expect stitched.items().list() == [1, 2, 3, 4, 5, 6, 7]
  expect stitched.positions == [0, 2, 4]
  expect stitched.seams == [:joined(2), :joined(2)]
}

test "the list can be read by place and in order" {
  stitched = join<Text>([["a", "b"], ["b", "c"]], Options { min_overlap: 1 }, (a, b) => a == b)
  items = stitched.items()
  expect items.size == 3 and not items.is_empty()
  expect items.get(0) == "a" and items.get(2) == "c" and items.last() == "c"
  expect items.get(each(Int.min_value(), -1, 3, Int.max_value())) is none

  var seen = ""
  for place, item in items { seen.add("{place}{item}") }
  expect seen == "0a1b2c"
}

test "with no batches, there's nothing to read" {
  stitched = Stitched<Int>.new(plain)
  expect stitched.items().last() is none and stitched.items().get(0) is none
  expect stitched.items().as_slice() is some([])
}

test "a verdict can be printed" {
  expect "{Seam.joined(3)}" == "joined (overlap 3)"
  expect "{Seam.ambiguous([2, 4])}" == "ambiguous (overlaps [2, 4])"
  expect "{Seam.possible_gap}" == "possible gap"
  expect "{Seam.stale(5)}" == "stale (overlap 5)"
  expect "{Seam.empty}" == "empty"
}

data Post { words: Text, likes: Int }

test "the caller's test decides what's the same, and the first copy is kept" {
  var feed = Stitched<Post>.new(Options { min_overlap: 1 })
  feed.add([Post { words: "hi", likes: 0 }], (a, b) => a.words == b.words)
  feed.add(
    [Post { words: "hi", likes: 7 }, Post { words: "bye", likes: 1 }],
    (a, b) => a.words == b.words,
  )

  expect feed.items().list() == [Post { words: "hi", likes: 0 }, Post { words: "bye", likes: 1 }]
  expect feed.seams == [:joined(1)]
}

// A test with a tolerance.

test "readings that drift aren't matched to a copy that's too far from them" {
  stitched = stitch_each_way([[10], [11], [12]], Options { min_overlap: 1 }, is_near)
  expect stitched.items().list() == [10, 12]
  expect stitched.positions == [0, 0, 1]
  expect stitched.seams == [:joined(1), :possible_gap]
}

test "a drifting reading that hides the true overlap doesn't let a longer one drop an entry" {
  // The second entry reads 0, 1 and 2. The last 0 is new, though [2, 0] is near the list's [3, 0].
  batches: List<List<Int>> = [[3, 0], [3, 1], [2, 0]]
  stitched = stitch_each_way(batches, Options { min_overlap: 1 }, is_near)
  expect stitched.items().list() == [3, 0, 2, 0]
  expect stitched.seams == [:joined(2), :ambiguous([1, 2])]
}

test "a seam with several overlaps lists them all, though readings have drifted from the list's" {
  // The last poll may have nothing new. Its 12 is near the 11 before, but not the list's 10.
  stitched = stitch_each_way([[10, 13], [11, 13], [12, 13]], Options { min_overlap: 1 }, is_near)
  expect stitched.seams == [:joined(2), :ambiguous([1, 2])]
  expect stitched.items().list() == [10, 13, 13]
  expect stitched.positions == [0, 0, 1]
}

test "a seam with several overlaps lists them all, though none fits the list's older copies" {
  stitched = stitch_each_way([[13, 10], [13, 11], [12, 12]], Options { min_overlap: 1 }, is_near)
  expect stitched.seams == [:joined(2), :ambiguous([1, 2])]
  expect stitched.items().list() == [13, 10, 12, 12]
}

test "a batch that only matches an older copy in the list is a possible gap, and is kept" {
  stitched = stitch_each_way([[10], [11], [9]], Options { min_overlap: 1 }, is_near)
  expect stitched.seams == [:joined(1), :possible_gap]
  expect stitched.items().list() == [10, 9]
}

test "the test may change between calls" {
  var stitched = Stitched<Int>.new(Options { min_overlap: 1 })
  stitched.add([10, 20], is_equal)
  stitched.add([21, 30], is_near)
  stitched.add([31, 40], is_equal)
  expect stitched.items().list() == [10, 20, 30, 31, 40]
  expect stitched.positions == [0, 1, 3]
  expect stitched.seams == [:joined(1), :possible_gap]
}

// Ignored edges.

test "where batches overlap, their ignored edges give way to reliable items" {
  stitched = join_words(["<bcde?", "?defgh?", "?ghij>"], one_at_each_edge)
  expect stitched.items().list() == "<bcdefghij>".bytes
  expect stitched.positions == [0, 2, 5]
  expect stitched.seams == [:joined(2), :joined(2)]
}

test "the head and the tail are ignored separately" {
  heads = join_words(["abcd", "??cdef"], Options { min_overlap: 2, ignored_head: 2 })
  expect heads.items().list() == "abcdef".bytes and heads.positions == [0, 0]

  tails = join_words(["abcd??", "cdefgh"], Options { min_overlap: 2, ignored_tail: 2 })
  expect tails.items().list() == "abcdefgh".bytes and tails.positions == [0, 2]
}

test "ignored items don't count toward an overlap, even if they match" {
  expect join_words(["abcde", "cdefg"], one_at_each_edge).seams == [:possible_gap]
}

test "a possible gap keeps the edges on both sides of it" {
  stitched = join_words(["<abc?", "?bcd1", "2wxy?", "?xyz>"], one_at_each_edge)
  expect stitched.items().list() == "<abcd12wxyz>".bytes
  expect stitched.positions == [0, 1, 6, 7]
  expect stitched.seams == [:joined(2), :possible_gap, :joined(2)]
}

test "a poll with nothing new still brings the latest tail" {
  expect join_words(["<ab1", "?ab2"], one_at_each_edge).items().list() == "<ab2".bytes
}

test "a tolerance applies to the reliable items, and the first copy of each is kept" {
  batches: List<List<Int>> = [[-1, 10, 20, 30, -2], [-3, 21, 29, 40, -4], [-5, 30, 41, 50, -6]]
  stitched = stitch_each_way(batches, one_at_each_edge, is_near)
  expect stitched.items().list() == [-1, 10, 20, 30, 40, 50, -6]
  expect stitched.positions == [0, 1, 2]
  expect stitched.seams == [:joined(2), :joined(2)]
}

test "at an ambiguous seam where no overlap fits the list's copies, the edges still give way" {
  batches: List<List<Int>> = [[-1, 13, 10, -2], [-3, 13, 11, -4], [-5, 12, 12, -6]]
  stitched = stitch_each_way(batches, Options { ..one_at_each_edge, min_overlap: 1 }, is_near)
  expect stitched.items().list() == [-1, 13, 10, 12, 12, -6]
  expect stitched.positions == [0, 0, 2]
  expect stitched.seams == [:joined(2), :ambiguous([1, 2])]
}

test "a one-way test is given the earlier of two reliable items first" {
  short: List<Text> = ["<", "a", "b", "?"]
  long: List<Text> = ["?", "a1", "b1", ">"]
  grown = join([short, long], one_at_each_edge, (a, b) => b.starts_with(a))
  expect grown.items().list() == ["<", "a", "b", ">"] and grown.seams == [:joined(2)]

  shrunk = join([long, short], one_at_each_edge, (a, b) => b.starts_with(a))
  expect shrunk.items().list() == long + short and shrunk.seams == [:possible_gap]
}

test "the equality test is never given an ignored edge" {
  batches: List<List<Int>> = [[-1, 1, 1, 1, -1], [-1, 1, 1, 2, -1], [-1, -1], [-1, 1, 2, -1]]
  stitched = join(batches, one_at_each_edge, (a, b) => {
    if a < 0 or b < 0 { panic("an edge was compared") }
    a == b
  })

  expect stitched.seams == [:joined(2), :possible_gap, :possible_gap]
}

test "a batch that's all edges is kept whole, between two possible gaps" {
  edges = each("1", "12")
  stitched = join_words(["<ab>", edges, "<ab>"], one_at_each_edge)
  expect stitched.items().list() == "<ab>{edges}<ab>".bytes
  expect stitched.seams == [:possible_gap, :possible_gap]
}

test "the largest edges leave nothing to compare" {
  options = Options { min_overlap: 1, ignored_head: 1 << 56, ignored_tail: 1 << 56 }
  expect join_words(["ab", "ab"], options).items().list() == "abab".bytes
}

// Looking back.

test "an empty poll is set aside, and the next is judged against the lead" {
  stitched = stitch_each_way([[1, 2, 3], [], [2, 3, 4]], Options { ..looking_back, look_back: 1 })
  expect stitched.items().list() == [1, 2, 3, 4]
  expect stitched.positions == [0, 3, 1]
  expect stitched.seams == [:empty, :joined(2)]
}

test "a real gap shows at the next batch that has items" {
  stitched = stitch_each_way([[1, 2, 3], [], [7, 8, 9]], Options { ..looking_back, look_back: 1 })
  expect stitched.items().list() == [1, 2, 3, 7, 8, 9]
  expect stitched.positions == [0, 3, 3]
  expect stitched.seams == [:empty, :possible_gap]
}

test "an empty first batch isn't set aside" {
  stitched = stitch_each_way([[], [], [1, 2]], looking_back)
  expect stitched.items().list() == [1, 2]
  expect stitched.positions == [0, 0, 0]
  expect stitched.seams == [:empty, :possible_gap]
}

test "a batch with too few reliable items is a possible gap, and isn't set aside" {
  stitched = stitch_each_way([[1, 2, 3], [2], [2, 3, 4]], looking_back)
  expect stitched.items().list() == [1, 2, 3, 2, 2, 3, 4]
  expect stitched.positions == [0, 3, 4]
  expect stitched.seams == [:possible_gap, :possible_gap]

  all_edges = join_words(["<ab>", "12", "<ab>"], Options { ..one_at_each_edge, look_back: 10 })
  expect all_edges.items().list() == "<ab>12<ab>".bytes
  expect all_edges.seams == [:possible_gap, :possible_gap]
}

test "a stale poll is set aside if the look-back reaches its start" {
  batches: List<List<Int>> = [[1, 2, 3, 4], [3, 4, 5, 6], [2, 3, 4, 5], [5, 6, 7]]
  stitched =
    stitch_each_way(batches, Options { ..looking_back, look_back: each(5, Int.max_value()) })
  expect stitched.items().list() == [1, 2, 3, 4, 5, 6, 7]
  expect stitched.positions == [0, 2, 1, 4]
  expect stitched.seams == [:joined(2), :stale(5), :joined(2)]
}

test "a stale poll is a possible gap if it reaches too far back" {
  batches: List<List<Int>> = [[1, 2, 3, 4], [3, 4, 5, 6], [2, 3, 4, 5], [5, 6, 7]]
  stitched = stitch_each_way(batches, Options { ..looking_back, look_back: 4 })
  expect stitched.items().list() == [1, 2, 3, 4, 5, 6, 2, 3, 4, 5, 5, 6, 7]
  expect stitched.positions == [0, 2, 6, 10]
  expect stitched.seams == [:joined(2), :possible_gap, :possible_gap]
}

test "a batch that starts before its lead is joined if it reaches the list's end" {
  stitched = stitch_each_way([[1, 2, 3, 4], [3, 4, 5], [2, 3, 4, 5, 6]], looking_back)
  expect stitched.items().list() == [1, 2, 3, 4, 5, 6]
  expect stitched.positions == [0, 2, 1]
  expect stitched.seams == [:joined(2), :joined(4)]
}

test "a batch that may be stale or new is ambiguous, and is taken as new" {
  stitched = stitch_each_way([[1, 2, 3, 1, 2], [1, 2, 3]], looking_back)
  expect stitched.items().list() == [1, 2, 3, 1, 2, 3]
  expect stitched.positions == [0, 3]
  expect stitched.seams == [:ambiguous([2, 5])]
}

test "a batch that's stale in several ways is ambiguous, and is set aside" {
  stitched = stitch_each_way([[1, 2, 9, 1, 2, 8, 7], [1, 2], [8, 7, 6]], looking_back)
  expect stitched.items().list() == [1, 2, 9, 1, 2, 8, 7, 6]
  expect stitched.positions == [0, 3, 5]
  expect stitched.seams == [:ambiguous([4, 7]), :joined(2)]
}

test "a stale poll doesn't replace the ignored tail" {
  options = Options { ..one_at_each_edge, look_back: 10 }
  var stitched = stitch_each_way([[90, 1, 2, 3, 4, 91], [92, 2, 3, 93]], options)
  expect stitched.items().list() == [90, 1, 2, 3, 4, 91]
  expect stitched.positions == [0, 1]
  expect stitched.seams == [:stale(3)]

  stitched.add([94, 3, 4, 5, 95], is_equal)
  expect stitched.items().list() == [90, 1, 2, 3, 4, 5, 95]
  expect stitched.positions == [0, 1, 2]
  expect stitched.seams == [:stale(3), :joined(2)]
}

test "the look-back never crosses a possible gap" {
  stitched = stitch_each_way([[1, 2, 3], [7, 8, 9], [2, 3]], looking_back)
  expect stitched.items().list() == [1, 2, 3, 7, 8, 9, 2, 3]
  expect stitched.positions == [0, 3, 6]
  expect stitched.seams == [:possible_gap, :possible_gap]
}

test "the look-back stops at the list's first reliable item" {
  expect join_words(["bcd", "abcde"], looking_back).seams == [:possible_gap]

  ignoring_head = Options { ..looking_back, ignored_head: 1 }
  expect join_words(["abcd", "?ab"], ignoring_head).seams == [:possible_gap]
  expect join_words(["abcd", "?bc"], ignoring_head).seams == [:stale(3)]
}

test "a longer overlap is judged by the list's copies, and not by the lead's" {
  stitched = stitch_each_way([[10, 20, 30], [11, 21, 31], [9, 19]], looking_back, is_near)
  expect stitched.items().list() == [10, 20, 30]
  expect stitched.positions == [0, 0, 0]
  expect stitched.seams == [:joined(3), :stale(3)]
}

test "a longer overlap is listed but not used if the shortest doesn't fit the list's copies" {
  batches: List<List<Int>> = [[12, 50, 10], [50, 11], [12]]
  stitched = stitch_each_way(batches, Options { ..looking_back, min_overlap: 1 }, is_near)
  expect stitched.items().list() == [12, 50, 10, 12]
  expect stitched.seams == [:joined(2), :ambiguous([1, 3])]
}

test "looking back never gives the equality test an ignored edge" {
  batches: List<List<Int>> = [
    [-1, 1, 2, -1],
    [-1, 5, 6, 7, -1],
    [-1, 6, 7, 8, -1],
    [-1, 5, 6, -1],
    [-1, 5, 6, 7, 8, 9, -1],
  ]
  stitched = join(batches, Options { ..one_at_each_edge, look_back: 100 }, (a, b) => {
    if a < 0 or b < 0 { panic("an edge was compared") }
    a == b
  })

  expect stitched.seams == [:possible_gap, :joined(2), :stale(4), :joined(4)]
}

test "a poll that reaches across an ambiguous seam's repeats can be a possible gap" {
  // The feed is [1, 2, 2, 2, 3], and the last poll has all of it.
  stitched = stitch_each_way([[1, 2, 2, 2], [2, 2, 2], [1, 2, 2, 2, 3]], looking_back)
  expect stitched.items().list() == [1, 2, 2, 2, 2, 1, 2, 2, 2, 3]
  expect stitched.seams == [:ambiguous([2, 3]), :possible_gap]
}

// The owner accepts this limit, which is why rule 5 in NOTES.md leaves it out.
test "a poll that reaches across an ambiguous seam's repeats can be taken for stale by chance" {
  // The feed is [1, 2, 2, 1, 2, 2, 1], and the last poll has its last four entries.
  batches: List<List<Int>> = [[1, 2, 2, 1, 2, 2], [2, 2], [1, 2, 2, 1]]
  stitched = stitch_each_way(batches, Options { ..looking_back, min_overlap: 1 })
  expect stitched.items().list() == [1, 2, 2, 1, 2, 2, 2]
  expect stitched.seams == [:ambiguous([1, 2, 5]), :stale(7)]
}

test "a new entry that matches an old one by chance is taken for stale" {
  stitched = stitch_each_way([[1, 2, 3, 4], [1, 2]], looking_back)
  expect stitched.items().list() == [1, 2, 3, 4]
  expect stitched.seams == [:stale(4)]
}

// Taking the oldest items.

test "the oldest items come out in order, and positions go on counting from the first" {
  var stitched = stitch_each_way([[1, 2, 3, 4], [3, 4, 5, 6], [5, 6, 7, 8]], plain)
  expect stitched.taken == 0
  expect stitched.take_oldest(3) == [1, 2, 3]
  expect stitched.items().list() == [4, 5, 6, 7, 8] and stitched.taken == 3
  expect stitched.positions == [0, 2, 4]
  expect stitched.seams == [:joined(2), :joined(2)]

  stitched.add([7, 8, 9, 10], is_equal)
  expect stitched.take_oldest(2) == [4, 5]
  expect stitched.take_oldest(0).is_empty()
  expect stitched.items().list() == [6, 7, 8, 9, 10] and stitched.taken == 5
  expect stitched.positions == [0, 2, 4, 6]
  expect stitched.seams == [:joined(2), :joined(2), :joined(2)]
}

test "with no batches, there's nothing to take" {
  var stitched = Stitched<Int>.new(plain)
  expect stitched.take_oldest(5).is_empty() and stitched.taken == 0

  stitched.add([1, 2], is_equal)
  expect stitched.items().list() == [1, 2] and stitched.positions == [0]
}

test "after a take of nothing, the list is still one slice" {
  var stitched = stitch_each_way([[1, 2, 3]], plain)
  expect stitched.take_oldest(0).is_empty()
  expect stitched.items().as_slice() is some([1, 2, 3])
}

test "the items from before and after a take are read and taken as one list" {
  var stitched = stitch_each_way([[1, 2, 3, 4, 5, 6]], plain)
  expect stitched.take_oldest(2) == [1, 2]

  stitched.add([5, 6, 7, 8], is_equal)
  items = stitched.items()
  expect items.size == 6 and items.last() == 8
  expect items.get(3) == 6 and items.get(4) == 7 and items.get(6) is none

  expect stitched.take_oldest(5) == [3, 4, 5, 6, 7]
  expect stitched.items().list() == [8] and stitched.taken == 7
}

test "a copy goes on apart from its original" {
  var original = stitch_each_way([[1, 2, 3, 4, 5, 6]], plain)
  _ = original.take_oldest(2)
  var copied = copy original

  original.add([5, 6, 7], is_equal)
  copied.add([20, 21], is_equal)
  expect copied.take_oldest(3) == [3, 4, 5]

  expect original.items().list() == [3, 4, 5, 6, 7] and original.taken == 2
  expect original.positions == [0, 4] and original.seams == [:joined(2)]
  expect copied.items().list() == [6, 20, 21] and copied.taken == 5
  expect copied.positions == [0, 6] and copied.seams == [:possible_gap]
}

test "a possible gap's position counts the items that were taken" {
  var stitched = stitch_each_way([[1, 2, 3], [7, 8, 9]], plain)
  expect stitched.take_oldest(3) == [1, 2, 3]

  stitched.add([20, 21], is_equal)
  expect stitched.items().list() == [7, 8, 9, 20, 21]
  expect stitched.positions == [0, 3, 6]
  expect stitched.seams == [:possible_gap, :possible_gap]
}

test "the first batch's ignored head is taken like any other item" {
  batches: List<List<Int>> = [[90, 1, 2, 3, 91], [92, 2, 3, 4, 5, 93], [94, 4, 5, 6, 95]]
  var stitched = stitch_each_way(batches, one_at_each_edge)
  expect stitched.take_oldest(2) == [90, 1]

  stitched.add([96, 5, 6, 7, 97], is_equal)
  expect stitched.items().list() == [2, 3, 4, 5, 6, 7, 97]
  expect stitched.positions == [0, 1, 3, 4]
  expect stitched.seams == [:joined(2), :joined(2), :joined(2)]
}

test "an empty poll's position counts the items that were taken" {
  batches: List<List<Int>> = [[1, 2, 3, 4], [3, 4, 5, 6], [5, 6, 7, 8]]
  var stitched = stitch_each_way(batches, Options { ..plain, look_back: 3 })
  expect stitched.take_oldest(2) == [1, 2]

  stitched.add([], is_equal)
  expect stitched.items().list() == [3, 4, 5, 6, 7, 8]
  expect stitched.positions == [0, 2, 4, 8]
  expect stitched.seams == [:joined(2), :joined(2), :empty]
}

test "the whole list can be taken, and the next batch still continues it" {
  var stitched = stitch_each_way([[1, 2, 3, 4], [3, 4, 5, 6]], plain)
  expect stitched.take_oldest(each(6, 7, Int.max_value())) == [1, 2, 3, 4, 5, 6]
  expect stitched.items().is_empty() and stitched.take_oldest(1).is_empty()

  stitched.add([4, 5, 6, 7], is_equal)
  expect stitched.items().list() == [7] and stitched.taken == 6
  expect stitched.positions == [0, 2, 3]
  expect stitched.seams == [:joined(2), :joined(3)]
}

test "an ignored tail stays while a later batch could replace it" {
  var stitched = stitch_each_way([[90, 1, 2, 3, 91]], one_at_each_edge)
  expect stitched.take_oldest(9) == [90, 1, 2, 3] and stitched.items().list() == [91]

  stitched.add([92, 2, 3, 4, 93], is_equal)
  expect stitched.take_oldest(9) == [4] and stitched.items().list() == [93]

  // A possible gap settles the tail before it.
  stitched.add([94, 7, 8, 95], is_equal)
  expect stitched.take_oldest(9) == [93, 94, 7, 8] and stitched.items().list() == [95]
}

test "a batch that's too short to be continued is taken with its ignored tail" {
  short: List<Int> = copy [90, 1, 91][..each(0..=3)]
  var stitched = stitch_each_way([short], one_at_each_edge)
  expect stitched.take_oldest(9) == short
}

test "the look-back still reaches items that were taken" {
  options = Options { ..looking_back, look_back: each(7, Int.max_value()) }
  var stitched = stitch_each_way([[1, 2, 3, 4], [3, 4, 5, 6], [5, 6, 7]], options)
  expect stitched.take_oldest(9) == [1, 2, 3, 4, 5, 6, 7]

  stitched.add([1, 2, 3], is_equal)
  stitched.add([2, 3, 4, 5, 6, 7, 8], is_equal)
  expect stitched.items().list() == [8]
  expect stitched.positions == [0, 2, 4, 0, 1]
  expect stitched.seams == [:joined(2), :joined(2), :stale(7), :joined(6)]
}

test "taking doesn't let the look-back cross a possible gap" {
  var stitched = stitch_each_way([[1, 2, 3], [7, 8, 9]], looking_back)
  expect stitched.take_oldest(1) == [1]

  stitched.add([2, 3], is_equal)
  expect stitched.items().list() == [2, 3, 7, 8, 9, 2, 3]
  expect stitched.positions == [0, 3, 6]
  expect stitched.seams == [:possible_gap, :possible_gap]
}

test "items that are taken one at a time stop at the tail, and later polls still reach them" {
  options = Options { ..plain, ignored_tail: 1, look_back: 8 }
  var stitched = stitch_each_way([[1, 2, 3, 4, 90]], options)
  for item in 1..=4 { expect stitched.take_oldest(1) == [item] }
  expect stitched.take_oldest(1).is_empty()
  expect stitched.items().list() == [90] and stitched.items().size == 1

  stitched.add([2, 3, 91], is_equal)
  stitched.add([3, 4, 5, 92], is_equal)
  expect stitched.seams == [:stale(3), :joined(2)] and stitched.positions == [0, 1, 2]
  expect stitched.items().list() == [5, 92] and stitched.items().get(0) == 5
  expect stitched.taken == 4
}

test "taking doesn't hide one of a seam's overlaps" {
  var stitched = stitch_each_way([[1, 2, 3, 1, 2], [3, 1, 2]], looking_back)
  _ = stitched.take_oldest(each(0..=5))
  stitched.add([1, 2, 3], is_equal)
  expect stitched.seams == [:joined(3), :ambiguous([2, 5])]
}

test "drifting readings are judged by the list's copies even after those were taken" {
  var stitched = stitch_each_way([[10], [11]], Options { min_overlap: 1 }, is_near)
  expect stitched.take_oldest(1) == [10]

  stitched.add([12], is_near)
  expect stitched.items().list() == [12]
  expect stitched.seams == [:joined(1), :possible_gap]
}

// The run is a copy just when it's longer than the newer items, as Newer's `where` says.
fn run_copy_size(stitched: Stitched<Int>) -> Size {
  run = stitched.newer.run()
  if run.size > stitched.newer.items.size { run.size } else { 0 }
}

test "copies of taken items are only kept while a seam can reach them" {
  look_back = each(0, 10)
  var stitched = Stitched<Int>.new(Options { ..plain, look_back })
  for start in 0..100 {
    stitched.add([start, start + 1, start + 2], is_equal)
    if start < 50 { _ = stitched.take_oldest(9) }
    expect run_copy_size(stitched) <= max(look_back, 3)
  }

  expect run_copy_size(stitched) == 0
}

test "taking stops before a position could outgrow its type" {
  var stitched = Stitched { ..stitch_each_way([[1, 2, 3]], plain), taken: max_taken - 1 }
  expect stitched.take_oldest(3) == [1]

  stitched.add([7, 8], is_equal)
  expect stitched.positions.last() == max_taken + 2
}
