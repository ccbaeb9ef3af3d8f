// The terms that only the theorems in proved.stet use.
part of proved

// Whether batch i + 1 has this overlap to trust, with its lead just as the caller gave it or, for
// a longer one, with the list.
spec fn fits(
  stitched: Stitched<Int>,
  batches: [List<Int>],
  i: Size,
  count: Size,
  options: Options,
  matching: Set<(Int, Int)>,
) -> Bool {
  i + 1 < batches.size
    and stitch.is_possible_overlap(
      stitched.run_at(batches, i),
      batches[stitched.lead_at(batches, i)],
      batches[i + 1],
      count,
      options,
      (a, b) => matching.has((a, b)),
    )
}

// The reliable items of the first batch, and then those that each later one has past its true
// overlap, for this many batches. That leaves out a batch that was joined or set aside by chance,
// when it had no true overlap to trust.
spec fn new_entries(
  stitched: Stitched<Int>,
  batches: [List<Int>],
  count: Int,
  true_overlaps: [Size],
  options: Options,
  same: pure fn(Int, Int) -> Bool,
) -> [Int] {
  batch = batches.get(count - 1) else return []
  if count == 1 { return reliable_past(batch, 0, options) }

  i = count - 2
  earlier = new_entries(stitched, batches, count - 1, true_overlaps, options, same)
  true_overlap = true_overlaps.get(i) else 0
  lead = batches[stitched.lead_at(batches, i)]
  if stitch.is_possible_overlap(
    stitched.run_at(batches, i),
    lead,
    batch,
    true_overlap,
    options,
    same,
  ) or stitched.seams.get(i) is some(:possible_gap) {
    earlier + reliable_past(batch, true_overlap, options)
  } else {
    earlier
  }
}

spec fn reliable_past(batch: [Int], count: Size, options: Options) -> [Int] {
  start = options.ignored_head + count
  end = batch.size - options.ignored_tail
  if start < end { batch[start..end] } else { [] }
}

// Whether `items` holds all of `wanted` in order, with other items allowed between them.
spec fn appear_in_order(wanted: [Int], items: [Int]) -> Bool {
  last_wanted = wanted.last() else return true
  last_item = items.last() else return false
  rest = items[..items.size - 1]
  appear_in_order(wanted, rest)
    or (last_wanted == last_item and appear_in_order(wanted[..wanted.size - 1], rest))
}

// Whether each batch's reliable items are those of the feed from its start. Edges can be anything.
spec fn are_cut_from(feed: [Int], starts: [Size], batches: [List<Int>], options: Options) -> Bool {
  starts.size == batches.size and every i, batch in batches {
    starts[i] + batch.size <= feed.size
      and every j in options.ignored_head..batch.size - options.ignored_tail {
        batch[j] == feed[starts[i] + j]
      }
  }
}

// Whether each batch starts and ends no earlier than the one before, and overlaps it enough.
spec fn are_polled_in_time(starts: [Size], batches: [List<Int>], options: Options) -> Bool {
  starts.size == batches.size and every i in 0..batches.size - 1 {
    starts[i] <= starts[i + 1]
      and starts[i] + batches[i].size <= starts[i + 1] + batches[i + 1].size
      and true_overlap_at(starts, batches, options, i) >= options.min_overlap
  }
}

// How many reliable entries batches i and i + 1 both have.
spec fn true_overlap_at(starts: [Size], batches: [List<Int>], options: Options, i: Int) -> Int {
  require 0 <= i < batches.size - 1, starts.size == batches.size

  starts[i] + batches[i].size - options.ignored_tail - (starts[i + 1] + options.ignored_head)
}

// The feed from the first batch's first reliable entry to the last batch's last one.
spec fn polled_entries(
  feed: [Int],
  starts: [Size],
  batches: [List<Int>],
  options: Options,
) -> [Int] {
  require 0 < batches.size <= starts.size

  last = batches.size - 1
  start = starts[0] + options.ignored_head
  end = starts[last] + batches[last].size - options.ignored_tail
  if start < end <= feed.size { feed[start..end] } else { [] }
}

// Whether a caller who took `stored` has each item just once and in order, and the same positions
// and verdicts as one who never took.
pub spec fn hides_nothing<T: Owned>(stored: [T], rest: Stitched<T>, whole: Stitched<T>) -> Bool {
  identical(stored + rest.listed(), whole.listed())
    and rest.taken == stored.size
    and rest.positions == whole.positions
    and rest.seams == whole.seams
}
