part of proved

proof fn new_entries_appear(
  stitched: Stitched<Int>,
  batches: [List<Int>],
  true_overlaps: [Size],
  options: Options,
  same: pure fn(Int, Int) -> Bool,
) {
  require stitched.is_stitching_of(batches, options, same)

  claim appear_in_order(
    new_entries(batches, stitched.seams, true_overlaps, options, same),
    stitched.items,
  )

  if batches.size > 0 {
    last = batches.size - 1
    new_entries_appear_up_to(stitched, batches, true_overlaps, options, same, last)
    entries = new_entries(batches, stitched.seams, true_overlaps, options, same)
    more_items(
      entries,
      stitched.items,
      reliable_end(stitched, batches, options, last),
      stitched.items.size,
    )
  }
}

// Where the reliable items of a batch end in the list.
spec fn reliable_end(
  stitched: Stitched<Int>,
  batches: [List<Int>],
  options: Options,
  i: Int,
) -> Int {
  position = stitched.positions.get(i) else return 0
  batch = batches.get(i) else return 0
  max(position + batch.size - options.ignored_tail, 0)
}

// The new entries up to batch i lie before that batch's ignored tail.
proof fn new_entries_appear_up_to(
  stitched: Stitched<Int>,
  batches: [List<Int>],
  true_overlaps: [Size],
  options: Options,
  same: pure fn(Int, Int) -> Bool,
  i: Size,
) {
  require stitched.is_stitching_of(batches, options, same), i < batches.size
  decreases i

  claim reliable_end(stitched, batches, options, i) <= stitched.items.size
  claim appear_in_order(
    new_entries(batches[..i + 1], stitched.seams, true_overlaps, options, same),
    stitched.items[..reliable_end(stitched, batches, options, i)],
  )

  end = reliable_end(stitched, batches, options, i)
  if i > 0 {
    new_entries_appear_up_to(stitched, batches, true_overlaps, options, same, i - 1)
    earlier = new_entries(batches[..i], stitched.seams, true_overlaps, options, same)
    earlier_end = reliable_end(stitched, batches, options, i - 1)
    true_overlap = true_overlaps.get(i - 1) else 0
    seam = stitched.seams[i - 1]
    listed =
      stitched.items[stitched.positions[i - 1]..stitched.positions[i - 1] + batches[i - 1].size]
    used_overlap_is_shortest(seam, listed, batches[i - 1], batches[i], true_overlap, options, same)
    if stitch.is_trusted_overlap(batches[i - 1], batches[i], true_overlap, options, same)
        or seam is :possible_gap {
      fresh = reliable_past(batches[i], true_overlap, options)
      more_entries(earlier, stitched.items, earlier_end, end - fresh.size, end)
    } else {
      more_items(earlier, stitched.items, earlier_end, end)
    }
  }
}

// The overlap that's used fits in the batch, and is no longer than any that's trusted as given.
proof fn used_overlap_is_shortest(
  seam: Seam,
  listed: [Int],
  previous: [Int],
  batch: [Int],
  count: Size,
  options: Options,
  same: pure fn(Int, Int) -> Bool,
) {
  require stitch.is_safe_verdict(seam, listed, previous, batch, options, same)

  claim if seam.overlaps().first() is some(used) {
    options.ignored_head + used + options.ignored_tail <= batch.size
      and if stitch.is_trusted_overlap(previous, batch, count, options, same) { used <= count }
  }
}

// More items in the list lose nothing that was there.
proof fn more_items(wanted: [Int], items: [Int], end: Int, later_end: Int) {
  require 0 <= end <= later_end <= items.size, appear_in_order(wanted, items[..end])
  decreases later_end

  claim appear_in_order(wanted, items[..later_end])

  if end < later_end { more_items(wanted, items, end, later_end - 1) }
}

// A later run of the list can be wanted too.
proof fn more_entries(wanted: [Int], items: [Int], end: Int, from: Int, to: Int) {
  require 0 <= end <= from <= to <= items.size, appear_in_order(wanted, items[..end])
  decreases to

  claim appear_in_order(wanted + items[from..to], items[..to])

  if from < to {
    more_entries(wanted, items, end, from, to - 1)
  } else {
    more_items(wanted, items, end, to)
  }
}

// If every poll came in time, the new entries up to the last of them are one stretch of the feed.
proof fn new_entries_are_the_feed(
  feed: [Int],
  starts: [Size],
  batches: [List<Int>],
  seams: [Seam],
  true_overlaps: [Size],
  options: Options,
  last: Size,
) {
  require are_cut_from(feed, starts, batches, options), are_polled_in_time(starts, batches, options)
  require last < batches.size, true_overlaps.size == batches.size - 1
  require every i, overlap in true_overlaps {
    overlap == true_overlap_at(starts, batches, options, i)
  }

  decreases last

  claim starts[0] <= starts[last]
  claim new_entries(batches[..last + 1], seams, true_overlaps, options, (a, b) => a == b)
    == polled_entries(feed, starts, batches[..last + 1], options)

  if last > 0 {
    new_entries_are_the_feed(feed, starts, batches, seams, true_overlaps, options, last - 1)
  }
}
