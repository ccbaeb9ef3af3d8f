part of proved

proof fn new_entries_appear(
  stitched: Stitched<Int>,
  batches: [List<Int>],
  true_overlaps: [Size],
  options: Options,
  same: pure fn(Int, Int) -> Bool,
) {
  require stitched.is_stitching_of(batches, options, same)

  claim appear_in_order(
    new_entries(stitched, batches, batches.size, true_overlaps, options, same),
    stitched.listed(),
  )

  if batches.size > 0 {
    last = batches.size - 1
    new_entries_appear_up_to(stitched, batches, true_overlaps, options, same, last)
    entries = new_entries(stitched, batches, batches.size, true_overlaps, options, same)
    more_items(
      entries,
      stitched.listed(),
      reliable_end(stitched, batches, options, last),
      stitched.listed().size,
    )
  }
}

// Where the list's reliable items ended after batch i.
spec fn reliable_end(
  stitched: Stitched<Int>,
  batches: [List<Int>],
  options: Options,
  i: Int,
) -> Int {
  max(stitched.end_at(batches, i) - options.ignored_tail, 0)
}

// The new entries up to batch i lie before the ignored tail that the list then had.
proof fn new_entries_appear_up_to(
  stitched: Stitched<Int>,
  batches: [List<Int>],
  true_overlaps: [Size],
  options: Options,
  same: pure fn(Int, Int) -> Bool,
  i: Size,
) {
  require stitched.is_stitching_of(batches, options, same), i < batches.size
  decreases i

  claim reliable_end(stitched, batches, options, i) <= stitched.listed().size
  claim appear_in_order(
    new_entries(stitched, batches, i + 1, true_overlaps, options, same),
    stitched.listed()[..reliable_end(stitched, batches, options, i)],
  )

  end = reliable_end(stitched, batches, options, i)
  if i > 0 {
    new_entries_appear_up_to(stitched, batches, true_overlaps, options, same, i - 1)
    earlier = new_entries(stitched, batches, i, true_overlaps, options, same)
    earlier_end = reliable_end(stitched, batches, options, i - 1)
    true_overlap = true_overlaps.get(i - 1) else 0
    seam = stitched.seams[i - 1]
    run = stitched.run_at(batches, i - 1)
    lead = batches[stitched.lead_at(batches, i - 1)]
    used_overlap_is_shortest(seam, run, lead, batches[i], true_overlap, options, same)
    if stitched.is_set_aside(batches, i) {
      prove end == earlier_end
    } else if stitch.is_possible_overlap(run, lead, batches[i], true_overlap, options, same)
        or seam is :possible_gap {
      fresh = reliable_past(batches[i], true_overlap, options)
      more_entries(earlier, stitched.listed(), earlier_end, end - fresh.size, end)
    } else {
      more_items(earlier, stitched.listed(), earlier_end, end)
    }
  } else {
    first = reliable_past(batches[0], 0, options)
    prove stitched.end_at(batches, 0) == batches[0].size
    prove first == stitched.listed()[end - first.size..end]
    more_entries([], stitched.listed(), 0, end - first.size, end)
  }
}

// The first overlap that a verdict lists is no longer than any that's possible.
proof fn used_overlap_is_shortest(
  seam: Seam,
  run: [Int],
  lead: [Int],
  batch: [Int],
  count: Size,
  options: Options,
  same: pure fn(Int, Int) -> Bool,
) {
  require stitch.is_verdict_allowing_drift(seam, run, lead, batch, options, same)

  claim if seam is not :possible_gap
      and stitch.is_possible_overlap(run, lead, batch, count, options, same) {
    seam.overlaps().first() is some(used) and used <= count
  }

  claim seam.overlaps().is_empty() == (seam is :possible_gap | :empty)
}

// More items in the list lose nothing that was there.
proof fn more_items(wanted: [Int], items: [Int], end: Int, later_end: Int) {
  require 0 <= end <= later_end <= items.size, appear_in_order(wanted, items[..end])
  decreases later_end

  claim appear_in_order(wanted, items[..later_end])

  if end < later_end { more_items(wanted, items, end, later_end - 1) }
}

// A later run of the list can be wanted too.
proof fn more_entries(wanted: [Int], items: [Int], end: Int, from: Int, to: Int) {
  require 0 <= end <= from <= to <= items.size, appear_in_order(wanted, items[..end])
  decreases to

  claim appear_in_order(wanted + items[from..to], items[..to])

  if from < to {
    more_entries(wanted, items, end, from, to - 1)
  } else {
    more_items(wanted, items, end, to)
  }
}

// If every poll came in time, the new entries up to the last of them are one stretch of the feed.
proof fn new_entries_are_the_feed(
  stitched: Stitched<Int>,
  feed: [Int],
  starts: [Size],
  batches: [List<Int>],
  true_overlaps: [Size],
  options: Options,
  last: Size,
) {
  require stitched.is_stitching_of(batches, options, (a, b) => a == b)
  require are_cut_from(feed, starts, batches, options), are_polled_in_time(starts, batches, options)
  require last < batches.size, true_overlaps.size == batches.size - 1
  require every i, overlap in true_overlaps {
    overlap == true_overlap_at(starts, batches, options, i)
  }

  decreases last

  claim starts[0] <= starts[last]
  claim stitched.lead_at(batches, last) == last
  claim new_entries(stitched, batches, last + 1, true_overlaps, options, (a, b) => a == b)
    == polled_entries(feed, starts, batches[..last + 1], options)

  if last > 0 {
    new_entries_are_the_feed(stitched, feed, starts, batches, true_overlaps, options, last - 1)
    i = last - 1
    prove stitch.is_trusted_overlap(
      batches[i],
      batches[last],
      true_overlaps[i],
      options,
      (a, b) => a == b,
    )
  }
}
