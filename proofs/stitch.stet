part of stitch

// Adding the last of these batches keeps the guarantees for all of them.
proof fn one_more_batch<T: Owned>(
  before: Stitched<T>,
  after: Stitched<T>,
  batches: [List<T>],
  previous: [T],
  options: Options,
  same: pure fn(T, T) -> Bool,
) {
  require batches.size > 0
  require before.keeps_guarantees(batches[..batches.size - 1], options, same)
  require if batches.size > 1 { identical(previous, batches[batches.size - 2]) }
  require after.is_one_batch_after(before, previous, batches[batches.size - 1], same)

  claim after.keeps_guarantees(batches, options, same)

  prove every i, batch in batches {
    is_intact_at(after.items, after.positions[i], batch, options, same)
  }

  prove every i, seam in after.seams {
    start = after.positions[i]
    is_safe_verdict(
      seam,
      after.items[start..start + batches[i].size],
      batches[i],
      batches[i + 1],
      options,
      same,
    )
  } by {
    start = after.positions[i]
    end = start + batches[i].size
    tail_is_ignored(
      seam,
      before.items[start..end],
      after.items[start..end],
      batches[i],
      batches[i + 1],
      options,
      same,
    )
  }

  // These are the rest of the guarantees, one by one.
  prove after.has_right_verdicts(batches, same)
  prove after.is_laid_out_by_verdicts(batches, same)
  prove after.keeps_first_copies(batches)
  prove after.keeps_unjoined_edges(batches)
  prove after.holds_only_captured_items(batches)
}

// A verdict stays right when the next batch replaces an ignored tail in the list.
proof fn tail_is_ignored<T: Exact>(
  seam: Seam,
  listed: [T],
  replaced: [T],
  previous: [T],
  batch: [T],
  options: Options,
  same: pure fn(T, T) -> Bool,
) {
  require is_safe_verdict(seam, listed, previous, batch, options, same)
  require listed.size == replaced.size
  require every j in 0..listed.size - options.ignored_tail { identical(listed[j], replaced[j]) }

  claim is_safe_verdict(seam, replaced, previous, batch, options, same)
}
