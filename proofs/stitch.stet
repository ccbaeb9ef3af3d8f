part of stitch

// Adding the last of these batches keeps the guarantees for all of them.
proof fn one_more_batch<T: Owned>(
  before: Stitched<T>,
  after: Stitched<T>,
  batches: [List<T>],
  lead: [T],
  options: Options,
  same: pure fn(T, T) -> Bool,
) {
  require batches.size > 0
  require before.keeps_guarantees(batches[..batches.size - 1], options, same)
  require if batches.size > 1 {
    identical(lead, batches[before.lead_at(batches[..batches.size - 1], batches.size - 2)])
  }

  require after.is_one_batch_after(before, lead, batches[batches.size - 1], same)

  claim after.keeps_guarantees(batches, options, same)
  claim after.lead_at(batches, batches.size - 1)
    == if after.has_set_aside(batches[batches.size - 1]) {
      before.lead_at(batches[..batches.size - 1], batches.size - 2)
    } else {
      batches.size - 1
    }

  last = batches.size - 1
  earlier = batches[..last]
  batch = batches[last]
  prove every i in 0..last {
    after.lead_at(batches, i) == before.lead_at(earlier, i)
      and after.start_at(i) == before.start_at(i)
      and after.end_at(batches, i) == before.end_at(earlier, i)
  }

  prove before.knows_its_runs(earlier)
  prove before.newer.run_start() + (if last > 0 { lead.size } else { 0 }) <= before.listed().size
  prove after.is_set_aside(batches, last) == after.has_set_aside(batch)
  if last > 0 {
    verdict_is_in_bounds(
      after.seams[last - 1],
      before.listed()[before.newer.run_start()..],
      lead,
      batch,
      options,
      same,
    )
  }

  prove after.listed().size >= before.listed().size
  prove every at in 0..before.listed().size {
    if at < before.listed().size - options.ignored_tail
        or at < before.newer.run_start() + options.ignored_head {
      identical(after.listed()[at], before.listed()[at])
    }
  }

  prove after.knows_its_runs(batches)
  prove is_intact_at(after.listed(), after.positions[last], batch, options, same)
  prove every i in 0..last {
    is_intact_at(after.listed(), after.positions[i], batches[i], options, same)
  }

  prove every i, seam in after.seams {
    run = after.run_at(batches, i)
    was = before.run_at(earlier, i)
    is_verdict_allowing_drift(
      seam,
      run,
      batches[after.lead_at(batches, i)],
      batches[i + 1],
      options,
      same,
    )
      and used_overlap(seam.overlaps(), run, batches[i + 1], options, same)
        == used_overlap(seam.overlaps(), was, batches[i + 1], options, same)
  } by {
    tail_is_ignored(
      seam,
      before.run_at(earlier, i),
      after.run_at(batches, i),
      batches[after.lead_at(batches, i)],
      batches[i + 1],
      options,
      same,
    )
  }

  // These are the rest of the guarantees, one by one.
  prove after.has_right_verdicts(batches, same)
  prove after.is_laid_out_by_verdicts(batches, same)
  prove after.keeps_first_copies(batches)
  prove after.keeps_unjoined_edges(batches)

  // Any item that is new came from the last batch.
  prove after.holds_only_captured_items(batches)
}

// A batch that has an overlap lies within its run, and one that's set aside fits there.
proof fn verdict_is_in_bounds<T: Exact>(
  seam: Seam,
  run: [T],
  lead: [T],
  batch: [T],
  options: Options,
  same: pure fn(T, T) -> Bool,
) {
  require is_verdict_allowing_drift(seam, run, lead, batch, options, same), lead.size <= run.size

  claim if seam is :empty { batch.is_empty() }
  claim if seam is not :possible_gap | :empty {
    seam.overlaps().first() is some(shortest)
      and options.ignored_head + shortest + options.ignored_tail <= run.size
      and options.ignored_head + options.ignored_tail < batch.size
      and if seam.sets_aside(batch.size, options) { fits_run(run, batch, shortest, options, same) }
  }
}

// A verdict stays right when a later batch replaces an ignored tail in the list.
proof fn tail_is_ignored<T: Exact>(
  seam: Seam,
  run: [T],
  replaced: [T],
  lead: [T],
  batch: [T],
  options: Options,
  same: pure fn(T, T) -> Bool,
) {
  require is_verdict_allowing_drift(seam, run, lead, batch, options, same)
  require run.size == replaced.size
  require every j in 0..run.size - options.ignored_tail { identical(run[j], replaced[j]) }

  claim is_verdict_allowing_drift(seam, replaced, lead, batch, options, same)
  claim used_overlap(seam.overlaps(), replaced, batch, options, same)
    == used_overlap(seam.overlaps(), run, batch, options, same)
}

// Two lists that are ready alike give the next batch the same answer, and stay alike.
internal proof fn adding_has_one_answer<T: Owned>(
  one_before: Stitched<T>,
  one: Stitched<T>,
  other_before: Stitched<T>,
  other: Stitched<T>,
  batch: [T],
  same: pure fn(T, T) -> Bool,
) {
  require one_before.is_ready_like(other_before), not one_before.positions.is_empty()
  require one.is_added_to(one_before, batch, same), other.is_added_to(other_before, batch, same)

  claim one.seams.last() == other.seams.last()
  claim one.positions.last() == other.positions.last()
  claim one.is_ready_like(other)

  only_one_verdict_is_right(
    one.seams[one.seams.size - 1],
    other.seams[other.seams.size - 1],
    one_before.newer.run_at_hand(),
    one_before.lead,
    batch,
    one.options,
    same,
  )
}

// A batch gets the same answer whether or not items were taken before it came.
internal proof fn taking_changes_no_answer<T: Owned>(
  rest_before: Stitched<T>,
  rest: Stitched<T>,
  whole_before: Stitched<T>,
  whole: Stitched<T>,
  batch: [T],
  same: pure fn(T, T) -> Bool,
) {
  require rest_before.is_rest_of(whole_before)
  require rest.is_added_to(rest_before, batch, same), whole.is_added_to(whole_before, batch, same)

  claim rest.is_rest_of(whole)

  if rest.seams.last() is some(seam) and whole.seams.last() is some(other) {
    run = whole_before.newer.run_at_hand()
    lead = whole_before.lead
    end_of_run_is_enough(
      seam,
      rest_before.newer.run_at_hand(),
      run,
      lead,
      batch,
      whole.options,
      same,
    )
    only_one_verdict_is_right(seam, other, run, lead, batch, whole.options, same)
  }
}

// A verdict that's right by the end of a run is right by all of it.
proof fn end_of_run_is_enough<T: Exact>(
  seam: Seam,
  end: [T],
  run: [T],
  lead: [T],
  batch: [T],
  options: Options,
  same: pure fn(T, T) -> Bool,
) {
  require is_verdict_allowing_drift(seam, end, lead, batch, options, same)
  require is_enough_of(end, run, options), lead.size <= end.size

  claim is_verdict_allowing_drift(seam, run, lead, batch, options, same)
  claim used_overlap(seam.overlaps(), run, batch, options, same)
    == used_overlap(seam.overlaps(), end, batch, options, same)
}

proof fn only_one_verdict_is_right<T: Exact>(
  one: Seam,
  other: Seam,
  run: [T],
  lead: [T],
  batch: [T],
  options: Options,
  same: pure fn(T, T) -> Bool,
) {
  require is_verdict_allowing_drift(one, run, lead, batch, options, same)
  require is_verdict_allowing_drift(other, run, lead, batch, options, same)

  claim one == other

  if one is not :possible_gap and other is not :possible_gap {
    ascending_lists_agree(one.overlaps(), other.overlaps())
  }
}

// Ascending lists that have the same members are equal.
proof fn ascending_lists_agree(one: [Size], other: [Size]) {
  require is_ascending(one), is_ascending(other)
  require every count in one { other.has(count) }
  require every count in other { one.has(count) }
  decreases one.size

  claim one == other

  if one.size > 0 { ascending_lists_agree(one[1..], other[1..]) }
}
