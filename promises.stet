// What the package promises its users, in the terms that the claims in stitch.stet and proved.stet
// use. None of this is compiled, and it shares no function with the code that it judges.
part of stitch

// Whether this is what stitching these batches gives, and is ready for the next one.
pub spec fn Stitched.is_stitching_of(
  self,
  batches: [List<T>],
  options: Options,
  same: pure fn(T, T) -> Bool,
) -> Bool {
  @options == options
    and @keeps_guarantees(batches, options, same)
    and if batches.size > 0 {
      identical(@lead, batches[@lead_at(batches, batches.size - 1)])
    }
}

// Whether the list, the positions and the verdicts are all that the package promises.
pub spec fn Stitched.keeps_guarantees(
  self,
  batches: [List<T>],
  options: Options,
  same: pure fn(T, T) -> Bool,
) -> Bool {
  opaque

  @options == options
    and @is_whole()
    and @positions.size == batches.size
    and (every i, batch in batches { is_intact_at(@listed(), @positions[i], batch, options, same) })
    and @knows_its_runs(batches)
    and @has_right_verdicts(batches, same)
    and @is_laid_out_by_verdicts(batches, same)
    and @keeps_first_copies(batches)
    and @keeps_unjoined_edges(batches)
    and @holds_only_captured_items(batches)
}

// The promises about the list and the positions.

// Whether the list has room for a batch at this position, and holds each of its reliable items
// there, or else an earlier item that's the same.
pub spec fn is_intact_at<T: Exact>(
  items: [T],
  position: Int,
  batch: [T],
  options: Options,
  same: pure fn(T, T) -> Bool,
) -> Bool {
  0 <= position <= items.size - batch.size
    and every j in options.ignored_head..batch.size - options.ignored_tail {
      identical(items[position + j], batch[j]) or same(items[position + j], batch[j])
    }
}

// Whether the first batch starts the list, and each other starts back from its lead's end by just
// the overlap that's used and the edges around it, or at that end if it's empty or follows a gap.
pub spec fn Stitched.is_laid_out_by_verdicts(
  self,
  batches: [List<T>],
  same: pure fn(T, T) -> Bool,
) -> Bool {
  @positions.size == batches.size
    and (batches.is_empty() or @positions[0] == 0)
    and every i, seam in @seams {
      back = @end_at(batches, i) - @positions[i + 1]
      if seam is :possible_gap | :empty {
        back == 0
      } else {
        used = used_overlap(seam.overlaps(), @run_at(batches, i), batches[i + 1], @options, same)
        back == @options.ignored_head + used + @options.ignored_tail
      }
    }
}

// Whether the list holds a batch's own copy of each reliable item that lies past the reliable items
// of its lead.
pub spec fn Stitched.keeps_first_copies(self, batches: [List<T>]) -> Bool {
  @positions.size == batches.size and every i, batch in batches {
    taken = if i == 0 { 0 } else { @end_at(batches, i - 1) - @options.ignored_tail }
    @positions[i] + batch.size <= @listed().size
      and every j in @options.ignored_head..batch.size - @options.ignored_tail {
        if @positions[i] + j >= taken { identical(@listed()[@positions[i] + j], batch[j]) }
      }
  }
}

// Whether the ignored edges are in the list beside each possible gap, and at the list's two ends.
pub spec fn Stitched.keeps_unjoined_edges(self, batches: [List<T>]) -> Bool {
  @positions.size == batches.size and every i in 0..batches.size {
    lead = @lead_at(batches, i)
    batch = batches[lead]
    is_first_of_run = i == 0 or @seams[i - 1] is :possible_gap
    is_last_of_run = i == batches.size - 1 or @seams[i] is :possible_gap
    @positions[lead] + batch.size <= @listed().size and every j in 0..batch.size {
      if (is_first_of_run and j < @options.ignored_head)
          or (is_last_of_run and j >= batch.size - @options.ignored_tail) {
        identical(@listed()[@positions[lead] + j], batch[j])
      }
    }
  }
}

// Whether each item of the list came from a batch that covers its place.
pub spec fn Stitched.holds_only_captured_items(self, batches: [List<T>]) -> Bool {
  @positions.size == batches.size and every at in 0..@listed().size {
    any i in 0..batches.size {
      0 <= at - @positions[i] < batches[i].size
        and identical(@listed()[at], batches[i][at - @positions[i]])
    }
  }
}

// The promises about the verdicts.

// Whether each seam's verdict is right for its batch and that one's lead.
pub spec fn Stitched.has_right_verdicts(
  self,
  batches: [List<T>],
  same: pure fn(T, T) -> Bool,
) -> Bool {
  @positions.size == batches.size and every i, seam in @seams {
    lead = batches[@lead_at(batches, i)]
    is_verdict_allowing_drift(seam, @run_at(batches, i), lead, batches[i + 1], @options, same)
  }
}

// Whether this is the seam's verdict if readings can't drift, as with a true equality. It reports
// just the possible overlaps, once each and from the shortest, and is of the kind they call for.
pub spec fn is_verdict_ignoring_drift<T: Exact>(
  seam: Seam,
  run: [T],
  lead: [T],
  batch: [T],
  options: Options,
  same: pure fn(T, T) -> Bool,
) -> Bool {
  overlaps = seam.overlaps()
  (seam is :ambiguous(_)) == (overlaps.size > 1)
    and (seam is :stale(_)) == (overlaps.size == 1 and seam.sets_aside(batch.size, options))
    and (seam is :empty) == (options.look_back > 0 and batch.is_empty())
    and is_ascending(overlaps)
    and every count: Size {
      overlaps.has(count) == is_possible_overlap(run, lead, batch, count, options, same)
    }
}

// Whether this is the seam's verdict under any test. It differs from the one above in one way: a
// lone overlap is a possible gap if its readings have drifted too far to fit the list's copies.
pub spec fn is_verdict_allowing_drift<T: Exact>(
  seam: Seam,
  run: [T],
  lead: [T],
  batch: [T],
  options: Options,
  same: pure fn(T, T) -> Bool,
) -> Bool {
  opaque

  if seam is :possible_gap {
    (options.look_back == 0 or not batch.is_empty()) and every count: Size {
      if is_possible_overlap(run, lead, batch, count, options, same) {
        not fits_run(run, batch, count, options, same) and every other: Size {
          if other != count {
            not is_possible_overlap(run, lead, batch, other, options, same)
          }
        }
      }
    }
  } else {
    is_verdict_ignoring_drift(seam, run, lead, batch, options, same)
      and if seam is :joined(only) { fits_run(run, batch, only, options, same) }
  }
}

// What counts as an overlap.

// Whether a batch has this trusted overlap with its lead, or a longer one within the look-back.
pub spec fn is_possible_overlap<T: Exact>(
  run: [T],
  lead: [T],
  batch: [T],
  count: Int,
  options: Options,
  same: pure fn(T, T) -> Bool,
) -> Bool {
  if options.ignored_head + count + options.ignored_tail <= min(lead.size, batch.size) {
    is_trusted_overlap(lead, batch, count, options, same)
  } else {
    count <= options.look_back and fits_run(run, batch, count, options, same)
  }
}

// Whether the last `count` reliable items of one batch match the first `count` of the next, and
// that's enough to trust.
pub spec fn is_trusted_overlap<T: Exact>(
  earlier: [T],
  later: [T],
  count: Int,
  options: Options,
  same: pure fn(T, T) -> Bool,
) -> Bool {
  head = options.ignored_head
  tail = options.ignored_tail
  count >= options.min_overlap
    and head + count + tail <= min(earlier.size, later.size)
    and every i in 0..count {
      same(earlier[earlier.size - tail - count + i], later[head + i])
    }
}

// Whether a batch whose first reliable item is put on the `count`-th from the end of a run matches
// the run wherever their reliable items meet, and that's in enough places to trust.
pub spec fn fits_run<T: Exact>(
  run: [T],
  batch: [T],
  count: Int,
  options: Options,
  same: pure fn(T, T) -> Bool,
) -> Bool {
  head = options.ignored_head
  tail = options.ignored_tail
  matched = min(count, batch.size - head - tail)
  matched >= options.min_overlap
    and head + count + tail <= run.size
    and every i in 0..matched { same(run[run.size - tail - count + i], batch[head + i]) }
}

// The overlap that places a batch, or 0 if none does.
pub spec fn used_overlap<T: Exact>(
  overlaps: [Size],
  run: [T],
  batch: [T],
  options: Options,
  same: pure fn(T, T) -> Bool,
) -> Int {
  shortest = overlaps.first() else return 0
  if fits_run(run, batch, shortest, options, same) { shortest } else { 0 }
}

pub spec fn is_ascending(overlaps: [Size]) -> Bool {
  every i in 0..overlaps.size {
    every j in 0..i { overlaps[j] < overlaps[i] }
  }
}

// How to read the verdicts and the positions.

// The overlaps that a verdict reports.
pub spec fn Seam.overlaps(self) -> [Size] {
  match self {
    :joined(only) | :stale(only) => [only]
    :ambiguous(several) => several
    :possible_gap | :empty => []
  }
}

// Whether a batch with this verdict is set aside.
pub spec fn Seam.sets_aside(self, batch_size: Int, options: Options) -> Bool {
  shortest = @overlaps().first() else return self is :empty
  options.ignored_head + shortest + options.ignored_tail > batch_size
}

// Whether batch i was set aside.
pub spec fn Stitched.is_set_aside(self, batches: [List<T>], i: Int) -> Bool {
  0 < i < batches.size and i <= @seams.size and @seams[i - 1].sets_aside(batches[i].size, @options)
}

// The lead at seam i, which is the latest batch up to i that wasn't set aside.
pub spec fn Stitched.lead_at(self, batches: [List<T>], i: Int) -> Int {
  claim if i >= 0 { 0 <= result <= i }
  claim not @is_set_aside(batches, result)

  if @is_set_aside(batches, i) { @lead_at(batches, i - 1) } else { i }
}

// Where the list ended at seam i, which is where the lead ends.
pub spec fn Stitched.end_at(self, batches: [List<T>], i: Int) -> Int {
  lead = @lead_at(batches, i)
  if 0 <= lead < min(@positions.size, batches.size) {
    @positions[lead] + batches[lead].size
  } else {
    0
  }
}

// Where the last possible gap before seam i is, or 0 if there's none.
pub spec fn Stitched.start_at(self, i: Int) -> Int {
  claim result >= 0

  if not 0 < i < min(@positions.size, @seams.size + 1) { return 0 }
  if @seams[i - 1] is :possible_gap { @positions[i] } else { @start_at(i - 1) }
}

// The stretch of the list that seam i can look back over, with its edges.
pub spec fn Stitched.run_at(self, batches: [List<T>], i: Int) -> [T] {
  start = @start_at(i)
  end = @end_at(batches, i)
  if start <= end <= @listed().size { @listed()[start..end] } else { [] }
}
