// Joins consecutive captures of one long list, by finding where each tail matches the next head.

pub module

must not panic

part proofs/stitch

import ./backlog { Backlog }
import ./items
import ./overlap { find_overlaps, matches_from_end, overlaps_by }

// An overlap of no items would fit anywhere, so it's never trusted.
pub type MinOverlap = Int where it >= 1

pub type LookBack = Int where it >= 0

pub type Count = Int where it >= 0

pub type Items<T: Owned> = items.Items<T>

// A position has to fit in a Size, even at the end of the longest list that there can be.
pub const max_taken = (1 << 56) - (1 << 48)

pub data Options {
  // The fewest items that have to match for an overlap to be trusted.
  min_overlap: MinOverlap,
  // How many items at the start and at the end of each batch are unreliable. They're never
  // compared, so they don't count toward an overlap.
  ignored_head: Size = 0,
  ignored_tail: Size = 0,
  // How far from the list's end, in reliable items, to search for a batch that starts before its
  // lead or ends before the list does. Above 0, an empty batch is set aside too.
  look_back: LookBack = 0,
}

// The verdict on how a batch continues its lead, which is the latest earlier batch that wasn't set
// aside. An overlap of k puts the batch's first reliable item on the k-th from the list's end.
pub type Seam =
  // There's one trusted overlap, and the batch reaches the list's end.
  | joined(Size)
  // There are several, listed from the shortest. That one was used, since a wrong guess then
  // repeats items, where a longer one would drop them. If it doesn't fit the older copies that the
  // list holds, none was used, and all of the batch's reliable items were added. If it's more than
  // the batch's count of reliable items, the batch was set aside.
  | ambiguous(List<Size>)
  // There's none, or just one that doesn't fit those copies, so items may be missing here. The
  // batch was put whole at the list's end.
  | possible_gap
  // There's one, but it's more than the batch's count of reliable items, so the batch has nothing
  // new, and was set aside.
  | stale(Size)
  // The batch has no items, and was set aside. That takes a look-back above 0.
  | empty

Seam is Shown {
  fn text(self) -> Text {
    match self {
      :joined(overlap) => "joined (overlap {overlap})"
      :ambiguous(overlaps) => "ambiguous (overlaps {overlaps})"
      :possible_gap => "possible gap"
      :stale(overlap) => "stale (overlap {overlap})"
      :empty => "empty"
    }
  }
}

// The batches so far, as one list. Item j of batch i is at place `positions[i] + j - taken` of
// `items()` until it's taken, and `seams[i]` lies between batch i + 1 and its lead.
pub type Stitched<T: Owned> {
  options: Options,
  // The next batch's lead, as it was given. It ends where the list does, which may have older
  // copies.
  lead: List<T>,
  // Where the latest run starts in `newer`, or 0 if it starts before that. A run is a stretch of
  // the list that has no possible gap in it.
  run_start: Size,
  // A copy of the latest run's end, while the next seam can reach further back than `newer`. Seams
  // are then judged by this. Otherwise it's empty.
  run_copy: List<T> = [],
  // Room to list a seam's overlaps in, so that only an ambiguous seam has to allocate any.
  overlaps: List<Size> = [],
  // The list is the backlog, which takes come from, and then the newer items, which batches are
  // added to. One Deque would serve for both, but it makes adding slower.
  backlog: Backlog<T>,
  newer: List<T>,
  // How many items have been taken off the front of the list in all.
  pub readonly taken: Size = 0,
  pub readonly positions: List<Size>,
  pub readonly seams: List<Seam>,
}
  where taken + backlog.size() <= max_taken
    and if run_copy.is_empty() {
      run_start + lead.size <= newer.size
    } else {
      // The copy holds the lead and fits in all that was listed, and a tail that can still be
      // replaced is among the newer items.
      run_start == 0
        and lead.size <= run_copy.size <= taken + backlog.size() + newer.size
        and (options.ignored_tail <= newer.size or not can_be_continued(run_copy.size, options))
    }
  claim @seams.size == max(@positions.size - 1, 0)
  claim if @positions.is_empty() { @listed().is_empty() }

// Stitches batches that are given in order. `same` says whether two items are the same entry, and
// is given the earlier one first.
pub fn join<T: Owned + Copy>(
  batches: [List<T>],
  options: Options,
  same: pure fn(T, T) -> Bool,
) -> Stitched<T> {
  claim terminates
  claim result.is_stitching_of(batches, options, same)

  // This lends the lead, where `add` would keep a copy of each.
  var stitched = Stitched<T>.new(options), lead: [T] = []
  for done, batch in batches {
    // The guarantees hold after every batch, and not just at the end.
    invariant stitched.keeps_guarantees(batches[..done], options, same)

    // The lead is the latest batch that wasn't set aside.
    invariant done == 0 or identical(lead, batches[stitched.lead_at(batches[..done], done - 1)])

    // It lies within the latest run, as `add_after` requires.
    invariant lead.size <= stitched.run_size()

    spec before = stitched
    is_new_lead = stitched.add_after(lead, batch, same)
    proof one_more_batch(before, stitched, batches[..done + 1], lead, options, same)
    if is_new_lead { lead = batch }
  }

  stitched.lead = lead
  stitched
}

// Starts with no batches, for a caller that adds each one as it arrives.
pub fn Stitched.new(options: Options) -> Stitched<T> {
  claim result.options == options and result.positions.is_empty()

  Stitched {
    options,
    lead: [],
    run_start: 0,
    backlog: Backlog.of([]),
    newer: [],
    positions: [],
    seams: [],
  }
}

// Adds the next batch, with its position and, unless it's the first, the verdict on its seam. If
// the batch continues its lead, its items replace the lead's ignored tail.
pub fn Stitched.add<T: Owned + Copy>(edit self, take batch: List<T>, same: pure fn(T, T) -> Bool) {
  claim terminates
  claim @is_added_to(old self, old batch, same)

  // Whatever batches came before, the guarantees of `join` now cover this one too.
  claim every earlier: List<List<T>> {
    if (old self).is_stitching_of(earlier, @options, same) {
      @is_stitching_of(earlier + [old batch], @options, same)
    }
  } by {
    one_more_batch(old self, self, earlier + [old batch], old @lead, @options, same)
  }

  copy_size = @run_copy.size
  lead = replace(edit @lead, [])
  if @add_after(lead, batch, same) { @lead = batch } else { @lead = lead }
  if not @run_copy.is_empty() { @trim_run_copy(copy_size) }
}

// Drops all of the run's copy that the next seam doesn't need. If the copy ends up smaller than it
// was before this batch, its spare room is freed too.
fn Stitched.trim_run_copy(edit self, size_before: Size) {
  require not @run_copy.is_empty()

  reach = @reach()
  if reach <= @newer.size {
    @run_copy = []
  } else {
    @run_copy.remove_range(0, @run_copy.size - reach)
    if reach < size_before { @run_copy.shrink_to_fit() }
  }
}

// Returns the items that haven't been taken, without copying them.
pub fn Stitched.items(self) -> Items<T> {
  claim never allocates
  claim identical(result.in_order(), @listed())

  Items.of(@backlog, @newer)
}

// Takes up to `count` of the oldest items out of the list, and returns them in order. It only stops
// short of the list's end at an ignored tail that a later batch could replace. No later position or
// verdict depends on what was taken.
pub fn Stitched.take_oldest<T: Owned + Copy>(edit self, count: Count) -> List<T> {
  claim terminates
  claim identical(result + @listed(), (old self).listed()) and @taken == old @taken + result.size
  claim @positions == old @positions and @seams == old @seams and @options == old @options

  // It takes all that it was asked for, unless no more than an ignored tail is left.
  claim result.size <= count
  claim result.size == count or @listed().size <= @options.ignored_tail or @taken == max_taken

  // It keeps all that later batches are judged by.
  claim every whole: Stitched<T> {
    if (old self).is_rest_of(whole) { @is_rest_of(whole) }
  }

  var oldest = @take_from_backlog(count)
  if oldest.size < count {
    @refill_backlog()
    oldest.append(@take_from_backlog(count - oldest.size))
  }

  oldest
}

// Takes up to `count` items, and stops short at the backlog's end.
fn Stitched.take_from_backlog(edit self, count: Count) -> List<T> {
  // The guards need this in short.
  claim result.size == count or @backlog.size() == 0

  oldest = @backlog.take_oldest(min(count, @backlog.size()))
  @taken += oldest.size
  oldest
}

// Makes a new backlog of all the newer items that no batch can replace.
fn Stitched.refill_backlog<T: Owned + Copy>(edit self) {
  require @backlog.size() == 0

  unsettled = if can_be_continued(@run_size(), @options) { @options.ignored_tail } else { 0 }
  size = min(@newer.size - unsettled, max_taken - @taken)
  if size == 0 { return }

  reach = @reach()
  if @run_copy.is_empty() and reach > @newer.size - size {
    @run_copy.extend(@newer.last_items(reach))
  }

  @run_start = max(@run_start - size, 0)
  rest = @newer.split_off(size)
  @backlog = Backlog.of(replace(edit @newer, rest))
}

// Returns how much of the latest run is at hand, in `newer` or in its copy.
fn Stitched.run_size(self) -> Size {
  // The guards need this in short.
  claim result == if @run_copy.is_empty() { @newer.size - @run_start } else { @run_copy.size }

  if @run_copy.is_empty() { @newer.size - @run_start } else { @run_copy.size }
}

// Returns how many items at the end of the latest run the next seam can depend on, with the edges.
fn Stitched.reach(self) -> Size {
  edges = @options.ignored_head + @options.ignored_tail
  max(@lead.size, min(min(@options.look_back, @run_size()) + edges, @run_size()))
}

// Does the work of `add`, given the lead as the caller gave it. Returns whether the batch is the
// new lead, which it is unless it's set aside. It's inlined because the call slows down small
// batches.
inline fn Stitched.add_after<T: Owned + Copy>(
  edit self,
  lead: [T],
  batch: [T],
  same: pure fn(T, T) -> Bool,
) -> Bool {
  require @lead.is_empty()
  require lead.size <= @run_size()

  claim @is_one_batch_after(old self, lead, batch, same)
  claim result == not @has_set_aside(batch)

  // The claims above say this too, but `stet add` needs it in short, to prove the callers' guards.
  claim (if result { batch.size } else { lead.size }) <= @run_size()

  end = @taken + @backlog.size() + @newer.size
  if not @positions.is_empty() {
    list_overlaps(edit @overlaps, lead, batch, @options, same)
    run = if @run_copy.is_empty() { @newer[@run_start..] } else { @run_copy[..] }
    if @options.look_back > 0 {
      if batch.is_empty() {
        @seams.push(:empty)
        @positions.push(end)
        return false
      }

      add_longer_overlaps(edit @overlaps, run, lead, batch, @options, same)
      if @overlaps.first() is some(shortest) and shortest > without_edges(batch, @options).size {
        @seams.push(if @overlaps.size > 1 { :ambiguous(@overlaps) } else { :stale(shortest) })
        @positions.push(end - @options.ignored_tail - shortest - @options.ignored_head)
        return false
      }
    }

    used = overlap_to_use(@overlaps, run, batch, @options, same)
    if used > 0 or @overlaps.size > 1 {
      covered = @options.ignored_head + used  // The list already has a place for this many.
      @seams.push(if @overlaps.size > 1 { :ambiguous(@overlaps) } else { :joined(used) })
      @positions.push(end - @options.ignored_tail - covered)
      @newer.truncate(@newer.size - @options.ignored_tail)
      @newer.extend(batch[covered..])
      if not @run_copy.is_empty() {
        @run_copy.truncate(@run_copy.size - @options.ignored_tail)
        @run_copy.extend(batch[covered..])
      }

      return true
    }

    @seams.push(:possible_gap)
  }

  @positions.push(end)
  @run_start = @newer.size
  @run_copy = []
  @newer.extend(batch)
  true
}

// Lists the ways in which a batch can continue its lead, from the shortest.
fn list_overlaps<T>(
  edit overlaps: List<Size>,
  lead: [T],
  batch: [T],
  options: Options,
  same: pure fn(T, T) -> Bool,
) {
  claim every count: Size {
    overlaps.has(count) == is_trusted_overlap(lead, batch, count, options, same)
  }

  claim every count in overlaps {
    count >= options.min_overlap
      and options.ignored_head + count + options.ignored_tail <= min(lead.size, batch.size)
  }

  claim is_ascending(overlaps)

  later = without_edges(batch, options)
  if later.size < options.min_overlap {
    overlaps.clear()
    return
  }

  earlier = without_edges(lead, options)
  find_overlaps(edit overlaps, earlier, later, options.min_overlap, same)
}

// Adds the trusted overlaps that reach past the lead or the batch, from the shortest. They're
// judged by the copies in `run`, which is the list since its last possible gap.
fn add_longer_overlaps<T>(
  edit overlaps: List<Size>,
  run: [T],
  lead: [T],
  batch: [T],
  options: Options,
  same: pure fn(T, T) -> Bool,
) {
  proved require is_ascending(overlaps)
  proved require every count: Size {
    overlaps.has(count) == is_trusted_overlap(lead, batch, count, options, same)
  }

  claim is_ascending(overlaps)
  claim every count: Size {
    overlaps.has(count) == is_possible_overlap(run, lead, batch, count, options, same)
  }

  // The guards need this in short.
  claim if overlaps.first() is some(first) {
    (old overlaps).first() == first
      or first >= options.min_overlap
        and options.ignored_head + first + options.ignored_tail <= run.size
        and options.ignored_head + options.ignored_tail < batch.size
  }

  listed = without_edges(run, options)
  later = without_edges(batch, options)
  if later.size < options.min_overlap { return }

  shortest = max(min(without_edges(lead, options).size, later.size) + 1, options.min_overlap)
  for count in shortest..min(listed.size, options.look_back) + 1 {
    if matches_from_end(listed, later, count, same) { overlaps.push(count) }
  }
}

// Returns the shortest overlap, or 0 if there's none or it doesn't fit the list's latest run. With
// a tolerance, readings can drift away from the older copies there. The batch then wouldn't be
// intact on top of them, and a longer overlap could drop entries.
fn overlap_to_use<T>(
  overlaps: [Size],
  run: [T],
  batch: [T],
  options: Options,
  same: pure fn(T, T) -> Bool,
) -> Size {
  require if overlaps.first() is some(shortest) {
    shortest >= options.min_overlap
      and options.ignored_head + shortest + options.ignored_tail <= min(run.size, batch.size)
  }

  claim result == 0 or overlaps.first() == result
  claim result == used_overlap(overlaps, run, batch, options, same)

  shortest = overlaps.first() else return 0

  // The overlap lies between the edges, so only those that face each other have to be cut off.
  earlier = run[..run.size - options.ignored_tail]
  later = batch[options.ignored_head..]
  if overlaps_by(earlier, later, shortest, same) { shortest } else { 0 }
}

// Whether a run of this size has enough reliable items for a batch to overlap it.
fn can_be_continued(run_size: Size, options: Options) -> Bool {
  run_size - options.ignored_head - options.ignored_tail >= options.min_overlap
}

// Returns the reliable items of a batch or a run. One that's too short for both of its edges has
// none.
fn without_edges<T>(batch: [T], options: Options) -> [T] {
  end = batch.size - options.ignored_tail
  if options.ignored_head <= end { batch[options.ignored_head..end] } else { batch[..0] }
}

// The claims above are written in these terms, which are never compiled.

// Whether this is what stitching these batches gives, and is ready for the next one.
pub spec fn Stitched.is_stitching_of(
  self,
  batches: [List<T>],
  options: Options,
  same: pure fn(T, T) -> Bool,
) -> Bool {
  @options == options
    and @keeps_guarantees(batches, options, same)
    and if batches.size > 0 {
      identical(@lead, batches[@lead_at(batches, batches.size - 1)])
    }
}

// Whether the list, the positions and the verdicts are all that the package promises.
pub spec fn Stitched.keeps_guarantees(
  self,
  batches: [List<T>],
  options: Options,
  same: pure fn(T, T) -> Bool,
) -> Bool {
  opaque

  @options == options
    and @is_whole()
    and @positions.size == batches.size
    and (every i, batch in batches { is_intact_at(@listed(), @positions[i], batch, options, same) })
    and @knows_its_runs(batches)
    and @has_right_verdicts(batches, same)
    and @is_laid_out_by_verdicts(batches, same)
    and @keeps_first_copies(batches)
    and @keeps_unjoined_edges(batches)
    and @holds_only_captured_items(batches)
}

// The items that haven't been taken, in order.
pub spec fn Stitched.listed(self) -> [T] { @backlog.in_order() + @newer }

// Whether nothing has been taken.
pub spec fn Stitched.is_whole(self) -> Bool {
  @taken == 0 and @backlog.size() == 0 and @run_copy.is_empty()
}

// As much of the latest run as is at hand, with its edges.
pub spec fn Stitched.run(self) -> [T] {
  if @run_copy.is_empty() { @newer[@run_start..] } else { @run_copy[..] }
}

// The overlaps that a verdict reports.
pub spec fn Seam.overlaps(self) -> [Size] {
  match self {
    :joined(only) | :stale(only) => [only]
    :ambiguous(several) => several
    :possible_gap | :empty => []
  }
}

// Whether a batch with this verdict is set aside.
pub spec fn Seam.sets_aside(self, batch_size: Int, options: Options) -> Bool {
  shortest = @overlaps().first() else return self is :empty
  options.ignored_head + shortest + options.ignored_tail > batch_size
}

// Whether the latest batch, which is this one, was set aside.
pub spec fn Stitched.has_set_aside(self, batch: [T]) -> Bool {
  @seams.last() is some(seam) and seam.sets_aside(batch.size, @options)
}

// Whether batch i was set aside.
pub spec fn Stitched.is_set_aside(self, batches: [List<T>], i: Int) -> Bool {
  0 < i < batches.size and i <= @seams.size and @seams[i - 1].sets_aside(batches[i].size, @options)
}

// The lead at seam i, which is the latest batch up to i that wasn't set aside.
pub spec fn Stitched.lead_at(self, batches: [List<T>], i: Int) -> Int {
  claim if i >= 0 { 0 <= result <= i }
  claim not @is_set_aside(batches, result)

  if @is_set_aside(batches, i) { @lead_at(batches, i - 1) } else { i }
}

// Where the list ended at seam i, which is where the lead ends.
pub spec fn Stitched.end_at(self, batches: [List<T>], i: Int) -> Int {
  lead = @lead_at(batches, i)
  if 0 <= lead < min(@positions.size, batches.size) {
    @positions[lead] + batches[lead].size
  } else {
    0
  }
}

// Where the last possible gap before seam i is, or 0 if there's none.
pub spec fn Stitched.start_at(self, i: Int) -> Int {
  claim result >= 0

  if not 0 < i < min(@positions.size, @seams.size + 1) { return 0 }
  if @seams[i - 1] is :possible_gap { @positions[i] } else { @start_at(i - 1) }
}

// The stretch of the list that seam i can look back over, with its edges.
pub spec fn Stitched.run_at(self, batches: [List<T>], i: Int) -> [T] {
  start = @start_at(i)
  end = @end_at(batches, i)
  if start <= end <= @listed().size { @listed()[start..end] } else { [] }
}

pub spec fn is_ascending(overlaps: [Size]) -> Bool {
  every i in 0..overlaps.size {
    every j in 0..i { overlaps[j] < overlaps[i] }
  }
}

// Whether the last `count` reliable items of one batch match the first `count` of the next, and
// that's enough to trust.
pub spec fn is_trusted_overlap<T: Exact>(
  earlier: [T],
  later: [T],
  count: Int,
  options: Options,
  same: pure fn(T, T) -> Bool,
) -> Bool {
  head = options.ignored_head
  tail = options.ignored_tail
  count >= options.min_overlap
    and head + count + tail <= min(earlier.size, later.size)
    and every i in 0..count {
      same(earlier[earlier.size - tail - count + i], later[head + i])
    }
}

// Whether a batch whose first reliable item is put on the `count`-th from the end of a run matches
// the run wherever their reliable items meet, and that's in enough places to trust.
pub spec fn fits_run<T: Exact>(
  run: [T],
  batch: [T],
  count: Int,
  options: Options,
  same: pure fn(T, T) -> Bool,
) -> Bool {
  head = options.ignored_head
  tail = options.ignored_tail
  matched = min(count, batch.size - head - tail)
  matched >= options.min_overlap
    and head + count + tail <= run.size
    and every i in 0..matched { same(run[run.size - tail - count + i], batch[head + i]) }
}

// Whether a batch has this trusted overlap with its lead, or a longer one within the look-back.
pub spec fn is_possible_overlap<T: Exact>(
  run: [T],
  lead: [T],
  batch: [T],
  count: Int,
  options: Options,
  same: pure fn(T, T) -> Bool,
) -> Bool {
  if options.ignored_head + count + options.ignored_tail <= min(lead.size, batch.size) {
    is_trusted_overlap(lead, batch, count, options, same)
  } else {
    count <= options.look_back and fits_run(run, batch, count, options, same)
  }
}

// Whether a verdict reports just the possible overlaps, once each and from the shortest, and is of
// the kind that they call for.
pub spec fn is_right_verdict<T: Exact>(
  seam: Seam,
  run: [T],
  lead: [T],
  batch: [T],
  options: Options,
  same: pure fn(T, T) -> Bool,
) -> Bool {
  overlaps = seam.overlaps()
  (seam is :ambiguous(_)) == (overlaps.size > 1)
    and (seam is :stale(_)) == (overlaps.size == 1 and seam.sets_aside(batch.size, options))
    and (seam is :empty) == (options.look_back > 0 and batch.is_empty())
    and is_ascending(overlaps)
    and every count: Size {
      overlaps.has(count) == is_possible_overlap(run, lead, batch, count, options, same)
    }
}

// The overlap that places a batch, or 0 if none does.
pub spec fn used_overlap<T: Exact>(
  overlaps: [Size],
  run: [T],
  batch: [T],
  options: Options,
  same: pure fn(T, T) -> Bool,
) -> Int {
  shortest = overlaps.first() else return 0
  if fits_run(run, batch, shortest, options, same) { shortest } else { 0 }
}

// Whether a verdict is right for the batch and its lead as they were given, except that a lone
// overlap is a possible gap if it doesn't fit the list's copies. That takes a test whose matches
// don't chain.
pub spec fn is_safe_verdict<T: Exact>(
  seam: Seam,
  run: [T],
  lead: [T],
  batch: [T],
  options: Options,
  same: pure fn(T, T) -> Bool,
) -> Bool {
  opaque

  if seam is :possible_gap {
    (options.look_back == 0 or not batch.is_empty()) and every count: Size {
      if is_possible_overlap(run, lead, batch, count, options, same) {
        not fits_run(run, batch, count, options, same) and every other: Size {
          if other != count {
            not is_possible_overlap(run, lead, batch, other, options, same)
          }
        }
      }
    }
  } else {
    is_right_verdict(seam, run, lead, batch, options, same)
      and if seam is :joined(only) { fits_run(run, batch, only, options, same) }
  }
}

// Whether this is `before` with one more batch, which is judged against `lead`.
pub spec fn Stitched.is_one_batch_after(
  self,
  before: Stitched<T>,
  lead: [T],
  batch: [T],
  same: pure fn(T, T) -> Bool,
) -> Bool {
  @options == before.options
    and @taken == before.taken
    and identical(@backlog, before.backlog)
    and @positions.size == before.positions.size + 1
    and before.positions.is_prefix_of(@positions)
    and before.seams.is_prefix_of(@seams)
    and (if @seams.last() is some(seam) {
      is_safe_verdict(seam, before.run(), lead, batch, @options, same)
    })
    and @follows_its_verdict(before, batch, same)
}

// Whether this is what `add` makes of `before`.
pub spec fn Stitched.is_added_to(
  self,
  before: Stitched<T>,
  batch: [T],
  same: pure fn(T, T) -> Bool,
) -> Bool {
  @is_one_batch_after(before, before.lead, batch, same)
    and identical(@lead[..], if @has_set_aside(batch) { before.lead[..] } else { batch })
}

// Whether nothing was taken from either, and they agree in all that the next batch is judged by.
pub spec fn Stitched.is_ready_like(self, other: Stitched<T>) -> Bool {
  @options == other.options
    and @is_whole()
    and other.is_whole()
    and @positions.is_empty() == other.positions.is_empty()
    and identical(@listed(), other.listed())
    and identical(@lead, other.lead)
    and @run_start == other.run_start
}

// Whether the latest batch's position, and what it did to the list, are as its verdict says.
pub spec fn Stitched.follows_its_verdict(
  self,
  before: Stitched<T>,
  batch: [T],
  same: pure fn(T, T) -> Bool,
) -> Bool {
  position = @positions.last() else return false
  place = position - @taken - @backlog.size()
  if @seams.last() is some(seam) and seam is not :possible_gap {
    used = used_overlap(seam.overlaps(), before.run(), batch, @options, same)
    kept = before.newer.size - @options.ignored_tail
    covered = @options.ignored_head + used
    @run_start == before.run_start
      and place == (if seam is :empty { before.newer.size } else { kept - covered })
      and if @has_set_aside(batch) {
        identical(@newer, before.newer) and @has_run(before.run(), before)
      } else {
        kept >= 0
          and covered <= batch.size
          and identical(@newer, before.newer[..kept] + batch[covered..])
          and before.run().size >= @options.ignored_tail
          and @has_run(
            before.run()[..before.run().size - @options.ignored_tail] + batch[covered..],
            before,
          )
      }
  } else {
    @run_start == before.newer.size
      and @run_copy.is_empty()
      and place == before.newer.size
      and identical(@newer, before.newer + batch)
  }
}

// Whether any copy that `before` had now has enough of this run, or was dropped as `newer` has.
pub spec fn Stitched.has_run(self, run: [T], before: Stitched<T>) -> Bool {
  if before.run_copy.is_empty() {
    @run_copy.is_empty()
  } else {
    is_enough_of(@run_copy, run, @options)
      or (@run_copy.is_empty() and @newer.size >= min(run.size, furthest_back(@options)))
  }
}

// The most items at a run's end that a longer overlap can involve, counting the edges.
pub spec fn furthest_back(options: Options) -> Int {
  options.ignored_head + options.look_back + options.ignored_tail
}

// Whether `end` is the end of a run, and has all of it that the look-back reaches.
pub spec fn is_enough_of<T: Exact>(end: [T], run: [T], options: Options) -> Bool {
  min(run.size, furthest_back(options)) <= end.size <= run.size
    and identical(end, run[run.size - end.size..])
}

// Whether this is `whole` less its oldest items, with all that's needed to give the same answers.
pub spec fn Stitched.is_rest_of(self, whole: Stitched<T>) -> Bool {
  whole.is_whole()
    and @options == whole.options
    and @positions == whole.positions
    and @seams == whole.seams
    and @taken + @listed().size == whole.listed().size
    and identical(@listed(), whole.listed()[@taken..])
    and identical(@lead, whole.lead)
    and is_enough_of(@run(), whole.run(), @options)
    and @newer.size - @run_start <= whole.run().size
}

// Whether the list has room for a batch at this position, and holds each of its reliable items
// there, or else an earlier item that's the same.
pub spec fn is_intact_at<T: Exact>(
  items: [T],
  position: Int,
  batch: [T],
  options: Options,
  same: pure fn(T, T) -> Bool,
) -> Bool {
  0 <= position <= items.size - batch.size
    and every j in options.ignored_head..batch.size - options.ignored_tail {
      identical(items[position + j], batch[j]) or same(items[position + j], batch[j])
    }
}

// Whether each lead lies within its run, the runs are in order, and the latest ends the list.
pub spec fn Stitched.knows_its_runs(self, batches: [List<T>]) -> Bool {
  last = batches.size - 1
  @positions.size == batches.size
    and @run_start == @start_at(last)
    and @listed().size == @end_at(batches, last)
    and every i in 0..batches.size {
      @start_at(i) <= min(@run_start, @positions[@lead_at(batches, i)])
        and @end_at(batches, i) <= @listed().size
    }
}

// Whether each seam's verdict is right for its batch and that one's lead.
pub spec fn Stitched.has_right_verdicts(
  self,
  batches: [List<T>],
  same: pure fn(T, T) -> Bool,
) -> Bool {
  @positions.size == batches.size and every i, seam in @seams {
    lead = batches[@lead_at(batches, i)]
    is_safe_verdict(seam, @run_at(batches, i), lead, batches[i + 1], @options, same)
  }
}

// Whether the first batch starts the list, and each other starts back from its lead's end by just
// the overlap that's used and the edges around it, or at that end if it's empty or follows a gap.
pub spec fn Stitched.is_laid_out_by_verdicts(
  self,
  batches: [List<T>],
  same: pure fn(T, T) -> Bool,
) -> Bool {
  @positions.size == batches.size
    and (batches.is_empty() or @positions[0] == 0)
    and every i, seam in @seams {
      back = @end_at(batches, i) - @positions[i + 1]
      if seam is :possible_gap | :empty {
        back == 0
      } else {
        used = used_overlap(seam.overlaps(), @run_at(batches, i), batches[i + 1], @options, same)
        back == @options.ignored_head + used + @options.ignored_tail
      }
    }
}

// Whether the list holds a batch's own copy of each reliable item that lies past the reliable items
// of its lead.
pub spec fn Stitched.keeps_first_copies(self, batches: [List<T>]) -> Bool {
  @positions.size == batches.size and every i, batch in batches {
    taken = if i == 0 { 0 } else { @end_at(batches, i - 1) - @options.ignored_tail }
    @positions[i] + batch.size <= @listed().size
      and every j in @options.ignored_head..batch.size - @options.ignored_tail {
        if @positions[i] + j >= taken { identical(@listed()[@positions[i] + j], batch[j]) }
      }
  }
}

// Whether the ignored edges are in the list beside each possible gap, and at the list's two ends.
pub spec fn Stitched.keeps_unjoined_edges(self, batches: [List<T>]) -> Bool {
  @positions.size == batches.size and every i in 0..batches.size {
    lead = @lead_at(batches, i)
    batch = batches[lead]
    is_first_of_run = i == 0 or @seams[i - 1] is :possible_gap
    is_last_of_run = i == batches.size - 1 or @seams[i] is :possible_gap
    @positions[lead] + batch.size <= @listed().size and every j in 0..batch.size {
      if (is_first_of_run and j < @options.ignored_head)
          or (is_last_of_run and j >= batch.size - @options.ignored_tail) {
        identical(@listed()[@positions[lead] + j], batch[j])
      }
    }
  }
}

// Whether each item of the list came from a batch that covers its place.
pub spec fn Stitched.holds_only_captured_items(self, batches: [List<T>]) -> Bool {
  @positions.size == batches.size and every at in 0..@listed().size {
    any i in 0..batches.size {
      0 <= at - @positions[i] < batches[i].size
        and identical(@listed()[at], batches[i][at - @positions[i]])
    }
  }
}
