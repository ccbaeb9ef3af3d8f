// Joins consecutive captures of one long list, by finding where each tail matches the next head.
// This file has the types and the calls, and promises.stet has what their claims promise.

pub module

must not panic

part judging, promises, storage_terms, proofs/stitch

import ./backlog { Backlog }
import ./items
import ./newer { Newer }
import ./overlap { find_overlaps, matches_from_end, overlaps_by }

// An overlap of no items would fit anywhere, so it's never trusted.
pub type MinOverlap = Int where it >= 1

pub type LookBack = Int where it >= 0

pub type Count = Int where it >= 0

pub type Items<T: Owned> = items.Items<T>

// A position has to fit in a Size, even at the end of the longest list that there can be.
pub const max_taken = (1 << 56) - (1 << 48)

pub data Options {
  // The fewest items that have to match for an overlap to be trusted.
  min_overlap: MinOverlap,
  // How many items at the start and at the end of each batch are unreliable. They're never
  // compared, so they don't count toward an overlap.
  ignored_head: Size = 0,
  ignored_tail: Size = 0,
  // How far from the list's end, in reliable items, to search for a batch that starts before its
  // lead or ends before the list does. Above 0, an empty batch is set aside too.
  look_back: LookBack = 0,
}

// The verdict on how a batch continues its lead, which is the latest earlier batch that wasn't set
// aside. An overlap of k puts the batch's first reliable item on the k-th from the list's end.
pub type Seam =
  // There's one trusted overlap, and the batch reaches the list's end.
  | joined(Size)
  // There are several, listed from the shortest. That one was used, since a wrong guess then
  // repeats items, where a longer one would drop them. If it doesn't fit the older copies that the
  // list holds, none was used, and all of the batch's reliable items were added. If it's more than
  // the batch's count of reliable items, the batch was set aside.
  | ambiguous(List<Size>)
  // There's none, or just one that doesn't fit those copies, so items may be missing here. The
  // batch was put whole at the list's end.
  | possible_gap
  // There's one, but it's more than the batch's count of reliable items, so the batch has nothing
  // new, and was set aside.
  | stale(Size)
  // The batch has no items, and was set aside. That takes a look-back above 0.
  | empty

Seam is Shown {
  fn text(self) -> Text {
    match self {
      :joined(overlap) => "joined (overlap {overlap})"
      :ambiguous(overlaps) => "ambiguous (overlaps {overlaps})"
      :possible_gap => "possible gap"
      :stale(overlap) => "stale (overlap {overlap})"
      :empty => "empty"
    }
  }
}

// The batches so far, as one list. Item j of batch i is at place `positions[i] + j - taken` of
// `items()` until it's taken, and `seams[i]` lies between batch i + 1 and its lead.
pub type Stitched<T: Owned> {
  options: Options,
  // The next batch's lead, as it was given. It ends where the list does, which may have older
  // copies.
  lead: List<T>,
  // Room to list a seam's overlaps in, so that only an ambiguous seam has to allocate any.
  overlaps: List<Size> = [],
  // The list is the backlog, which takes come from, and then the newer items, which batches are
  // added to. One Deque would serve for both, but it makes adding slower.
  backlog: Backlog<T>,
  newer: Newer<T>,
  // How many items have been taken off the front of the list in all.
  pub readonly taken: Size = 0,
  pub readonly positions: List<Size>,
  pub readonly seams: List<Seam>,
}
  where taken + backlog.size() <= max_taken
    // The latest run holds the lead, and fits in all that was listed.
    and lead.size <= newer.run_size() <= taken + backlog.size() + newer.items.size
    // A tail that can still be replaced is among the newer items.
    and (options.ignored_tail <= newer.items.size
      or not can_be_continued(newer.run_size(), options))
  claim @seams.size == max(@positions.size - 1, 0)
  claim if @positions.is_empty() { @listed().is_empty() }

// Stitches batches that are given in order. `same` says whether two items are the same entry, and
// is given the earlier one first.
pub fn join<T: Owned + Copy>(
  batches: [List<T>],
  options: Options,
  same: pure fn(T, T) -> Bool,
) -> Stitched<T> {
  claim terminates
  claim result.is_stitching_of(batches, options, same)

  var stitched = Stitched<T>.new(options)
  stitched.positions.reserve(batches.size)
  stitched.seams.reserve(batches.size)

  // This lends the lead, where `add` would keep a copy of each.
  var lead: [T] = []
  for done, batch in batches {
    // The guarantees hold after every batch, and not just at the end.
    invariant stitched.keeps_guarantees(batches[..done], options, same)

    // The lead is the latest batch that wasn't set aside.
    invariant done == 0 or identical(lead, batches[stitched.lead_at(batches[..done], done - 1)])

    // It lies within the latest run, as `add_after` requires.
    invariant lead.size <= stitched.newer.run_size()

    spec before = stitched
    is_new_lead = stitched.add_after(lead, batch, same)
    proof one_more_batch(before, stitched, batches[..done + 1], lead, options, same)
    if is_new_lead { lead = batch }
  }

  stitched.lead = lead
  stitched
}

// Starts with no batches, for a caller that adds each one as it arrives.
pub fn Stitched.new(options: Options) -> Stitched<T> {
  claim result.options == options and result.positions.is_empty()

  Stitched {
    options,
    lead: [],
    backlog: Backlog.of([]),
    newer: Newer<T>.new(),
    positions: [],
    seams: [],
  }
}

// Adds the next batch, with its position and, unless it's the first, the verdict on its seam. If
// the batch continues its lead, its items replace the lead's ignored tail.
pub fn Stitched.add<T: Owned + Copy>(edit self, take batch: List<T>, same: pure fn(T, T) -> Bool) {
  claim terminates
  claim @is_added_to(old self, old batch, same)

  // Whatever batches came before, the guarantees of `join` now cover this one too.
  claim every earlier: List<List<T>> {
    if (old self).is_stitching_of(earlier, @options, same) {
      @is_stitching_of(earlier + [old batch], @options, same)
    }
  } by {
    one_more_batch(old self, self, earlier + [old batch], old @lead, @options, same)
  }

  // The lead is moved out, since passing a field to a method that edits `self` would copy it. It
  // goes back if the batch is set aside.
  lead = replace(edit @lead, [])
  if @add_after(lead, batch, same) { @lead = batch } else { @lead = lead }
}

// Returns the items that haven't been taken, without copying them.
pub fn Stitched.items(self) -> Items<T> {
  claim never allocates
  claim identical(result.in_order(), @listed())

  Items.of(@backlog, @newer.items)
}

// Takes up to `count` of the oldest items out of the list, and returns them in order. It only stops
// short of the list's end at an ignored tail that a later batch could replace. No later position or
// verdict depends on what was taken.
pub fn Stitched.take_oldest<T: Owned + Copy>(edit self, count: Count) -> List<T> {
  claim terminates
  claim identical(result + @listed(), (old self).listed()) and @taken == old @taken + result.size
  claim @positions == old @positions and @seams == old @seams and @options == old @options

  // It takes all that it was asked for, unless no more than an ignored tail is left.
  claim result.size <= count
  claim result.size == count or @listed().size <= @options.ignored_tail or @taken == max_taken

  // It keeps all that later batches are judged by.
  claim every whole: Stitched<T> {
    if (old self).is_rest_of(whole) { @is_rest_of(whole) }
  }

  var oldest = @take_from_backlog(count)
  if oldest.size < count {
    @refill_backlog()
    oldest.append(@take_from_backlog(count - oldest.size))
  }

  oldest
}

// Takes up to `count` items, and stops short at the backlog's end.
fn Stitched.take_from_backlog(edit self, count: Count) -> List<T> {
  // The guards need this in short.
  claim result.size == count or @backlog.size() == 0

  oldest = @backlog.take_oldest(min(count, @backlog.size()))
  @taken += oldest.size
  oldest
}

// Makes a new backlog of all the newer items that no batch can replace.
fn Stitched.refill_backlog<T: Owned + Copy>(edit self) {
  require @backlog.size() == 0

  unsettled = if can_be_continued(@newer.run_size(), @options) { @options.ignored_tail } else { 0 }
  size = min(@newer.items.size - unsettled, max_taken - @taken)
  if size == 0 { return }

  @backlog = Backlog.of(@newer.hand_over(size, reach(@lead.size, @options)))
}

// Does the work of `add`, given the lead as the caller gave it. Returns whether the batch is the
// new lead, which it is unless it's set aside. It's inlined because the call slows down small
// batches.
inline fn Stitched.add_after<T: Owned + Copy>(
  edit self,
  lead: [T],
  batch: [T],
  same: pure fn(T, T) -> Bool,
) -> Bool {
  require @lead.is_empty()
  require lead.size <= @newer.run_size()

  claim @is_one_batch_after(old self, lead, batch, same)
  claim result == not @has_set_aside(batch)

  // The claims above say this too, but `stet add` needs it in short, to prove the callers' guards.
  claim (if result { batch.size } else { lead.size }) <= @newer.run_size()

  // Judge the seam. The first batch has none, and starts the first run.
  var placement: Placement = :new_run
  if not @positions.is_empty() {
    placement = judge_seam(edit @overlaps, @newer.run(), lead, batch, @options, same)
    @seams.push(verdict_for(placement, @overlaps))
  }

  // Place the batch.
  end = @taken + @backlog.size() + @newer.items.size
  @positions.push(end - placement.distance_from_end(@options))
  match placement {
    :new_run => @newer.start_run(batch)
    :overlapping(overlap) => {
      more = batch[@options.ignored_head + overlap..]
      @newer.continue_run(@options.ignored_tail, more, reach(batch.size, @options))
    }
    :aside(_) | :aside_at_end => return false
  }

  true
}

// Returns how many items at a run's end the next seam can depend on: the lead, or the look-back
// with the edges around it. That sum saturates, since the largest Int is a valid look-back.
fn reach(lead_size: Size, options: Options) -> Int {
  max(lead_size, options.look_back.saturating_add(options.ignored_head + options.ignored_tail))
}

// Whether a run of this size has enough reliable items for a batch to overlap it.
fn can_be_continued(run_size: Size, options: Options) -> Bool {
  run_size - options.ignored_head - options.ignored_tail >= options.min_overlap
}
