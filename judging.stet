// Judges a seam: finds its overlaps, and decides its verdict and where its batch goes. Nothing here
// changes the list.
part of stitch

// Where a batch goes.
type Placement =
  // All of it goes at the list's end, and starts a run.
  | new_run
  // It continues the latest run, which already has this many of its reliable items.
  | overlapping(Size)
  // It's set aside, at the position that this overlap gives it.
  | aside(Size)
  // It's set aside, and has no items to give it a position.
  | aside_at_end

// Lists the trusted overlaps of the seam between a lead and a batch, from the shortest, and returns
// where the batch goes. `run` is the list since its last possible gap.
inline fn judge_seam<T>(
  edit overlaps: List<Size>,
  run: [T],
  lead: [T],
  batch: [T],
  options: Options,
  same: pure fn(T, T) -> Bool,
) -> Placement {
  require lead.size <= run.size

  list_overlaps(edit overlaps, lead, batch, options, same)
  if options.look_back > 0 {
    if batch.is_empty() { return :aside_at_end }
    add_longer_overlaps(edit overlaps, run, lead, batch, options, same)
  }

  // Only the shortest overlap is ever used, since a longer one could drop entries.
  shortest = overlaps.first() else return :new_run
  if shortest > without_edges(batch, options).size {
    :aside(shortest)
  } else if matches_list(run, batch, shortest, options, same) {
    :overlapping(shortest)
  } else if overlaps.size > 1 {
    :overlapping(0)  // The batch does continue the run, but no overlap is safe to use.
  } else {
    :new_run
  }
}

fn verdict_for(placement: Placement, overlaps: [Size]) -> Seam {
  if overlaps.size > 1 { return :ambiguous(overlaps) }

  match placement {
    :new_run => :possible_gap
    :overlapping(overlap) => :joined(overlap)
    :aside(overlap) => :stale(overlap)
    :aside_at_end => :empty
  }
}

// Returns how many items before the list's end a batch starts.
fn Placement.distance_from_end(self, options: Options) -> Int {
  match self {
    :overlapping(overlap) | :aside(overlap) => options.ignored_head + overlap + options.ignored_tail
    :new_run | :aside_at_end => 0
  }
}

// Lists the ways in which a batch can continue its lead, from the shortest.
fn list_overlaps<T>(
  edit overlaps: List<Size>,
  lead: [T],
  batch: [T],
  options: Options,
  same: pure fn(T, T) -> Bool,
) {
  claim every count: Size {
    overlaps.has(count) == is_trusted_overlap(lead, batch, count, options, same)
  }

  claim every count in overlaps {
    count >= options.min_overlap
      and options.ignored_head + count + options.ignored_tail <= min(lead.size, batch.size)
  }

  claim is_ascending(overlaps)

  later = without_edges(batch, options)
  if later.size < options.min_overlap {
    overlaps.clear()
    return
  }

  earlier = without_edges(lead, options)
  find_overlaps(edit overlaps, earlier, later, options.min_overlap, same)
}

// Adds the trusted overlaps that reach past the lead or the batch, from the shortest. They're
// judged by the copies in `run`, which is the list since its last possible gap.
fn add_longer_overlaps<T>(
  edit overlaps: List<Size>,
  run: [T],
  lead: [T],
  batch: [T],
  options: Options,
  same: pure fn(T, T) -> Bool,
) {
  proved require is_ascending(overlaps)
  proved require every count: Size {
    overlaps.has(count) == is_trusted_overlap(lead, batch, count, options, same)
  }

  claim is_ascending(overlaps)
  claim every count: Size {
    overlaps.has(count) == is_possible_overlap(run, lead, batch, count, options, same)
  }

  // The guards need this in short.
  claim if overlaps.first() is some(first) {
    (old overlaps).first() == first
      or first >= options.min_overlap
        and options.ignored_head + first + options.ignored_tail <= run.size
        and options.ignored_head + options.ignored_tail < batch.size
  }

  listed = without_edges(run, options)
  later = without_edges(batch, options)
  if later.size < options.min_overlap { return }

  shortest = max(min(without_edges(lead, options).size, later.size) + 1, options.min_overlap)
  for count in shortest..min(listed.size, options.look_back) + 1 {
    if matches_from_end(listed, later, count, same) { overlaps.push(count) }
  }
}

// Whether an overlap with the lead also fits the list's latest run. With a tolerance, readings can
// drift away from the older copies there, and the batch then wouldn't be intact on top of them.
fn matches_list<T>(
  run: [T],
  batch: [T],
  overlap: Size,
  options: Options,
  same: pure fn(T, T) -> Bool,
) -> Bool {
  require options.ignored_head + overlap + options.ignored_tail <= min(run.size, batch.size)

  // The overlap lies between the edges, so only those that face each other have to be cut off.
  overlaps_by(run[..run.size - options.ignored_tail], batch[options.ignored_head..], overlap, same)
}

// Returns the reliable items of a batch or a run. One that's too short for both of its edges has
// none.
fn without_edges<T>(batch: [T], options: Options) -> [T] {
  end = batch.size - options.ignored_tail
  if options.ignored_head <= end { batch[options.ignored_head..end] } else { batch[..0] }
}
