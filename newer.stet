// The end of the list, which batches are added to, and the latest run, which seams are judged by.
// A run is a stretch of the list that has no possible gap in it.
//
// The run is usually just the last of the items. But a take hands items over that the next seam may
// still need, and the run's end is then copied. The copy grows with each batch, is cut back to what
// the next seam can reach, and is dropped once the items cover that. No other module knows which
// way the run is kept.
//
// The claims about sizes let `stet add` prove the guards in stitch.stet, and remove them.

pub type Newer<T: Owned> { pub readonly items: List<T>, stored_run: StoredRun<T> }
  where match stored_run {
    :starts_at(start) => start <= items.size
    :copied(end) => items.size < end.size
  }
  claim if @stored_run is :copied(end) { identical(@items[..], end[end.size - @items.size..]) }

type StoredRun<T: Owned> =
  // It's the items from this place on. That's 0 if it began earlier, out of any seam's reach.
  | starts_at(Size)
  // This is a copy of its end, which has some items that were handed over and then all the others.
  | copied(List<T>)

pub fn Newer.new() -> Newer<T> { Newer { items: [], stored_run: :starts_at(0) } }

// Returns the latest run, or at least as much of its end as the next seam can reach.
pub fn Newer.run(self) -> [T] {
  claim result.size == @run_size()
  claim identical(result, @run_at_hand())

  match @stored_run {
    :starts_at(start) => @items[start..]
    :copied(end) => end[..]
  }
}

// This is `run().size`, in a form that the proofs of guards can follow.
pub fn Newer.run_size(self) -> Size {
  match @stored_run {
    :starts_at(start) => @items.size - start
    :copied(end) => end.size
  }
}

// Adds a whole batch, as the start of a new run.
pub fn Newer.start_run<T: Owned + Copy>(edit self, batch: [T]) {
  claim @items.size == old @items.size + batch.size and @run_size() == batch.size

  @stored_run = :starts_at(@items.size)
  @items.extend(batch)
}

// Puts `more` in place of the run's last `tail` items. The next seam can then depend on the last
// `reach` items of the run. This and its helper are inlined because calls slow down small batches.
pub inline fn Newer.continue_run<T: Owned + Copy>(edit self, tail: Size, more: [T], reach: Int) {
  require tail <= @items.size and tail <= @run_size() and tail <= more.size

  claim @items.size == old @items.size - tail + more.size
  claim @run_size() <= (old self).run_size() - tail + more.size
  claim @run_size() >= min((old self).run_size() - tail + more.size, reach)

  replace_tail(edit @items, tail, more)
  if edit @stored_run is :copied(end) {
    if reach <= @items.size {
      @stored_run = :starts_at(0)
      return
    }

    size_before = end.size
    replace_tail(edit end, tail, more)
    if end.size > reach { end.remove_range(0, end.size - reach) }

    // Polls that dwindle mustn't keep the room that the largest one needed.
    if end.size < size_before { end.shrink_to_fit() }
  }
}

// Removes the oldest `count` items and returns them, in the memory that they're in. The next seam
// can still depend on the last `reach` items of the run.
pub fn Newer.hand_over<T: Owned + Copy>(edit self, count: Size, reach: Int) -> List<T> {
  require count <= @items.size and reach >= 0

  claim result.size == count and @items.size == old @items.size - count
  claim min((old self).run_size(), reach) <= @run_size() <= (old self).run_size()

  if @stored_run is :starts_at(start) {
    needed = @items[start..].last_items(reach)
    @stored_run = if needed.size > @items.size - count {
      :copied(needed)
    } else {
      :starts_at(max(start - count, 0))
    }
  }

  rest = @items.split_off(count)
  replace(edit @items, rest)
}

inline fn replace_tail<T: Owned + Copy>(edit items: List<T>, tail: Size, more: [T]) {
  require tail <= items.size

  items.truncate(items.size - tail)
  items.extend(more)
}

// As much of the latest run as is kept. Claims use this, so that they don't rely on `run`.
pub spec fn Newer.run_at_hand(self) -> [T] {
  if @stored_run is :copied(end) { end[..] } else { @items[@run_start()..] }
}

// Where the latest run starts among the items, or 0 if it starts before them.
pub spec fn Newer.run_start(self) -> Int {
  if @stored_run is :starts_at(start) { start } else { 0 }
}
