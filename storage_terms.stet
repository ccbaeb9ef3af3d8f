// Terms for how a Stitched is stored, and for what one call does to that. The promises are proved
// from the claims that use these, and a user doesn't need them. None of this is compiled.
part of stitch

// The items that haven't been taken, in order.
pub spec fn Stitched.listed(self) -> [T] { @backlog.in_order() + @newer.items }

// Whether nothing has been taken.
pub spec fn Stitched.is_whole(self) -> Bool { @taken == 0 and @backlog.size() == 0 }

// Whether each lead lies within its run, the runs are in order, and the latest ends the list.
pub spec fn Stitched.knows_its_runs(self, batches: [List<T>]) -> Bool {
  last = batches.size - 1
  @positions.size == batches.size
    and @newer.run_start() == @start_at(last)
    and @listed().size == @end_at(batches, last)
    and every i in 0..batches.size {
      @start_at(i) <= min(@newer.run_start(), @positions[@lead_at(batches, i)])
        and @end_at(batches, i) <= @listed().size
    }
}

// What adding a batch does.

// Whether this is what `add` makes of `before`.
pub spec fn Stitched.is_added_to(
  self,
  before: Stitched<T>,
  batch: [T],
  same: pure fn(T, T) -> Bool,
) -> Bool {
  @is_one_batch_after(before, before.lead, batch, same)
    and identical(@lead[..], if @has_set_aside(batch) { before.lead[..] } else { batch })
}

// Whether this is `before` with one more batch, which is judged against `lead`.
pub spec fn Stitched.is_one_batch_after(
  self,
  before: Stitched<T>,
  lead: [T],
  batch: [T],
  same: pure fn(T, T) -> Bool,
) -> Bool {
  @options == before.options
    and @taken == before.taken
    and identical(@backlog, before.backlog)
    and @positions.size == before.positions.size + 1
    and before.positions.is_prefix_of(@positions)
    and before.seams.is_prefix_of(@seams)
    and (if @seams.last() is some(seam) {
      is_verdict_allowing_drift(seam, before.newer.run_at_hand(), lead, batch, @options, same)
    })
    and @follows_its_verdict(before, batch, same)
}

// Whether the latest batch's position, and what it did to the list, are as its verdict says. A
// batch that continues the run replaces its tail, and enough of the longer run has to be kept.
pub spec fn Stitched.follows_its_verdict(
  self,
  before: Stitched<T>,
  batch: [T],
  same: pure fn(T, T) -> Bool,
) -> Bool {
  position = @positions.last() else return false
  place = position - @taken - @backlog.size()
  earlier = before.newer.items[..]
  run = before.newer.run_at_hand()
  if @seams.last() is some(seam) and seam is not :possible_gap {
    tail = @options.ignored_tail
    covered = @options.ignored_head + used_overlap(seam.overlaps(), run, batch, @options, same)
    place == (if seam is :empty { earlier.size } else { earlier.size - tail - covered })
      and if @has_set_aside(batch) {
        identical(@newer, before.newer)
      } else {
        tail <= min(earlier.size, run.size)
          and covered <= batch.size
          and identical(@newer.items[..], earlier[..earlier.size - tail] + batch[covered..])
          and is_enough_of(
            @newer.run_at_hand(),
            run[..run.size - tail] + batch[covered..],
            @options,
          )
          and @newer.run_start() == before.newer.run_start()
      }
  } else {
    place == earlier.size
      and identical(@newer.items[..], earlier + batch)
      and identical(@newer.run_at_hand(), batch)
  }
}

// Whether the latest batch, which is this one, was set aside.
pub spec fn Stitched.has_set_aside(self, batch: [T]) -> Bool {
  @seams.last() is some(seam) and seam.sets_aside(batch.size, @options)
}

// When two lists will give the same answers.

// Whether nothing was taken from either, and they agree in all that the next batch is judged by.
pub spec fn Stitched.is_ready_like(self, other: Stitched<T>) -> Bool {
  @options == other.options
    and @is_whole()
    and other.is_whole()
    and @positions.is_empty() == other.positions.is_empty()
    and identical(@listed(), other.listed())
    and identical(@lead, other.lead)
    and @newer.run_start() == other.newer.run_start()
}

// Whether this is `whole` less its oldest items, with all that's needed to give the same answers.
pub spec fn Stitched.is_rest_of(self, whole: Stitched<T>) -> Bool {
  whole.is_whole()
    and @options == whole.options
    and @positions == whole.positions
    and @seams == whole.seams
    and @taken + @listed().size == whole.listed().size
    and identical(@listed(), whole.listed()[@taken..])
    and identical(@lead, whole.lead)
    and is_enough_of(@newer.run_at_hand(), whole.newer.run_at_hand(), @options)
    and @newer.items.size - @newer.run_start() <= whole.newer.run_at_hand().size
}

// Whether `end` is the end of a run, and has all of it that the look-back reaches.
pub spec fn is_enough_of<T: Exact>(end: [T], run: [T], options: Options) -> Bool {
  min(run.size, furthest_back(options)) <= end.size <= run.size
    and identical(end, run[run.size - end.size..])
}

// The most items at a run's end that a longer overlap can involve, counting the edges.
pub spec fn furthest_back(options: Options) -> Int {
  options.ignored_head + options.look_back + options.ignored_tail
}
