// This file is only here for its proofs, and the package's users can't import it.
part proofs/entries, proofs/set_aside

import ./stitch { Count, Options, Seam, Stitched }

// A generic function is proved for the tests that it's given. This one can be any relation at all,
// so nothing that's proved relies on it being reflexive, symmetric or transitive.
pub fn join_by_any_test(
  batches: [List<Int>],
  options: Options,
  matching: Set<(Int, Int)>,
) -> Stitched<Int> {
  claim result.is_stitching_of(batches, options, (a, b) => matching.has((a, b)))

  stitch.join(batches, options, (a, b) => matching.has((a, b)))
}

// A caller who polls has the same guarantees after each batch, since these can be any batches.
pub fn poll_by_any_test(
  batches: [List<Int>],
  options: Options,
  matching: Set<(Int, Int)>,
) -> Stitched<Int> {
  claim terminates
  claim result.is_stitching_of(batches, options, (a, b) => matching.has((a, b)))

  var stitched = Stitched<Int>.new(options)
  for done in 0..batches.size {
    invariant stitched.is_stitching_of(batches[..done], options, (a, b) => matching.has((a, b)))

    add_next(edit stitched, batches[..done + 1], options, (a, b) => matching.has((a, b)))
  }

  stitched
}

// Adds the last of these batches to a stitching of the others.
fn add_next<T: Owned + Copy>(
  edit stitched: Stitched<T>,
  batches: [List<T>],
  options: Options,
  same: pure fn(T, T) -> Bool,
) {
  require batches.size > 0
  proved require stitched.is_stitching_of(batches[..batches.size - 1], options, same)

  claim stitched.is_stitching_of(batches, options, same)

  last = batches.size - 1
  stitched.add(batches[last], same)
}

// Texts are proved here too, so that their proof doesn't depend on what the demo happens to call.
// This joins all but the last batch, and adds that one.
pub fn join_then_add_texts(
  batches: [List<Text>],
  options: Options,
  matching: Set<(Text, Text)>,
) -> Stitched<Text> {
  require batches.size > 0

  claim terminates
  claim result.is_stitching_of(batches, options, (a, b) => matching.has((a, b)))

  var stitched = stitch.join(batches[..batches.size - 1], options, (a, b) => matching.has((a, b)))
  add_next(edit stitched, batches, options, (a, b) => matching.has((a, b)))
  stitched
}

// With plain equality, each verdict is right for the batch and its lead just as the caller gave
// them.
pub fn join_by_equality(batches: [List<Int>], options: Options) -> Stitched<Int> {
  claim result.is_stitching_of(batches, options, (a, b) => a == b)
  claim result.seams.size == max(batches.size - 1, 0)
  claim every i, seam in result.seams {
    lead = batches[result.lead_at(batches, i)]
    stitch.is_verdict_ignoring_drift(
      seam,
      result.run_at(batches, i),
      lead,
      batches[i + 1],
      options,
      (a, b) => a == b,
    )
  }

  stitched = stitch.join(batches, options, (a, b) => a == b)
  stitched
}

// So it is with any other true equality, such as one that looks at only some fields. Each of those
// says that two items have the same key.
pub fn join_by_key(batches: [List<Int>], options: Options, keys: Map<Int, Int>) -> Stitched<Int> {
  claim result.seams.size == max(batches.size - 1, 0)
  claim every i, seam in result.seams {
    stitch.is_verdict_ignoring_drift(
      seam,
      result.run_at(batches, i),
      batches[result.lead_at(batches, i)],
      batches[i + 1],
      options,
      (a, b) => keys.get(a) == keys.get(b),
    )
  }

  stitched = stitch.join(batches, options, (a, b) => keys.get(a) == keys.get(b))
  proof copies_are_interchangeable(stitched, batches, options, (a, b) => keys.get(a) == keys.get(b))
  stitched
}

// If items that match each other match the same items, the list's older copies change no verdict.
proof fn copies_are_interchangeable(
  stitched: Stitched<Int>,
  batches: [List<Int>],
  options: Options,
  same: pure fn(Int, Int) -> Bool,
) {
  require stitched.is_stitching_of(batches, options, same)
  require every a: Int {
    every b: Int {
      every c: Int {
        if same(a, b) { same(a, c) == same(b, c) }
      }
    }
  }

  claim stitched.seams.size == max(batches.size - 1, 0)
  claim every i, seam in stitched.seams {
    lead = batches[stitched.lead_at(batches, i)]
    stitch.is_verdict_ignoring_drift(
      seam,
      stitched.run_at(batches, i),
      lead,
      batches[i + 1],
      options,
      same,
    )
  } by {
    at = stitched.lead_at(batches, i)
    lead = batches[at]
    run = stitched.run_at(batches, i)
    prove stitch.is_verdict_allowing_drift(seam, run, lead, batches[i + 1], options, same)
    prove lead.size <= run.size
    prove stitch.is_intact_at(stitched.listed(), stitched.positions[at], lead, options, same)
    prove every j in options.ignored_head..lead.size - options.ignored_tail {
      every later in batches[i + 1] {
        same(run[run.size - lead.size + j], later) == same(lead[j], later)
      }
    }

    prove every count: Size {
      if stitch.is_trusted_overlap(lead, batches[i + 1], count, options, same) {
        stitch.fits_run(run, batches[i + 1], count, options, same)
      }
    }
  }
}

// With no look-back, nothing is set aside, so each lead is the batch before, and the only overlaps
// are those with that one.
pub proof fn no_look_back_means_the_batch_before(
  stitched: Stitched<Int>,
  batches: [List<Int>],
  i: Size,
  options: Options,
  matching: Set<(Int, Int)>,
) {
  require stitched.is_stitching_of(batches, options, (a, b) => matching.has((a, b)))
  require options.look_back == 0, i + 1 < batches.size

  claim stitched.seams[i] is not :stale(_) | :empty
  claim stitched.lead_at(batches, i) == i
  claim every count: Size {
    fits(stitched, batches, i, count, options, matching) == stitch.is_trusted_overlap(
      batches[i],
      batches[i + 1],
      count,
      options,
      (a, b) => matching.has((a, b)),
    )
  }

  if i > 0 {
    no_look_back_means_the_batch_before(stitched, batches, i - 1, options, matching)
  }
}

// Adds all of the batches to one list, and all but batch i to another. If that one was set aside,
// the lists are the same, and so is every other batch's position and verdict.
pub fn poll_with_and_without(
  batches: [List<Int>],
  i: Size,
  options: Options,
  matching: Set<(Int, Int)>,
) -> (Stitched<Int>, Stitched<Int>) {
  require 0 < i < batches.size

  claim result.0.positions.size == batches.size
  claim if result.0.seams[i - 1].sets_aside(batches[i].size, options) {
    result.1.listed() == result.0.listed()
      and result.1.positions == result.0.positions.without(i)
      and result.1.seams == result.0.seams.without(i - 1)
  }

  var all = poll_by_any_test(batches[..i], options, matching)
  var rest = all
  all.add(batches[i], (a, b) => matching.has((a, b)))
  spec is_set_aside = all.seams[i - 1].sets_aside(batches[i].size, options)
  spec verdict = all.seams[i - 1]
  for next in i + 1..batches.size {
    invariant all.positions.size == next and rest.positions.size == next - 1
    invariant all.seams[i - 1] == verdict
    invariant if is_set_aside { is_without(rest, all, i) }

    spec all_before = all
    spec rest_before = rest
    all.add(batches[next], (a, b) => matching.has((a, b)))
    rest.add(batches[next], (a, b) => matching.has((a, b)))
    prove if is_set_aside { is_without(rest, all, i) } by {
      still_without(
        rest_before,
        rest,
        all_before,
        all,
        i,
        batches[next],
        (a, b) => matching.has((a, b)),
      )
    }
  }

  (all, rest)
}

// Joins some batches, and then follows these steps. Returns all that came out, in the order that it
// came, and what's left. It also returns what the same batches give to a caller who never takes.
fn poll_and_take<T: Owned + Copy>(
  first: [List<T>],
  steps: [Step<T>],
  options: Options,
  same: pure fn(T, T) -> Bool,
) -> (List<T>, Stitched<T>, Stitched<T>) {
  claim terminates
  claim hides_nothing(result.0, result.1, result.2)

  var whole = stitch.join(first, options, same)
  var rest = whole, stored = List<T>()
  for step in steps {
    // The two stay ready to give the same answers, and no batch replaces an item that was taken.
    invariant rest.is_rest_of(whole) and identical(stored[..], whole.listed()[..rest.taken])

    match step {
      :add(batch) => {
        spec rest_before = rest
        spec whole_before = whole
        rest.add(batch, same)
        whole.add(batch, same)
        proof stitch.taking_changes_no_answer(rest_before, rest, whole_before, whole, batch, same)
      }
      :take_oldest(count) => stored.append(rest.take_oldest(count))
    }
  }

  (stored, rest, whole)
}

pub type Step<T: Owned> = add(List<T>) | take_oldest(Count)

// Whether a caller who took `stored` has each item just once and in order, and the same positions
// and verdicts as one who never took.
pub spec fn hides_nothing<T: Owned>(stored: [T], rest: Stitched<T>, whole: Stitched<T>) -> Bool {
  identical(stored + rest.listed(), whole.listed())
    and rest.taken == stored.size
    and rest.positions == whole.positions
    and rest.seams == whole.seams
}

pub fn take_by_any_test(
  first: [List<Int>],
  steps: [Step<Int>],
  options: Options,
  matching: Set<(Int, Int)>,
) -> (List<Int>, Stitched<Int>, Stitched<Int>) {
  claim hides_nothing(result.0, result.1, result.2)

  poll_and_take(first, steps, options, (a, b) => matching.has((a, b)))
}

pub fn take_texts_by_any_test(
  first: [List<Text>],
  steps: [Step<Text>],
  options: Options,
  matching: Set<(Text, Text)>,
) -> (List<Text>, Stitched<Text>, Stitched<Text>) {
  claim hides_nothing(result.0, result.1, result.2)

  poll_and_take(first, steps, options, (a, b) => matching.has((a, b)))
}

// One harm that must never happen is that a guess passes for a certainty. Whatever the test, and
// whatever came earlier, a seam is only called joined or stale if the batch fits in just that way.
pub proof fn no_guess_is_silent(
  stitched: Stitched<Int>,
  batches: [List<Int>],
  i: Size,
  options: Options,
  matching: Set<(Int, Int)>,
) {
  require stitched.is_stitching_of(batches, options, (a, b) => matching.has((a, b)))
  require i + 1 < batches.size

  claim if stitched.seams[i] is :joined(overlap) | :stale(overlap) {
    every count: Size {
      fits(stitched, batches, i, count, options, matching) == (count == overlap)
    }
  }

  // If it fits in several ways, the caller is told them all.
  claim every one: Size {
    every other: Size {
      if one != other
          and fits(stitched, batches, i, one, options, matching)
          and fits(stitched, batches, i, other, options, matching) {
        stitched.seams[i] is :ambiguous(overlaps) and overlaps.has(one)
      }
    }
  }

  // If it fits in none, the caller is told that entries may be missing, unless it's empty.
  claim stitched.seams[i] is :possible_gap
    or (stitched.seams[i] is :empty and batches[i + 1].is_empty() and options.look_back > 0)
    or any count: Size { fits(stitched, batches, i, count, options, matching) }

  // Naming the overlap that fits saves the prover a long search.
  prove if stitched.seams[i].overlaps().first() is some(shortest) {
    fits(stitched, batches, i, shortest, options, matching)
  }
}

// Whether batch i + 1 has this overlap to trust, with its lead just as the caller gave it or, for
// a longer one, with the list.
spec fn fits(
  stitched: Stitched<Int>,
  batches: [List<Int>],
  i: Size,
  count: Size,
  options: Options,
  matching: Set<(Int, Int)>,
) -> Bool {
  i + 1 < batches.size
    and stitch.is_possible_overlap(
      stitched.run_at(batches, i),
      batches[stitched.lead_at(batches, i)],
      batches[i + 1],
      count,
      options,
      (a, b) => matching.has((a, b)),
    )
}

// Another harm is that a wrong guess swallows entries. Whatever the true overlaps were, and
// whatever the test, each new entry has a place of its own in the list, in order.
pub proof fn no_entry_goes_missing(
  stitched: Stitched<Int>,
  batches: [List<Int>],
  true_overlaps: [Size],
  options: Options,
  matching: Set<(Int, Int)>,
) {
  require stitched.is_stitching_of(batches, options, (a, b) => matching.has((a, b)))
  require true_overlaps.size == stitched.seams.size

  claim appear_in_order(
    new_entries(
      stitched,
      batches,
      batches.size,
      true_overlaps,
      options,
      (a, b) => matching.has((a, b)),
    ),
    stitched.listed(),
  )

  new_entries_appear(stitched, batches, true_overlaps, options, (a, b) => matching.has((a, b)))
}

// The reliable items of the first batch, and then those that each later one has past its true
// overlap, for this many batches. That leaves out a batch that was joined or set aside by chance,
// when it had no true overlap to trust.
spec fn new_entries(
  stitched: Stitched<Int>,
  batches: [List<Int>],
  count: Int,
  true_overlaps: [Size],
  options: Options,
  same: pure fn(Int, Int) -> Bool,
) -> [Int] {
  batch = batches.get(count - 1) else return []
  if count == 1 { return reliable_past(batch, 0, options) }

  i = count - 2
  earlier = new_entries(stitched, batches, count - 1, true_overlaps, options, same)
  true_overlap = true_overlaps.get(i) else 0
  lead = batches[stitched.lead_at(batches, i)]
  if stitch.is_possible_overlap(
    stitched.run_at(batches, i),
    lead,
    batch,
    true_overlap,
    options,
    same,
  ) or stitched.seams.get(i) is some(:possible_gap) {
    earlier + reliable_past(batch, true_overlap, options)
  } else {
    earlier
  }
}

spec fn reliable_past(batch: [Int], count: Size, options: Options) -> [Int] {
  start = options.ignored_head + count
  end = batch.size - options.ignored_tail
  if start < end { batch[start..end] } else { [] }
}

// Whether `items` holds all of `wanted` in order, with other items allowed between them.
spec fn appear_in_order(wanted: [Int], items: [Int]) -> Bool {
  last_wanted = wanted.last() else return true
  last_item = items.last() else return false
  rest = items[..items.size - 1]
  appear_in_order(wanted, rest)
    or (last_wanted == last_item and appear_in_order(wanted[..wanted.size - 1], rest))
}

// Suppose that the batches were cut from one feed at `starts`. Wherever one truly continues its
// lead by enough to trust, that overlap is reported, and they're never put closer together than
// they were in the feed.
pub fn join_polls(
  feed: [Int],
  starts: [Size],
  batches: [List<Int>],
  options: Options,
) -> Stitched<Int> {
  claim result.seams.size == max(batches.size - 1, 0)
  claim if are_cut_from(feed, starts, batches, options) {
    every i, seam in result.seams {
      lead = result.lead_at(batches, i)
      true_step = starts[i + 1] - starts[lead]
      shared = batches[lead].size - true_step
      true_overlap = shared - options.ignored_head - options.ignored_tail
      step = result.positions[i + 1] - result.positions[lead]
      if true_step >= 0 and shared <= batches[i + 1].size and true_overlap >= options.min_overlap {
        seam.overlaps().has(true_overlap)
          and step >= true_step
          and if seam is :joined(_) { step == true_step }
      }
    }
  }

  stitched = join_by_equality(batches, options)
  prove if are_cut_from(feed, starts, batches, options) {
    every i in 0..batches.size - 1 {
      lead = stitched.lead_at(batches, i)
      true_step = starts[i + 1] - starts[lead]
      shared = batches[lead].size - true_step
      true_overlap = shared - options.ignored_head - options.ignored_tail
      if true_step >= 0 and shared <= batches[i + 1].size and true_overlap >= options.min_overlap {
        stitch.is_trusted_overlap(
          batches[lead],
          batches[i + 1],
          true_overlap,
          options,
          (a, b) => a == b,
        )
      }
    }
  }

  prove every i in 0..batches.size - 1 {
    every count: Size {
      lead = stitched.lead_at(batches, i)
      shared = options.ignored_head + count + options.ignored_tail
      step = stitched.positions[i + 1] - stitched.positions[lead]
      if stitch.is_trusted_overlap(
        batches[lead],
        batches[i + 1],
        count,
        options,
        (a, b) => a == b,
      ) {
        stitched.seams[i].overlaps().has(count)
          and step >= batches[lead].size - shared
          and if stitched.seams[i] is :joined(_) { step == batches[lead].size - shared }
      }
    }
  }

  stitched
}

// Whether each batch's reliable items are those of the feed from its start. Edges can be anything.
spec fn are_cut_from(feed: [Int], starts: [Size], batches: [List<Int>], options: Options) -> Bool {
  starts.size == batches.size and every i, batch in batches {
    starts[i] + batch.size <= feed.size
      and every j in options.ignored_head..batch.size - options.ignored_tail {
        batch[j] == feed[starts[i] + j]
      }
  }
}

// If every poll truly overlaps the one before by enough to trust, the list holds the whole stretch
// of the feed that was polled, in order, however repetitive it is.
pub proof fn the_feed_comes_back(
  stitched: Stitched<Int>,
  feed: [Int],
  starts: [Size],
  batches: [List<Int>],
  options: Options,
) {
  require stitched.is_stitching_of(batches, options, (a, b) => a == b), batches.size > 0
  require are_cut_from(feed, starts, batches, options)
  require are_polled_in_time(starts, batches, options)

  claim appear_in_order(polled_entries(feed, starts, batches, options), stitched.listed())

  true_overlaps =
    range_list(0, batches.size - 1).map(i => true_overlap_at(starts, batches, options, i))
  new_entries_appear(stitched, batches, true_overlaps, options, (a, b) => a == b)
  new_entries_are_the_feed(
    stitched,
    feed,
    starts,
    batches,
    true_overlaps,
    options,
    batches.size - 1,
  )
}

// Whether each batch starts and ends no earlier than the one before, and overlaps it enough.
spec fn are_polled_in_time(starts: [Size], batches: [List<Int>], options: Options) -> Bool {
  starts.size == batches.size and every i in 0..batches.size - 1 {
    starts[i] <= starts[i + 1]
      and starts[i] + batches[i].size <= starts[i + 1] + batches[i + 1].size
      and true_overlap_at(starts, batches, options, i) >= options.min_overlap
  }
}

// How many reliable entries batches i and i + 1 both have.
spec fn true_overlap_at(starts: [Size], batches: [List<Int>], options: Options, i: Int) -> Int {
  require 0 <= i < batches.size - 1, starts.size == batches.size

  starts[i] + batches[i].size - options.ignored_tail - (starts[i + 1] + options.ignored_head)
}

// The feed from the first batch's first reliable entry to the last batch's last one.
spec fn polled_entries(
  feed: [Int],
  starts: [Size],
  batches: [List<Int>],
  options: Options,
) -> [Int] {
  require 0 < batches.size <= starts.size

  last = batches.size - 1
  start = starts[0] + options.ignored_head
  end = starts[last] + batches[last].size - options.ignored_tail
  if start < end <= feed.size { feed[start..end] } else { [] }
}
