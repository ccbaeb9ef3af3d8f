// The theorems about the package. This file is only here for its proofs, and the package's users
// can't import it. proved_terms.stet has the theorems' own terms, and proofs/ has the working.
part proved_terms, proofs/callers, proofs/entries, proofs/set_aside, proofs/verdicts

import ./stitch { Count, Options, Seam, Stitched }

// The promises in promises.stet hold under any test.

// A generic function is proved for the tests that it's given. This one can be any relation at all,
// so nothing that's proved relies on it being reflexive, symmetric or transitive.
pub fn join_by_any_test(
  batches: [List<Int>],
  options: Options,
  matching: Set<(Int, Int)>,
) -> Stitched<Int> {
  claim result.is_stitching_of(batches, options, (a, b) => matching.has((a, b)))

  stitch.join(batches, options, (a, b) => matching.has((a, b)))
}

// A caller who polls has the same guarantees after each batch, since these can be any batches.
pub fn poll_by_any_test(
  batches: [List<Int>],
  options: Options,
  matching: Set<(Int, Int)>,
) -> Stitched<Int> {
  claim terminates
  claim result.is_stitching_of(batches, options, (a, b) => matching.has((a, b)))

  var stitched = Stitched<Int>.new(options)
  for done in 0..batches.size {
    invariant stitched.is_stitching_of(batches[..done], options, (a, b) => matching.has((a, b)))

    add_next(edit stitched, batches[..done + 1], options, (a, b) => matching.has((a, b)))
  }

  stitched
}

// Texts are proved here too, so that their proof doesn't depend on what the demo happens to call.
// This joins all but the last batch, and adds that one.
pub fn join_then_add_texts(
  batches: [List<Text>],
  options: Options,
  matching: Set<(Text, Text)>,
) -> Stitched<Text> {
  require batches.size > 0

  claim terminates
  claim result.is_stitching_of(batches, options, (a, b) => matching.has((a, b)))

  var stitched = stitch.join(batches[..batches.size - 1], options, (a, b) => matching.has((a, b)))
  add_next(edit stitched, batches, options, (a, b) => matching.has((a, b)))
  stitched
}

// What the verdicts say.

// With plain equality, each verdict is right for the batch and its lead just as the caller gave
// them.
pub fn join_by_equality(batches: [List<Int>], options: Options) -> Stitched<Int> {
  claim result.is_stitching_of(batches, options, (a, b) => a == b)
  claim result.seams.size == max(batches.size - 1, 0)
  claim every i, seam in result.seams {
    lead = batches[result.lead_at(batches, i)]
    stitch.is_verdict_ignoring_drift(
      seam,
      result.run_at(batches, i),
      lead,
      batches[i + 1],
      options,
      (a, b) => a == b,
    )
  }

  stitched = stitch.join(batches, options, (a, b) => a == b)
  stitched
}

// So it is with any other true equality, such as one that looks at only some fields. Each of those
// says that two items have the same key.
pub fn join_by_key(batches: [List<Int>], options: Options, keys: Map<Int, Int>) -> Stitched<Int> {
  claim result.seams.size == max(batches.size - 1, 0)
  claim every i, seam in result.seams {
    stitch.is_verdict_ignoring_drift(
      seam,
      result.run_at(batches, i),
      batches[result.lead_at(batches, i)],
      batches[i + 1],
      options,
      (a, b) => keys.get(a) == keys.get(b),
    )
  }

  stitched = stitch.join(batches, options, (a, b) => keys.get(a) == keys.get(b))
  proof copies_are_interchangeable(stitched, batches, options, (a, b) => keys.get(a) == keys.get(b))
  stitched
}

// With no look-back, nothing is set aside, so each lead is the batch before, and the only overlaps
// are those with that one.
pub proof fn no_look_back_means_the_batch_before(
  stitched: Stitched<Int>,
  batches: [List<Int>],
  i: Size,
  options: Options,
  matching: Set<(Int, Int)>,
) {
  require stitched.is_stitching_of(batches, options, (a, b) => matching.has((a, b)))
  require options.look_back == 0, i + 1 < batches.size

  claim stitched.seams[i] is not :stale(_) | :empty
  claim stitched.lead_at(batches, i) == i
  claim every count: Size {
    fits(stitched, batches, i, count, options, matching) == stitch.is_trusted_overlap(
      batches[i],
      batches[i + 1],
      count,
      options,
      (a, b) => matching.has((a, b)),
    )
  }

  if i > 0 {
    no_look_back_means_the_batch_before(stitched, batches, i - 1, options, matching)
  }
}

// One harm that must never happen is that a guess passes for a certainty. Whatever the test, and
// whatever came earlier, a seam is only called joined or stale if the batch fits in just that way.
pub proof fn no_guess_is_silent(
  stitched: Stitched<Int>,
  batches: [List<Int>],
  i: Size,
  options: Options,
  matching: Set<(Int, Int)>,
) {
  require stitched.is_stitching_of(batches, options, (a, b) => matching.has((a, b)))
  require i + 1 < batches.size

  claim if stitched.seams[i] is :joined(overlap) | :stale(overlap) {
    every count: Size {
      fits(stitched, batches, i, count, options, matching) == (count == overlap)
    }
  }

  // If it fits in several ways, the caller is told them all.
  claim every one: Size {
    every other: Size {
      if one != other
          and fits(stitched, batches, i, one, options, matching)
          and fits(stitched, batches, i, other, options, matching) {
        stitched.seams[i] is :ambiguous(overlaps) and overlaps.has(one)
      }
    }
  }

  // If it fits in none, the caller is told that entries may be missing, unless it's empty.
  claim stitched.seams[i] is :possible_gap
    or (stitched.seams[i] is :empty and batches[i + 1].is_empty() and options.look_back > 0)
    or any count: Size { fits(stitched, batches, i, count, options, matching) }

  // Naming the overlap that fits saves the prover a long search.
  prove if stitched.seams[i].overlaps().first() is some(shortest) {
    fits(stitched, batches, i, shortest, options, matching)
  }
}

// No entry is lost.

// Another harm is that a wrong guess swallows entries. Whatever the true overlaps were, and
// whatever the test, each new entry has a place of its own in the list, in order.
pub proof fn no_entry_goes_missing(
  stitched: Stitched<Int>,
  batches: [List<Int>],
  true_overlaps: [Size],
  options: Options,
  matching: Set<(Int, Int)>,
) {
  require stitched.is_stitching_of(batches, options, (a, b) => matching.has((a, b)))
  require true_overlaps.size == stitched.seams.size

  claim appear_in_order(
    new_entries(
      stitched,
      batches,
      batches.size,
      true_overlaps,
      options,
      (a, b) => matching.has((a, b)),
    ),
    stitched.listed(),
  )

  new_entries_appear(stitched, batches, true_overlaps, options, (a, b) => matching.has((a, b)))
}

// Suppose that the batches were cut from one feed at `starts`. Wherever one truly continues its
// lead by enough to trust, that overlap is reported, and they're never put closer together than
// they were in the feed.
pub fn join_polls(
  feed: [Int],
  starts: [Size],
  batches: [List<Int>],
  options: Options,
) -> Stitched<Int> {
  claim result.seams.size == max(batches.size - 1, 0)
  claim if are_cut_from(feed, starts, batches, options) {
    every i, seam in result.seams {
      lead = result.lead_at(batches, i)
      true_step = starts[i + 1] - starts[lead]
      shared = batches[lead].size - true_step
      true_overlap = shared - options.ignored_head - options.ignored_tail
      step = result.positions[i + 1] - result.positions[lead]
      if true_step >= 0 and shared <= batches[i + 1].size and true_overlap >= options.min_overlap {
        seam.overlaps().has(true_overlap)
          and step >= true_step
          and if seam is :joined(_) { step == true_step }
      }
    }
  }

  stitched = join_by_equality(batches, options)

  // A true overlap always matches, so the seam has to report it.
  proof true_overlaps_are_trusted(stitched, feed, starts, batches, options)
  proof trusted_overlaps_are_reported(stitched, batches, options)
  stitched
}

// If every poll truly overlaps the one before by enough to trust, the list holds the whole stretch
// of the feed that was polled, in order, however repetitive it is.
pub proof fn the_feed_comes_back(
  stitched: Stitched<Int>,
  feed: [Int],
  starts: [Size],
  batches: [List<Int>],
  options: Options,
) {
  require stitched.is_stitching_of(batches, options, (a, b) => a == b), batches.size > 0
  require are_cut_from(feed, starts, batches, options)
  require are_polled_in_time(starts, batches, options)

  claim appear_in_order(polled_entries(feed, starts, batches, options), stitched.listed())

  true_overlaps =
    range_list(0, batches.size - 1).map(i => true_overlap_at(starts, batches, options, i))
  new_entries_appear(stitched, batches, true_overlaps, options, (a, b) => a == b)
  new_entries_are_the_feed(
    stitched,
    feed,
    starts,
    batches,
    true_overlaps,
    options,
    batches.size - 1,
  )
}

// Setting aside and taking change no other answer.

// Adds all of the batches to one list, and all but batch i to another. If that one was set aside,
// the lists are the same, and so is every other batch's position and verdict.
pub fn poll_with_and_without(
  batches: [List<Int>],
  i: Size,
  options: Options,
  matching: Set<(Int, Int)>,
) -> (Stitched<Int>, Stitched<Int>) {
  require 0 < i < batches.size

  claim result.0.positions.size == batches.size
  claim if result.0.seams[i - 1].sets_aside(batches[i].size, options) {
    result.1.listed() == result.0.listed()
      and result.1.positions == result.0.positions.without(i)
      and result.1.seams == result.0.seams.without(i - 1)
  }

  var all = poll_by_any_test(batches[..i], options, matching)
  var rest = all
  all.add(batches[i], (a, b) => matching.has((a, b)))
  spec is_set_aside = all.seams[i - 1].sets_aside(batches[i].size, options)
  spec verdict = all.seams[i - 1]
  for next in i + 1..batches.size {
    invariant all.positions.size == next and rest.positions.size == next - 1
    invariant all.seams[i - 1] == verdict
    invariant if is_set_aside { is_without(rest, all, i) }

    add_to_both(edit all, edit rest, i, batches[next], (a, b) => matching.has((a, b)))
  }

  (all, rest)
}

pub type Step<T: Owned> = add(List<T>) | take_oldest(Count)

// Joins the first batches, and then follows any steps. Returns all that was taken, what's left, and
// what the same batches give to a caller who never takes.
pub fn take_by_any_test(
  first: [List<Int>],
  steps: [Step<Int>],
  options: Options,
  matching: Set<(Int, Int)>,
) -> (List<Int>, Stitched<Int>, Stitched<Int>) {
  claim hides_nothing(result.0, result.1, result.2)

  poll_and_take(first, steps, options, (a, b) => matching.has((a, b)))
}

pub fn take_texts_by_any_test(
  first: [List<Text>],
  steps: [Step<Text>],
  options: Options,
  matching: Set<(Text, Text)>,
) -> (List<Text>, Stitched<Text>, Stitched<Text>) {
  claim hides_nothing(result.0, result.1, result.2)

  poll_and_take(first, steps, options, (a, b) => matching.has((a, b)))
}
