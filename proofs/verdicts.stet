part of proved

// If items that match each other match the same items, the list's older copies change no verdict.
proof fn copies_are_interchangeable(
  stitched: Stitched<Int>,
  batches: [List<Int>],
  options: Options,
  same: pure fn(Int, Int) -> Bool,
) {
  require stitched.is_stitching_of(batches, options, same)
  require every a: Int {
    every b: Int {
      every c: Int {
        if same(a, b) { same(a, c) == same(b, c) }
      }
    }
  }

  claim stitched.seams.size == max(batches.size - 1, 0)
  claim every i, seam in stitched.seams {
    lead = batches[stitched.lead_at(batches, i)]
    stitch.is_verdict_ignoring_drift(
      seam,
      stitched.run_at(batches, i),
      lead,
      batches[i + 1],
      options,
      same,
    )
  } by {
    at = stitched.lead_at(batches, i)
    lead = batches[at]
    run = stitched.run_at(batches, i)
    prove stitch.is_verdict_allowing_drift(seam, run, lead, batches[i + 1], options, same)
    prove lead.size <= run.size
    prove stitch.is_intact_at(stitched.listed(), stitched.positions[at], lead, options, same)
    prove every j in options.ignored_head..lead.size - options.ignored_tail {
      every later in batches[i + 1] {
        same(run[run.size - lead.size + j], later) == same(lead[j], later)
      }
    }

    prove every count: Size {
      if stitch.is_trusted_overlap(lead, batches[i + 1], count, options, same) {
        stitch.fits_run(run, batches[i + 1], count, options, same)
      }
    }
  }
}

// Where a batch truly continues its lead by enough, that overlap is one to trust.
proof fn true_overlaps_are_trusted(
  stitched: Stitched<Int>,
  feed: [Int],
  starts: [Size],
  batches: [List<Int>],
  options: Options,
) {
  claim if are_cut_from(feed, starts, batches, options) {
    every i in 0..batches.size - 1 {
      lead = stitched.lead_at(batches, i)
      true_step = starts[i + 1] - starts[lead]
      shared = batches[lead].size - true_step
      true_overlap = shared - options.ignored_head - options.ignored_tail
      if true_step >= 0 and shared <= batches[i + 1].size and true_overlap >= options.min_overlap {
        stitch.is_trusted_overlap(
          batches[lead],
          batches[i + 1],
          true_overlap,
          options,
          (a, b) => a == b,
        )
      }
    }
  }
}

// A seam reports each trusted overlap, and never puts its batch further back than that one would.
proof fn trusted_overlaps_are_reported(
  stitched: Stitched<Int>,
  batches: [List<Int>],
  options: Options,
) {
  require stitched.is_stitching_of(batches, options, (a, b) => a == b)

  claim every i in 0..batches.size - 1 {
    every count: Size {
      lead = stitched.lead_at(batches, i)
      shared = options.ignored_head + count + options.ignored_tail
      step = stitched.positions[i + 1] - stitched.positions[lead]
      if stitch.is_trusted_overlap(
        batches[lead],
        batches[i + 1],
        count,
        options,
        (a, b) => a == b,
      ) {
        stitched.seams[i].overlaps().has(count)
          and step >= batches[lead].size - shared
          and if stitched.seams[i] is :joined(_) { step == batches[lead].size - shared }
      }
    }
  }

  copies_are_interchangeable(stitched, batches, options, (a, b) => a == b)
}
