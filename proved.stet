// This file is only here for its proofs, and the package's users can't import it.
import ./stitch { Options, Stitched }

// A generic function is proved for the tests that it's given. This one can be any relation at all,
// so nothing that's proved relies on it being reflexive, symmetric or transitive.
pub fn join_by_any_test(
  batches: [List<Int>],
  options: Options,
  matching: Set<(Int, Int)>,
) -> Stitched<Int> {
  stitch.join(batches, options, (a, b) => matching.has((a, b)))
}
