// These make the package's calls for the theorems, on any type and with any test.
part of proved

// Adds the last of these batches to a stitching of the others.
fn add_next<T: Owned + Copy>(
  edit stitched: Stitched<T>,
  batches: [List<T>],
  options: Options,
  same: pure fn(T, T) -> Bool,
) {
  require batches.size > 0
  proved require stitched.is_stitching_of(batches[..batches.size - 1], options, same)

  claim stitched.is_stitching_of(batches, options, same)

  last = batches.size - 1
  stitched.add(batches[last], same)
}

// Joins some batches, and then follows these steps. Returns all that came out, in the order that it
// came, and what's left. It also returns what the same batches give to a caller who never takes.
fn poll_and_take<T: Owned + Copy>(
  first: [List<T>],
  steps: [Step<T>],
  options: Options,
  same: pure fn(T, T) -> Bool,
) -> (List<T>, Stitched<T>, Stitched<T>) {
  claim terminates
  claim hides_nothing(result.0, result.1, result.2)

  var whole = stitch.join(first, options, same)
  var rest = whole, stored = List<T>()
  for step in steps {
    // The two stay ready to give the same answers, and no batch replaces an item that was taken.
    invariant rest.is_rest_of(whole) and identical(stored[..], whole.listed()[..rest.taken])

    match step {
      :add(batch) => {
        spec rest_before = rest
        spec whole_before = whole
        rest.add(batch, same)
        whole.add(batch, same)
        proof stitch.taking_changes_no_answer(rest_before, rest, whole_before, whole, batch, same)
      }
      :take_oldest(count) => stored.append(rest.take_oldest(count))
    }
  }

  (stored, rest, whole)
}
