part of proved

// Whether `rest` is `all` with no trace of batch i.
spec fn is_without(rest: Stitched<Int>, all: Stitched<Int>, i: Int) -> Bool {
  0 < i < all.positions.size
    and rest.is_ready_like(all)
    and rest.positions == all.positions.without(i)
    and rest.seams == all.seams.without(i - 1)
}

// Adding the same batch to both keeps that true.
fn add_to_both(
  edit all: Stitched<Int>,
  edit rest: Stitched<Int>,
  i: Size,
  batch: List<Int>,
  same: pure fn(Int, Int) -> Bool,
) {
  claim all.is_added_to(old all, batch, same) and rest.is_added_to(old rest, batch, same)
  claim if is_without(old rest, old all, i) { is_without(rest, all, i) } by {
    still_without(old rest, rest, old all, all, i, batch, same)
  }

  all.add(batch, same)
  rest.add(batch, same)
}

proof fn still_without(
  rest_before: Stitched<Int>,
  rest: Stitched<Int>,
  all_before: Stitched<Int>,
  all: Stitched<Int>,
  i: Size,
  batch: [Int],
  same: pure fn(Int, Int) -> Bool,
) {
  require is_without(rest_before, all_before, i)
  require rest.is_added_to(rest_before, batch, same), all.is_added_to(all_before, batch, same)

  claim is_without(rest, all, i)

  stitch.adding_has_one_answer(rest_before, rest, all_before, all, batch, same)
}
