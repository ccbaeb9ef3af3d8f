part of stitch

// A verdict stays right when the next batch replaces an ignored tail in the list.
proof fn tail_is_ignored<T: Exact>(
  seam: Seam,
  listed: [T],
  replaced: [T],
  previous: [T],
  batch: [T],
  options: Options,
  same: pure fn(T, T) -> Bool,
) {
  require is_safe_verdict(seam, listed, previous, batch, options, same)
  require listed.size == replaced.size
  require every j in 0..listed.size - options.ignored_tail { identical(listed[j], replaced[j]) }

  claim is_safe_verdict(seam, replaced, previous, batch, options, same)

  prove every count: Size {
    is_trusted_overlap(listed, batch, count, options, same)
      == is_trusted_overlap(replaced, batch, count, options, same)
  }

  prove has_hidden_overlap(listed, previous, batch, options, same)
    == has_hidden_overlap(replaced, previous, batch, options, same)
}
