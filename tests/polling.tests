// Polls a feed whose true contents are known, and judges the stitched list against them.
import random
import stitch { Options, Seam, Stitched }

const window = 50
const options = Options { min_overlap: 3, ignored_head: 1, ignored_tail: 2 }
const ignored = options.ignored_head + options.ignored_tail

// The most entries that can arrive between two polls whose overlap is still trusted.
const longest_safe_step = window - ignored - options.min_overlap

// What an ignored edge shows in place of its entry.
const garbled = -1

// Returns where each of 20 polls starts in the feed.
fn poll_starts(edit rng: random.Rng, longest_step: Int) -> List<Int> {
  var starts: List<Int> = [0]
  for i in 1..20 { starts.push(starts[i - 1] + rng.below(longest_step + 1)) }
  starts
}

fn feed_size(starts: [Int]) -> Int { starts[starts.size - 1] + window }

fn stitch_polls(feed: [Int], starts: [Int]) -> Stitched<Int> {
  var stitched = Stitched<Int>.new(options)
  for start in starts {
    batch = List.filled_by(window, i => {
      if options.ignored_head <= i < window - options.ignored_tail {
        feed[start + i]
      } else {
        garbled
      }
    })

    stitched.add(batch, (a, b) => a == b)
  }

  stitched
}

fn appear_in_order(wanted: [Int], items: [Int]) -> Bool {
  var found = 0
  for item in items {
    if wanted.get(found) == item { found += 1 }
  }

  found == wanted.size
}

test "distinct entries that are polled often enough come back exactly" (seed: Int) {
  var rng = random.new(seed)
  starts = poll_starts(edit rng, longest_safe_step)
  feed = List.filled_by(feed_size(starts), i => i)

  stitched = stitch_polls(feed, starts)
  expect stitched.items().list() == [garbled] + feed[1..feed.size - 2] + [garbled, garbled]
  expect stitched.positions.map(position => Int(position)) == starts
  expect stitched.seams.all(seam => seam is :joined(_))
}

test "a possible gap is marked exactly where a poll came too late" (seed: Int) {
  var rng = random.new(seed)
  starts = poll_starts(edit rng, 2 * window)
  feed = List.filled_by(feed_size(starts), i => i)

  stitched = stitch_polls(feed, starts)
  for i, seam in stitched.seams {
    expect (seam is :possible_gap) == (starts[i + 1] - starts[i] > longest_safe_step)
  }

  captured = starts.flat_map(start => copy feed[start + 1..start + window - 2])
  expect Set.of(stitched.items().list()) == Set.of(captured + [garbled])
}

test "in a repetitive feed, the true overlap is reported and no entry goes missing" (seed: Int) {
  var rng = random.new(seed)
  starts = poll_starts(edit rng, longest_safe_step)
  feed = List.filled_by(feed_size(starts), _ => if rng.below(8) == 0 { 1 } else { 0 })

  stitched = stitch_polls(feed, starts)
  for i, seam in stitched.seams {
    true_overlap = window - (starts[i + 1] - starts[i]) - ignored
    expect match seam {
      :joined(overlap) => overlap == true_overlap
      :ambiguous(overlaps) => overlaps.has(true_overlap)
      :possible_gap | :stale(_) | :empty => false
    }
  }

  expect appear_in_order(feed[1..feed.size - 2], stitched.items().list())
}
