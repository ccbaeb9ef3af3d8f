// Polls a feed through a service that sometimes returns an older window, a short reply or nothing.
import random
import stitch { Options, Stitched }
import ./feed { Entry, Poll, garbled, stitch_distinct }

const window = 50

// Returns polls of a feed that gains up to 20 entries each time. One in five is faulty, but has
// no entries or at least 10, and starts within 100 of the latest entry that was polled.
fn faulty_polls(edit rng: random.Rng, count: Int) -> List<Poll> {
  var polls: List<Poll> = [Poll { start: 0, end: window }], latest = 0
  for _ in 1..count {
    older = max(latest - rng.below(window + 1), 0)
    match rng.below(20) {
      0 => polls.push(Poll { start: older, end: older + window })
      1 => polls.push(Poll { start: older, end: older + 10 + rng.below(window - 10) })
      2 => polls.push(Poll { start: latest, end: latest })
      3 => polls.push(Poll { start: older, end: latest + window })
      else => {
        latest += rng.below(21)
        polls.push(Poll { start: latest, end: latest + window })
      }
    }
  }

  polls
}

test "distinct entries come back once each, despite stale, short and empty polls" (seed: Int) {
  var rng = random.new(seed)
  polls = faulty_polls(edit rng, 100)
  options = Options {
    min_overlap: 1 + rng.below(4),
    ignored_head: rng.below(4),
    ignored_tail: rng.below(4),
    look_back: 2 * window,
  }

  stitched = stitch_distinct(polls, options)
  end = polls.map(poll => poll.end).max() else panic("there are no polls")
  expect stitched.items().list() == List.filled_by(end, id => {
    if options.ignored_head <= id < end - options.ignored_tail {
      Entry { id, value: id }
    } else {
      garbled
    }
  })

  var polled_to = window
  for i, seam in stitched.seams {
    poll = polls[i + 1]
    overlap = polled_to - options.ignored_tail - poll.start - options.ignored_head
    if poll.start == poll.end {
      expect seam == :empty and stitched.positions[i + 1] == polled_to
    } else {
      expect seam == if poll.end < polled_to { :stale(overlap) } else { :joined(overlap) }
      expect stitched.positions[i + 1] == poll.start
      polled_to = max(polled_to, poll.end)
    }
  }
}

test "the same polls leave false gaps and repeats with no look-back" {
  var rng = random.new(1)
  stitched = stitch_distinct(faulty_polls(edit rng, 100), Options { min_overlap: 3 })
  expect stitched.seams.has(:possible_gap)
  expect stitched.items().size > Set.of(stitched.items().list()).size
}

test "a seam never compares an item that's further back than the look-back or the lead" {
  var stitched = Stitched<Int>.new(Options { min_overlap: 2, look_back: 10 })
  for start in 0..1000 {
    stitched.add([start, start + 1, start + 2], (a, b) => {
      if a < start + 2 - 10 { panic("{a} is too far back") }
      a == b
    })
  }

  expect stitched.items().size == 1002
}
