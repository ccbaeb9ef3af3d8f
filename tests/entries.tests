// Follows each entry of a feed into the stitched list, under any options and for polls of any size.
import random
import stitch { Options, Stitched }
import ./feed { Entry, Poll, garbled, stitch_distinct, stitch_polls }

fn random_options(edit rng: random.Rng) -> Options {
  Options { min_overlap: 1 + rng.below(4), ignored_head: rng.below(4), ignored_tail: rng.below(4) }
}

// The fewest entries that two polls can share and still have an overlap that's trusted.
fn least_shared(options: Options) -> Int {
  options.ignored_head + options.min_overlap + options.ignored_tail
}

// Returns polls of different sizes, each of which shares at least this many entries with the one
// before. A negative count skips entries.
fn random_polls(edit rng: random.Rng, shared: Int) -> List<Poll> {
  most_new = 1 + rng.below(30)
  var polls: List<Poll> = [Poll { start: 0, end: max(shared, 0) + rng.below(most_new + 1) }]
  for i in 0..rng.below(20) {
    before = polls[i]
    start = before.start + rng.below(before.end - shared - before.start + 1)
    polls.push(Poll { start, end: max(start, before.end) + rng.below(most_new + 1) })
  }

  polls
}

// The same, but for a service that always returns fifty entries.
fn polls_of_fifty(edit rng: random.Rng, shared: Int) -> List<Poll> {
  var polls: List<Poll> = [Poll { start: 0, end: 50 }]
  for i in 1..20 {
    start = polls[i - 1].start + rng.below(50 - shared + 1)
    polls.push(Poll { start, end: start + 50 })
  }

  polls
}

// Returns how many reliable entries polls i and i + 1 both have.
fn true_overlap(polls: [Poll], i: Int, options: Options) -> Int {
  polls[i].end - polls[i + 1].start - options.ignored_head - options.ignored_tail
}

fn captured_ids(polls: [Poll], options: Options) -> List<Int> {
  Set.of(polls.flat_map(poll => poll.reliable_ids(options))).keys().sorted()
}

// Returns the id of each entry in the list, without its repeats.
fn listed_ids(stitched: Stitched<Entry>) -> List<Int> {
  var ids = List<Int>()
  for entry in stitched.items() {
    if entry != garbled { ids.push_unique(entry.id) }
  }

  ids
}

test "distinct entries that are polled often enough come back once each" (seed: Int) {
  var rng = random.new(seed)
  options = random_options(edit rng)
  shared = least_shared(options)
  polls = each(random_polls(edit rng, shared), polls_of_fifty(edit rng, shared))

  stitched = stitch_distinct(polls, options)
  head = List.filled(options.ignored_head, garbled)
  tail = List.filled(options.ignored_tail, garbled)
  entries = captured_ids(polls, options).map(id => Entry { id, value: id })
  expect stitched.items().list() == head + entries + tail
  expect stitched.positions.map(position => Int(position)) == polls.map(poll => poll.start)
  expect stitched.seams.all(seam => seam is :joined(_))
}

test "late, short and empty polls are marked, and lose no entry" (seed: Int) {
  var rng = random.new(seed)
  options = random_options(edit rng)
  polls = each(random_polls(edit rng, -3), polls_of_fifty(edit rng, -50))

  stitched = stitch_distinct(polls, options)
  expect listed_ids(stitched) == captured_ids(polls, options)
  has_edges = polls.any(poll => poll.reliable_ids(options).size < poll.size())
  expect stitched.items().list().has(garbled) == has_edges
  for i, seam in stitched.seams {
    expect (seam is :possible_gap) == (polls[i].end - polls[i + 1].start < least_shared(options))
  }
}

test "a repetitive feed keeps every entry in order, and its true overlaps are reported" (
  seed: Int,
) {
  var rng = random.new(seed)
  options = random_options(edit rng)
  shared = least_shared(options)
  polls = each(random_polls(edit rng, shared), polls_of_fifty(edit rng, shared))

  // One value in this many is a 1, so the feed runs from constant to noisy.
  rarity = 1 + rng.below(8)
  values =
    List.filled_by(polls[polls.size - 1].end, _ => if rng.below(rarity) == 0 { 1 } else { 0 })

  stitched = stitch_polls(polls, options, id => values[id], (a, b) => a == b)
  expect listed_ids(stitched) == captured_ids(polls, options)
  for i, seam in stitched.seams {
    expect match seam {
      :joined(overlap) => overlap == true_overlap(polls, i, options)
      :ambiguous(overlaps) => overlaps.has(true_overlap(polls, i, options))
      :possible_gap | :stale(_) | :empty => false
    }
  }
}

fn is_near(a: Int, b: Int) -> Bool { (a - b).abs() <= 1 }

fn drift(edit reading: Int, edit rng: random.Rng) -> Int {
  reading += rng.below(3) - 1
  reading
}

test "no entry goes missing when its reading drifts within a tolerance" (seed: Int) {
  var rng = random.new(seed)

  // Few runs hide a true overlap and also offer a longer one.
  for _ in 0..20 {
    options = random_options(edit rng)
    polls = random_polls(edit rng, least_shared(options))
    var readings = List.filled_by(polls[polls.size - 1].end, _ => rng.below(2))

    stitched = stitch_polls(polls, options, id => drift(edit readings[id], edit rng), is_near)
    expect listed_ids(stitched) == captured_ids(polls, options)
  }
}

test "a seam that's called joined is in its true place, however the readings drift" (seed: Int) {
  var rng = random.new(seed)
  for _ in 0..20 {
    options = random_options(edit rng)
    polls = random_polls(edit rng, least_shared(options))
    var readings = List.filled_by(polls[polls.size - 1].end, _ => rng.below(4))

    stitched = stitch_polls(polls, options, id => drift(edit readings[id], edit rng), is_near)
    for i, seam in stitched.seams {
      true_step = polls[i + 1].start - polls[i].start
      match seam {
        :joined(_) => expect stitched.positions[i + 1] - stitched.positions[i] == true_step
        :ambiguous(overlaps) => expect overlaps.has(true_overlap(polls, i, options))
        :possible_gap => {}
        :stale(_) | :empty => panic("a poll was set aside with no look-back")
      }
    }
  }
}
