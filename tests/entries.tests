// Follows each entry of a feed into the stitched list, under any options and for polls of any size.
import random
import stitch { Options, Stitched }

// Only the value is compared, so a lost entry can't hide behind another that has the same value.
data Entry { id: Int, value: Int }

// What an ignored edge shows in place of its entry.
const garbled = Entry { id: -1, value: -1 }

// The ids that a poll covers, counting its ignored edges.
data Poll { start: Int, end: Int }

fn random_options(edit rng: random.Rng) -> Options {
  Options { min_overlap: 1 + rng.below(4), ignored_head: rng.below(4), ignored_tail: rng.below(4) }
}

// The fewest entries that two polls can share and still have an overlap that's trusted.
fn least_shared(options: Options) -> Int {
  options.ignored_head + options.min_overlap + options.ignored_tail
}

// Returns polls of different sizes, each of which shares at least this many entries with the one
// before. A negative count skips entries.
fn random_polls(edit rng: random.Rng, shared: Int) -> List<Poll> {
  most_new = 1 + rng.below(30)
  var polls: List<Poll> = [Poll { start: 0, end: max(shared, 0) + rng.below(most_new + 1) }]
  for i in 0..rng.below(20) {
    before = polls[i]
    start = before.start + rng.below(before.end - shared - before.start + 1)
    polls.push(Poll { start, end: max(start, before.end) + rng.below(most_new + 1) })
  }

  polls
}

fn reliable_ids(poll: Poll, options: Options) -> List<Int> {
  ids = List.filled_by(poll.end - poll.start, i => poll.start + i)
  ids.filter(id => poll.start + options.ignored_head <= id < poll.end - options.ignored_tail)
}

fn captured_ids(polls: [Poll], options: Options) -> List<Int> {
  Set.of(polls.flat_map(poll => reliable_ids(poll, options))).keys().sorted()
}

// Adds the polls one at a time, reading each reliable entry's value by its id.
fn stitch_polls(
  polls: [Poll],
  options: Options,
  value_of: fn(Int) -> Int,
  same: pure fn(Int, Int) -> Bool,
) -> Stitched<Entry> {
  var stitched = Stitched<Entry>.new(options)
  for poll in polls {
    var batch = List.filled(poll.end - poll.start, garbled)
    for id in reliable_ids(poll, options) {
      batch[id - poll.start] = Entry { id, value: value_of(id) }
    }

    stitched.add(batch, (a, b) => same(a.value, b.value))
  }

  stitched
}

// Returns the id of each entry in the list, without its repeats.
fn listed_ids(stitched: Stitched<Entry>) -> List<Int> {
  var ids = List<Int>()
  for entry in stitched.items() {
    if entry != garbled { ids.push_unique(entry.id) }
  }

  ids
}

test "distinct entries that are polled often enough come back once each" (seed: Int) {
  var rng = random.new(seed)
  options = random_options(edit rng)
  polls = random_polls(edit rng, least_shared(options))

  stitched = stitch_polls(polls, options, id => id, (a, b) => a == b)
  head = List.filled(options.ignored_head, garbled)
  tail = List.filled(options.ignored_tail, garbled)
  entries = captured_ids(polls, options).map(id => Entry { id, value: id })
  expect stitched.items().list() == head + entries + tail
  expect stitched.positions.map(position => Int(position)) == polls.map(poll => poll.start)
  expect stitched.seams.all(seam => seam is :joined(_))
}

test "late, short and empty polls are marked, and lose no entry" (seed: Int) {
  var rng = random.new(seed)
  options = random_options(edit rng)
  polls = random_polls(edit rng, -3)

  stitched = stitch_polls(polls, options, id => id, (a, b) => a == b)
  expect listed_ids(stitched) == captured_ids(polls, options)
  for i, seam in stitched.seams {
    expect (seam is :possible_gap) == (polls[i].end - polls[i + 1].start < least_shared(options))
  }
}

test "no entry of a repetitive feed goes missing or changes its order" (seed: Int) {
  var rng = random.new(seed)
  options = random_options(edit rng)
  polls = random_polls(edit rng, least_shared(options))

  // One value in this many is a 1, so the feed runs from constant to noisy.
  rarity = 1 + rng.below(8)
  values =
    List.filled_by(polls[polls.size - 1].end, _ => if rng.below(rarity) == 0 { 1 } else { 0 })

  stitched = stitch_polls(polls, options, id => values[id], (a, b) => a == b)
  expect listed_ids(stitched) == captured_ids(polls, options)
  expect stitched.seams.all(seam => seam is not :possible_gap)
}

fn is_near(a: Int, b: Int) -> Bool { (a - b).abs() <= 1 }

fn drift(edit reading: Int, edit rng: random.Rng) -> Int {
  reading += rng.below(3) - 1
  reading
}

test "no entry goes missing when its reading drifts within a tolerance" (seed: Int) {
  var rng = random.new(seed)

  // Few runs hide a true overlap and also offer a longer one.
  for _ in 0..20 {
    options = random_options(edit rng)
    polls = random_polls(edit rng, least_shared(options))
    var readings = List.filled_by(polls[polls.size - 1].end, _ => rng.below(2))

    stitched = stitch_polls(polls, options, id => drift(edit readings[id], edit rng), is_near)
    expect listed_ids(stitched) == captured_ids(polls, options)
  }
}

test "a seam that's called joined is in its true place, however the readings drift" (seed: Int) {
  var rng = random.new(seed)
  for _ in 0..20 {
    options = random_options(edit rng)
    polls = random_polls(edit rng, least_shared(options))
    var readings = List.filled_by(polls[polls.size - 1].end, _ => rng.below(4))

    stitched = stitch_polls(polls, options, id => drift(edit readings[id], edit rng), is_near)
    for i, seam in stitched.seams {
      true_step = polls[i + 1].start - polls[i].start
      true_overlap = polls[i].end - polls[i + 1].start - options.ignored_head - options.ignored_tail
      match seam {
        :joined(_) => expect stitched.positions[i + 1] - stitched.positions[i] == true_step
        :ambiguous(overlaps) => expect overlaps.has(true_overlap)
        :possible_gap => {}
        :stale(_) | :empty => panic("a poll was set aside with no look-back")
      }
    }
  }
}
