// Compares the package with a plain version that's written from SPEC.md, README.md and NOTES.md.
// That one slides whole batches along each other, and shares no code with the package.
import random
import stitch { Items, Options, Seam, Stitched }

// Only the letter is compared, so the tags show which copy of an item was kept.
data Item { letter: Int, batch: Int, index: Int }
data Answer { items: List<Item>, positions: List<Int>, seams: List<Seam> }

// An equality test on the letters 0 to 2, with a bit for each pair, so that any test can be tried.
type Matching = Int where 0 <= it < 512

const equal: Matching = 0b100_010_001
const within_one: Matching = 0b110_111_011
const at_most: Matching = 0b100_110_111  // The earlier letter is no greater than the later.

fn matches(matching: Matching, earlier: Item, later: Item) -> Bool {
  ((matching >> (3 * earlier.letter + later.letter)) & 1) == 1
}

fn is_reliable(batch: [Item], index: Int, options: Options) -> Bool {
  options.ignored_head <= index < batch.size - options.ignored_tail
}

// Returns how many reliable items face each other when `later` starts at this offset in `earlier`,
// or none if some of them differ.
fn matched_at(
  earlier: [Item],
  later: [Item],
  offset: Int,
  options: Options,
  matching: Matching,
) -> Int? {
  var matched = 0
  for index, item in later {
    if is_reliable(later, index, options) and is_reliable(earlier, offset + index, options) {
      if not matches(matching, earlier[offset + index], item) { return none }
      matched += 1
    }
  }

  matched
}

// Returns the offset and the matched count of each way to continue `earlier`, the latest first.
fn continuations(
  earlier: [Item],
  later: [Item],
  options: Options,
  matching: Matching,
) -> List<(Int, Size)> {
  var found = List<(Int, Size)>()
  for offset in reverse 0..earlier.size {
    if offset + later.size < earlier.size { continue }
    matched = matched_at(earlier, later, offset, options, matching) else continue
    if matched >= options.min_overlap { found.push((offset, matched)) }
  }

  found
}

// Each place in the list shows the first reliable item that covers it. If there's none, it shows
// an ignored head before an ignored tail, the earliest of the heads and the latest of the tails.
fn paint(batches: [List<Item>], positions: [Int], options: Options) -> List<Item> {
  var places = Map<Int, Item>()
  for i, batch in batches {
    for j, item in batch { places[positions[i] + j] = item }
  }

  for i, batch in reverse batches {
    for j, item in batch.first_items(options.ignored_head) { places[positions[i] + j] = item }
  }

  for i, batch in reverse batches {
    for j, item in batch {
      if is_reliable(batch, j, options) { places[positions[i] + j] = item }
    }
  }

  List.filled_by(places.size, at => places.get(at) else panic("the batches leave a hole"))
}

fn reliable_count(batch: [Item], options: Options) -> Int {
  List.filled_by(batch.size, j => j).count(j => is_reliable(batch, j, options))
}

// Returns the offset from the lead and the size of each longer overlap, the latest first. `run` is
// the list since its last possible gap.
fn longer_overlaps(
  run: [Item],
  lead: [Item],
  batch: [Item],
  options: Options,
  matching: Matching,
) -> List<(Int, Size)> {
  var found = List<(Int, Size)>(), k = 0
  for at in reverse 0..run.size {
    if not is_reliable(run, at, options) { continue }
    k += 1
    is_longer = k > reliable_count(lead, options) or k > reliable_count(batch, options)
    if k > options.look_back or not is_longer { continue }

    offset = at - options.ignored_head
    matched = matched_at(run, batch, offset, options, matching) else continue
    if matched >= options.min_overlap { found.push((offset - (run.size - lead.size), k)) }
  }

  found
}

fn plain_join(batches: [List<Item>], options: Options, matching: Matching) -> Answer {
  var positions = List<Int>(), seams = List<Seam>()

  // The batches that weren't set aside, and where the last possible gap is.
  var kept = List<List<Item>>(), kept_at = List<Int>(), gap_at = 0
  for i, batch in batches {
    if i == 0 {
      positions.push(0)
      kept.push(batch)
      kept_at.push(0)
      continue
    }

    listed = paint(kept, kept_at, options)
    if batch.is_empty() and options.look_back > 0 {
      positions.push(listed.size)
      seams.push(:empty)
      continue
    }

    lead = kept[kept.size - 1]
    lead_at = kept_at[kept.size - 1]
    longer = longer_overlaps(listed[gap_at..], lead, batch, options, matching)
    found = (continuations(lead, batch, options, matching) + longer).sorted_by(way => way.1)

    // As README.md says, the latest is only used if it also fits the copies that are in the list.
    fitting = continuations(listed[lead_at..], batch, options, matching) + longer
    is_stale = found.first() is some(way) and way.1 > reliable_count(batch, options)
    (offset, seam) = match found {
      [only] if is_stale => (only.0, Seam.stale(only.1))
      [only] if fitting.has(only) => (only.0, Seam.joined(only.1))
      [] | [_] => (lead.size, Seam.possible_gap)
      [latest, ..] => {
        past_reliable = lead.size - options.ignored_tail - options.ignored_head
        (
          if fitting.has(latest) { latest.0 } else { past_reliable },
          Seam.ambiguous(found.map(way => way.1)),
        )
      }
    }

    positions.push(lead_at + offset)
    seams.push(seam)
    if seam is :possible_gap { gap_at = listed.size }
    if not is_stale {
      kept.push(batch)
      kept_at.push(lead_at + offset)
    }
  }

  Answer { items: paint(kept, kept_at, options), positions, seams }
}

fn tagged(letters: [List<Int>]) -> List<List<Item>> {
  List.filled_by(letters.size, batch => {
    List.filled_by(letters[batch].size, index => Item {
      letter: letters[batch][index],
      batch,
      index,
    })
  })
}

// Joining and adding both have to give the plain version's answer, and a batch that's set aside
// has to change nothing.
fn expect_agreement(letters: [List<Int>], options: Options, matching: Matching = equal) {
  batches = tagged(letters)
  stitched = stitch.join(batches, options, (a, b) => matches(matching, a, b))
  expected = plain_join(batches, options, matching)
  expect stitched.seams == expected.seams
  expect stitched.positions.map(position => Int(position)) == expected.positions
  expect stitched.items().list() == expected.items

  var added = Stitched<Item>.new(options)
  for batch in batches { added.add(batch, (a, b) => matches(matching, a, b)) }
  expect added.items().list() == stitched.items().list()
  expect added.positions == stitched.positions and added.seams == stitched.seams

  for i in 1..batches.size {
    if is_set_aside(stitched.seams[i - 1], batches[i], options) {
      rest = stitch.join(left_out(batches, i), options, (a, b) => matches(matching, a, b))
      expect rest.items().list() == stitched.items().list()
      expect rest.positions == left_out(stitched.positions, i)
      expect rest.seams == left_out(stitched.seams, i - 1)
    }
  }
}

fn is_set_aside(seam: Seam, batch: [Item], options: Options) -> Bool {
  match seam {
    :stale(_) | :empty => true
    :ambiguous(overlaps) => overlaps[0] > reliable_count(batch, options)
    :joined(_) | :possible_gap => false
  }
}

fn left_out<T: Owned + Copy>(all: [T], i: Int) -> List<T> { copy all[..i] + all[i + 1..] }

// Returns every list of up to `longest` letters, from an alphabet of this size.
fn all_words(alphabet: Int, longest: Int) -> List<List<Int>> {
  var words = List<List<Int>>()
  for size in 0..=longest {
    for digits in 0..alphabet.pow(size) {
      words.push(List.filled_by(size, i => digits / alphabet.pow(i) % alphabet))
    }
  }

  words
}

test "every pair of short batches agrees with the plain version" {
  options = Options {
    min_overlap: each(1, 2),
    ignored_head: each(0..3),
    ignored_tail: each(0..3),
    look_back: each(0, 3, 5),
  }

  words = all_words(2, 5)
  for first in words {
    for second in words { expect_agreement([first, second], options) }
  }
}

test "every three very short batches agree with the plain version" {
  options = Options {
    min_overlap: 1,
    ignored_head: each(0, 1),
    ignored_tail: each(0, 1),
    look_back: each(0, 2, 9),
  }

  words = all_words(2, 3)
  for first in words {
    for second in words {
      for third in words { expect_agreement([first, second, third], options) }
    }
  }
}

// Three batches are the fewest in which the list's copies can differ from the batch before.
test "every three very short batches agree under a tolerance, and under a one-way test" {
  matching = each(within_one, at_most)
  options = Options {
    min_overlap: 1,
    ignored_head: each(0, 1),
    ignored_tail: each(0, 1),
    look_back: each(0, 2, 9),
  }

  words = all_words(3, 2).map(word => {
    List.filled(options.ignored_head, 0) + word + List.filled(options.ignored_tail, 2)
  })

  for first in words {
    for second in words {
      for third in words { expect_agreement([first, second, third], options, matching) }
    }
  }
}

// With only two letters, batches often overlap, and often in several ways.
type Letter = Int where 0 <= it <= 1
type Few = Int where 0 <= it <= 2

test "many batches agree with the plain version" (
  batches: List<List<Letter>>,
  extra: Few,
  ignored_head: Few,
  ignored_tail: Few,
) {
  for look_back in [0, 4, Int.max_value()] {
    options = Options { min_overlap: 1 + extra, ignored_head, ignored_tail, look_back }
    expect_agreement(batches.map(batch => batch.map(letter => Int(letter))), options)
  }
}

test "many batches agree with the plain version under any test of three letters" (seed: Int) {
  var rng = random.new(seed)
  options = Options {
    min_overlap: 1 + rng.below(3),
    ignored_head: rng.below(3),
    ignored_tail: rng.below(3),
  }

  batches = List.filled_by(8, _ => List.filled_by(rng.below(12), _ => rng.below(3)))
  for matching in [within_one, at_most, rng.below(512), rng.below(512) | equal] {
    expect_agreement(batches, options, matching)
    expect_agreement(batches, Options { ..options, look_back: 1 + rng.below(30) }, matching)
  }
}

// Returns how many of the list's items no later batch can replace.
fn settled_count(batches: [List<Item>], answer: Answer, options: Options) -> Int {
  var can_be_continued = false
  for i, batch in batches {
    if i == 0 or not is_set_aside(answer.seams[i - 1], batch, options) {
      can_be_continued = reliable_count(batch, options) >= options.min_overlap
    }
  }

  answer.items.size - if can_be_continued { options.ignored_tail } else { 0 }
}

fn expect_every_reading(items: Items<Item>, expected: [Item]) {
  expect items.size == expected.size and items.last() == expected.last()
  for place in -1..=expected.size { expect items.get(place) == expected.get(place) }
  if items.as_slice() is some(all) { expect all == expected }

  var unread = items
  for place, item in expected {
    expect unread.list() == expected[place..]
    expect unread.next() == item
  }

  expect unread.next() is none
}

// Joins the first few batches and adds the rest. Once it has i batches, it takes each of counts[i].
// The plain version never takes, so its list has to be what came out and then what's left.
fn expect_agreement_while_taking(
  letters: [List<Int>],
  joined: Int,
  counts: [List<Int>],
  options: Options,
  matching: Matching,
) {
  batches = tagged(letters)
  var stitched = stitch.join(batches[..joined], options, (a, b) => matches(matching, a, b))
  var stored = List<Item>()
  for done in joined..=batches.size {
    if done > joined {
      stitched.add(batches[done - 1], (a, b) => matches(matching, a, b))
    }

    expected = plain_join(batches[..done], options, matching)
    for count in counts[done] {
      oldest = stitched.take_oldest(count)
      settled = settled_count(batches[..done], expected, options)
      expect oldest.size == min(count, settled - stored.size)
      stored.extend(oldest)
    }

    expect stitched.taken == stored.size
    expect stored + stitched.items().list() == expected.items
    expect_every_reading(stitched.items(), expected.items[stored.size..])
    if stored.is_empty() { expect stitched.items().as_slice() is not none }
    expect stitched.seams == expected.seams
    expect stitched.positions.map(position => Int(position)) == expected.positions
  }
}

test "taking changes no answer for any three very short batches" {
  options = Options {
    min_overlap: 1,
    ignored_head: each(0, 1),
    ignored_tail: each(0, 1),
    look_back: each(0, 2, 9),
  }

  counts = List.filled(4, List.filled(1, each(1, 9)))
  words = all_words(2, 3)
  for first in words {
    for second in words {
      for third in words {
        expect_agreement_while_taking([first, second, third], 1, counts, options, equal)
      }
    }
  }
}

test "taking any counts at any times changes no answer, under any test" (seed: Int) {
  var rng = random.new(seed)
  for matching in [equal, within_one, at_most, rng.below(512), rng.below(512) | equal] {
    for look_back in [0, 1 + rng.below(20), Int.max_value()] {
      options = Options {
        min_overlap: 1 + rng.below(3),
        ignored_head: rng.below(3),
        ignored_tail: rng.below(3),
        look_back,
      }

      // The polls are cut from one feed, so that runs grow long, and some are stale or short.
      feed = List.filled_by(60, _ => rng.below(3))
      batches = List.filled_by(12, i => {
        start = max(3 * i - rng.below(8), 0)
        copy feed[start..start + rng.below(16)]
      })

      most = 1 + rng.below(30)
      counts = List.filled_by(13, _ => List.filled_by(rng.below(3), _ => rng.below(most + 1)))
      expect_agreement_while_taking(batches, rng.below(5), counts, options, matching)
    }
  }
}
