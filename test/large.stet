// Stitches far more than a poll usually holds, in a built program.
import runtime
import stitch { Options, Stitched }
import tasks

fn check(is_right: Bool, name: Str, started: MonotonicTime) {
  if not is_right { panic("wrong answer for {name}") }
  Console.print("{name}: {Clock.monotonic() - started}")
}

fn check_in_time(is_right: Bool, name: Str, started: MonotonicTime) {
  check(is_right, name, started)
  if Clock.monotonic() - started > 5s { panic("too slow for {name}") }
}

// Only a task that has a memory limit gets an exact count.
fn memory_left() -> Int {
  runtime.read(:memory_left) else panic("memory isn't counted")
}

// Stands in for a caller's store, which has to get each number from 0 in turn.
fn store(numbers: [Int], edit next: Int) {
  for number in numbers {
    if number != next { panic("{number} came out in place of {next}") }
    next += 1
  }
}

// Adds these polls of fifty numbers, five new in each, and takes this many items after each.
fn add_polls(edit stitched: Stitched<Int>, from: Size, to: Size, count: Size, edit next: Int) {
  for poll in from..to {
    stitched.add(List.filled_by(50, i => 5 * poll + i), (a, b) => a == b)
    if count > 0 { store(stitched.take_oldest(count), edit next) }
  }
}

fn poll_without_taking(polls: Size) -> Stitched<Int> {
  var stitched = Stitched<Int>.new(Options { min_overlap: 2 }), next = 0
  add_polls(edit stitched, 0, polls, 0, edit next)
  stitched
}

// Joining and adding.

// Stitches windows of the numbers from 0, each of which starts `step` after the one before.
fn stitch_windows(name: Str, count: Size, window: Size, step: Size) {
  batches = List.filled_by(count, batch => List.filled_by(window, i => batch * step + i))
  options = Options { min_overlap: 3, ignored_head: 1, ignored_tail: 1 }

  started = Clock.monotonic()
  stitched = stitch.join(batches, options, (a, b) => a == b)
  check(
    stitched.items().list() == List.filled_by((count - 1) * step + window, i => i),
    name,
    started,
  )
}

// Adds windows of numbered lines one at a time, as a caller that polls does.
fn add_windows(name: Str, count: Size, window: Size, step: Size) {
  lines = List.filled_by((count - 1) * step + window, i => "line {i}")

  started = Clock.monotonic()
  var stitched = Stitched<Text>.new(Options { min_overlap: 3, ignored_head: 1, ignored_tail: 1 })
  for batch in 0..count {
    stitched.add(lines[batch * step..batch * step + window], (a, b) => a == b)
  }

  check(stitched.items().list() == lines, name, started)
}

// This is the slowest case, since every overlap matches in full.
fn stitch_repeats(name: Str, size: Size) {
  batch = List.filled(size, 7)

  started = Clock.monotonic()
  stitched = stitch.join([batch, batch], Options { min_overlap: 1 }, (a, b) => a == b)
  check(stitched.seams == [:ambiguous(List.filled_by(size, i => Size(i + 1)))], name, started)
}

// Looking back.

// Follows each window with a stale one and an empty one. The list grows long, and a seam's time
// mustn't grow with it.
fn look_back_over_windows(name: Str, count: Size, window: Size, step: Size) {
  var batches = List<List<Int>>()
  for batch in 0..count {
    batches.push(List.filled_by(window, i => batch * step + i))
    batches.push(List.filled_by(window, i => max(batch - 2, 0) * step + i))
    batches.push([])
  }

  options = Options { min_overlap: 3, ignored_head: 1, ignored_tail: 1, look_back: 4 * window }
  feed = List.filled_by((count - 1) * step + window, i => i)

  started = Clock.monotonic()
  check(
    stitch.join(batches, options, (a, b) => a == b).items().list() == feed,
    "{name}, joined",
    started,
  )

  restarted = Clock.monotonic()
  var stitched = Stitched<Int>.new(options)
  for batch in batches { stitched.add(batch, (a, b) => a == b) }
  check(stitched.items().list() == feed, "{name}, added", restarted)
}

// Setting a batch aside mustn't copy the lead or the list, even once some items have been taken.
fn set_aside_after_long_lead(name: Str, size: Size, taken: Size, count: Size) {
  started = Clock.monotonic()
  var stitched = Stitched<Int>.new(Options { min_overlap: 2, look_back: 10 }), next = 0
  stitched.add(List.filled_by(size, i => i), (a, b) => a == b)
  store(stitched.take_oldest(taken), edit next)
  for _ in 0..count { stitched.add([size - 5, size - 4], (a, b) => a == b) }
  check(
    next == taken
      and stitched.items().size == size - taken
      and stitched.seams.all(seam => seam == :stale(5)),
    name,
    started,
  )
}

// This is the slowest case for a look-back, since every place that it reaches matches in full.
fn look_back_over_repeats(name: Str, size: Size, window: Size) {
  batches: List<List<Int>> = [List.filled(size, 7), List.filled(window, 7)]

  started = Clock.monotonic()
  stitched = stitch.join(batches, Options { min_overlap: 1, look_back: size }, (a, b) => a == b)
  check(stitched.seams == [:ambiguous(List.filled_by(size, i => Size(i + 1)))], name, started)
}

// Taking the oldest items.

// Takes five items after each poll but the first, so that the list stays at fifty.
fn take_behind_polls(name: Str) {
  started = Clock.monotonic()
  var stitched = poll_without_taking(1), next = 0
  add_polls(edit stitched, 1, 1_000_000, 5, edit next)
  check(
    next == 4_999_995
      and stitched.taken == next
      and stitched.items().list() == List.filled_by(50, i => 4_999_995 + i)
      and stitched.positions.last() == 4_999_995
      and stitched.seams.all(seam => seam == :joined(45)),
    name,
    started,
  )
}

// Takes all that it can after each poll. Every other one is stale, and matches only taken items.
fn take_everything(name: Str, count: Size) {
  options = Options { min_overlap: 3, ignored_head: 1, ignored_tail: 1, look_back: 200 }

  started = Clock.monotonic()
  var stitched = Stitched<Int>.new(options), next = 0
  for poll in 0..count {
    start = 5 * if poll % 2 == 0 { poll } else { max(poll - 20, 0) }
    stitched.add(List.filled_by(50, i => start + i), (a, b) => a == b)
    store(stitched.take_oldest(Int.max_value()), edit next)
  }

  check(stitched.items().list() == [next] and next == 5 * (count - 2) + 49, name, started)
}

fn take_in_pages(name: Str, polls: Size, page_size: Size) {
  var stitched = poll_without_taking(polls), next = 0
  total = 5 * polls + 45

  started = Clock.monotonic()
  loop {
    page = stitched.take_oldest(page_size)
    if page.size != min(page_size, total - next) { panic("a page had {page.size} items") }
    if page.is_empty() { break }
    store(page, edit next)
  }

  check_in_time(next == total and stitched.items().is_empty(), name, started)
}

// The list never gets shorter, so every take leaves 15 million items.
fn take_behind_long_list(name: Str) {
  var stitched = poll_without_taking(3_000_000), next = 0

  started = Clock.monotonic()
  add_polls(edit stitched, 3_000_000, 4_000_000, 5, edit next)
  check_in_time(
    next == 5_000_000
      and stitched.items().list() == List.filled_by(15_000_045, i => 5_000_000 + i)
      and stitched.positions.last() == 19_999_995,
    name,
    started,
  )
}

// Takes all but 10,000 of a long list's numbers, and goes on polling. Their memory has to be freed.
fn free_in_pages(name: Str) {
  started = Clock.monotonic()
  is_right = tasks.isolated(limits: tasks.Limits { memory: 1 << 30 }, () => {
    var stitched = poll_without_taking(3_000_000), next = 0
    at_first = memory_left()
    for _ in 0..1499 { store(stitched.take_oldest(10_000), edit next) }
    store(stitched.take_oldest(45), edit next)
    if memory_left() - at_first < 8 * next { panic("the taken items' memory wasn't freed") }
    if stitched.items().list() != List.filled_by(10_000, i => 14_990_045 + i) { return false }

    // Each poll may cost its position and its verdict.
    after_pages = memory_left()
    add_polls(edit stitched, 3_000_000, 4_000_000, 5, edit next)
    if after_pages - memory_left() > 33_000_000 { panic("the later polls kept too much memory") }
    stitched.items().list() == List.filled_by(10_000, i => 19_990_045 + i)
  })

  check_in_time(is_right, name, started)
}

fn main() {
  stitch_windows("200,000 batches of 50", 200_000, 50, 20)
  stitch_windows("5 batches of 2,000,000", 5, 2_000_000, 500_000)
  add_windows("50,000 polls of 50 lines", 50_000, 50, 20)
  stitch_repeats("2 batches of 20,000 equal items", 20_000)
  look_back_over_windows("300,000 polls of 50, a third each stale and empty", 100_000, 50, 20)
  set_aside_after_long_lead("200,000 stale polls after a batch of 2,000,000", 2_000_000, 0, 200_000)
  look_back_over_repeats("200 equal items, looking back over 1,000,000", 1_000_000, 200)
  take_behind_polls("1,000,000 polls of 50, taking 5 after each")
  take_everything("500,000 polls of 50, half of them stale, taking all after each", 500_000)
  set_aside_after_long_lead("the same, with half of it taken", 2_000_000, 1_000_000, 200_000)
  take_in_pages("the items of 3,000,000 polls, in pages of 1,000", 3_000_000, 1000)
  take_in_pages("the items of 100,000 polls, one item at a time", 100_000, 1)
  take_behind_long_list("1,000,000 polls after 3,000,000 with no take, taking 5 after each")
  free_in_pages("4,000,000 polls, taking all but 10,000 items in pages")
}
