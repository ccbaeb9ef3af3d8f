// Draws mixes of adding and taking, and measures what they cost. The test runner counts work and
// memory, so the figures don't depend on how busy the machine is.
import random
import runtime
import stitch { Options, Stitched }
import tasks
import ./feed { Poll }

type Call = add(Poll) | take_oldest(Size)

// Returns a number from 1 to 2^bits, which is as likely to be small as large.
fn draw_size(edit rng: random.Rng, bits: Int) -> Size { 1 + rng.below(1 << rng.below(bits + 1)) }

fn draw_options(edit rng: random.Rng) -> Options {
  Options {
    min_overlap: 2,
    ignored_head: rng.below(2),
    ignored_tail: rng.below(2),
    look_back: if rng.below(2) == 0 { 0 } else { draw_size(edit rng, 8) },
  }
}

// Starts with a backlog. Each stretch after that only takes, only adds or does both by turns, and
// its polls keep their size or dwindle. A few of them are stale, empty or late.
fn draw_calls(edit rng: random.Rng) -> List<Call> {
  var calls = List<Call>(), end = 0, lead_size = 0
  for stretch in 0..8 {
    adds = stretch == 0 or rng.below(3) == 0
    takes = stretch > 0 and (not adds or rng.below(2) == 0)
    dwindles = rng.below(3) == 0
    most_shared = 3 + draw_size(edit rng, 12)
    count = draw_size(edit rng, 14)
    var size = 8 + draw_size(edit rng, 12)
    for _ in 0..if adds { min(200, 20_000 / size) * (1 + 3 * Int(dwindles)) } else { 200 } {
      if adds {
        shared = if rng.below(30) == 0 { 0 } else { min(most_shared, min(size, lead_size)) }
        calls.push(:add(Poll { start: end - shared, end: end - shared + size }))
        (end, lead_size) = (end - shared + size, size)
        if dwindles { size = max(size * 3 / 4, 9) }
        if rng.below(30) == 0 {
          calls.push(:add(Poll { start: end - 8, end: end - 8 + 6 * rng.below(2) }))
        }
      }

      if takes { calls.push(:take_oldest(count)) }
    }
  }

  calls
}

fn steps_so_far() -> Int { runtime.read(:test_steps) else panic("steps aren't counted") }

test "takes cost work in proportion to the items taken, however many are left" (seed: Int) {
  var rng = random.new(seed)
  options = draw_options(edit rng)
  var stitched = Stitched<Int>.new(options), spent = 0, allowed = 0
  for call in draw_calls(edit rng) {
    match call {
      :add(poll) => {
        stitched.add(poll.ids(), (a, b) => a == b)

        // A later take may have to copy what the next seam can reach.
        allowed += 2 * (poll.size() + options.look_back)
      }
      :take_oldest(count) => {
        before = steps_so_far()
        oldest = stitched.take_oldest(count)
        spent += steps_so_far() - before
        allowed += 1000 + 100 * oldest.size
        expect spent <= allowed
      }
    }
  }
}

// Only a task that has a memory limit gets an exact count.
fn memory_left() -> Int {
  runtime.read(:memory_left) else panic("memory isn't counted")
}

// Makes the calls on items of one type, and checks the memory in use after each. `bytes_of` gives
// what an entry's item needs, with all that it owns.
fn expect_small_memory<T: Owned + Copy + Equal>(
  calls: [Call],
  options: Options,
  item_for: concurrent fn(Int) -> T,
  bytes_of: fn(Int) -> Int,
) {
  // `totals[at]` is what the list's items before that position need.
  polls = calls.filter_map(call => if call is :add(poll) { poll.ids() } else { none })
  var totals: List<Int> = [0]
  for at, number in stitch.join(polls, options, (a, b) => a == b).items() {
    totals.push(totals[at] + bytes_of(number))
  }

  most_over = tasks.isolated(limits: tasks.Limits { memory: 1 << 30 }, () => {
    at_first = memory_left()
    var stitched = Stitched<T>.new(options), lead_size = 0, over = 0
    for call in calls {
      match call {
        :add(poll) => {
          stitched.add(poll.ids().map(number => item_for(number)), (a, b) => a == b)
          if stitched.seams.last() is not some(:stale(_) | :empty) { lead_size = poll.size() }
        }
        :take_oldest(count) => { _ = stitched.take_oldest(count) }
      }

      // Those left, the lead and the look-back with its edges all end where the list does.
      end = stitched.taken + stitched.items().size
      sizes = [stitched.items().size, lead_size, min(options.look_back + 2, end)]
      needed = sizes.sum(size => totals[end] - totals[end - size])

      // In a test, a position and a verdict take 40 bytes, in lists that may be only half full.
      allowed = 6 * needed + 80 * stitched.positions.size + 1000
      over = max(over, at_first - memory_left() - allowed)
    }

    over
  })

  expect most_over == 0
}

test "numbers keep a small multiple of the memory that's needed, whatever the counts" (seed: Int) {
  var rng = random.new(seed)
  options = draw_options(edit rng)
  expect_small_memory(draw_calls(edit rng), options, number => number, _ => 8)
}

// Long texts come in runs, so a few that were taken can outweigh many that are left.
test "texts keep a small multiple of the memory that's needed, whatever the counts" (seed: Int) {
  var rng = random.new(seed)
  options = draw_options(edit rng)
  run = draw_size(edit rng, 12)
  expect_small_memory(
    draw_calls(edit rng),
    options,
    number => "{number}".pad_end(text_size(number, run)),
    number => 24 + text_size(number, run),
  )
}

fn text_size(number: Int, run: Size) -> Size {
  if number / run % 8 == 0 { 2000 } else { 16 }
}
