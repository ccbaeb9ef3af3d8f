// Draws mixes of adding and taking, and measures what they cost. The test runner counts the work,
// so a seed gives the same figures on any machine.
import random
import runtime
import stitch { Options, Stitched }

// A poll has the entries of the feed that are numbered from `start`.
data Poll { start: Size, size: Size }
type Call = add(Poll) | take_oldest(Size)

// Returns a number from 1 to 2^bits, which is as likely to be small as large.
fn draw_size(edit rng: random.Rng, bits: Int) -> Size { 1 + rng.below(1 << rng.below(bits + 1)) }

fn draw_options(edit rng: random.Rng) -> Options {
  Options {
    min_overlap: 2,
    ignored_head: rng.below(2),
    ignored_tail: rng.below(2),
    look_back: if rng.below(2) == 0 { 0 } else { draw_size(edit rng, 8) },
  }
}

// Starts with a backlog. Each stretch after that only takes, only adds or does both by turns. A few
// of the polls are stale, empty or late.
fn draw_calls(edit rng: random.Rng) -> List<Call> {
  var calls = List<Call>(), end = 0, lead_size = 0
  for stretch in 0..8 {
    adds = stretch == 0 or rng.below(3) == 0
    takes = stretch > 0 and (not adds or rng.below(2) == 0)
    size = 8 + draw_size(edit rng, 12)
    count = draw_size(edit rng, 12)
    for _ in 0..if adds { min(200, 20_000 / size) } else { 200 } {
      if adds {
        shared = if rng.below(30) == 0 { 0 } else { min(4 + rng.below(4), lead_size) }
        calls.push(:add(Poll { start: end - shared, size }))
        (end, lead_size) = (end - shared + size, size)
        if rng.below(30) == 0 {
          calls.push(:add(Poll { start: end - 8, size: 6 * rng.below(2) }))
        }
      }

      if takes { calls.push(:take_oldest(count)) }
    }
  }

  calls
}

fn steps_so_far() -> Int { runtime.read(:test_steps) else panic("steps aren't counted") }

test "takes cost work in proportion to the items taken, however many are left" (seed: Int) {
  var rng = random.new(seed)
  options = draw_options(edit rng)
  var stitched = Stitched<Int>.new(options), spent = 0, allowed = 0
  for call in draw_calls(edit rng) {
    match call {
      :add(poll) => {
        stitched.add(List.filled_by(poll.size, i => poll.start + i), (a, b) => a == b)

        // A later take may have to copy what the next seam can reach.
        allowed += 2 * (poll.size + options.look_back)
      }
      :take_oldest(count) => {
        before = steps_so_far()
        oldest = stitched.take_oldest(count)
        spent += steps_so_far() - before
        allowed += 1000 + 100 * oldest.size
        expect spent <= allowed
      }
    }
  }
}
