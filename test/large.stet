// Stitches far more than a poll usually holds, in a built program.
import stitch { Options, Stitched }

fn check(is_right: Bool, name: Str, started: MonotonicTime) {
  if not is_right { panic("wrong answer for {name}") }
  Console.print("{name}: {Clock.monotonic() - started}")
}

// Stitches windows of the numbers from 0, each of which starts `step` after the one before.
fn stitch_windows(name: Str, count: Size, window: Size, step: Size) {
  batches = List.filled_by(count, batch => List.filled_by(window, i => batch * step + i))
  options = Options { min_overlap: 3, ignored_head: 1, ignored_tail: 1 }

  started = Clock.monotonic()
  stitched = stitch.join(batches, options, (a, b) => a == b)
  check(stitched.items == List.filled_by((count - 1) * step + window, i => i), name, started)
}

// Adds windows of numbered lines one at a time, as a caller that polls does.
fn add_windows(name: Str, count: Size, window: Size, step: Size) {
  lines = List.filled_by((count - 1) * step + window, i => "line {i}")

  started = Clock.monotonic()
  var stitched = Stitched<Text>.new(Options { min_overlap: 3, ignored_head: 1, ignored_tail: 1 })
  for batch in 0..count {
    stitched.add(lines[batch * step..batch * step + window], (a, b) => a == b)
  }

  check(stitched.items == lines, name, started)
}

// This is the slowest case, since every overlap matches in full.
fn stitch_repeats(name: Str, size: Size) {
  batch = List.filled(size, 7)

  started = Clock.monotonic()
  stitched = stitch.join([batch, batch], Options { min_overlap: 1 }, (a, b) => a == b)
  check(stitched.seams == [:ambiguous(List.filled_by(size, i => Size(i + 1)))], name, started)
}

fn main() {
  stitch_windows("200,000 batches of 50", 200_000, 50, 20)
  stitch_windows("5 batches of 2,000,000", 5, 2_000_000, 500_000)
  add_windows("50,000 polls of 50 lines", 50_000, 50, 20)
  stitch_repeats("2 batches of 20,000 equal items", 20_000)
}
