// Tests README.md's resuming poller, which test/readme_loops.sh puts beside this as resuming.stet.
import random
import system { FakeStdout }
import ./polling { printed_by_loop }

const one_at_the_tail = Options { min_overlap: 2, ignored_tail: 1 }

// Starts the poller once for each of these lists of polls.
fn printed_by_poller(runs: [List<List<Text>>], options: Options) -> Text {
  var stdout = FakeStdout.new(), saved: List<Text>? = none
  with Console = edit stdout {
    for polls in runs { run_poller(polls, options, edit saved) }
  }

  stdout.out.utf8_lossy()
}

test "a poller that restarts goes on where it stopped" {
  printed =
    printed_by_poller([[["a", "b", "c", "d?"]], [["b", "c", "d", "e", "f?"]]], one_at_the_tail)
  expect printed == "store a b c\nstore d e\n"
}

test "a poller that was down for too long warns of a possible gap" {
  printed = printed_by_poller([[["a", "b", "c", "d?"]], [["x", "y", "z?"]]], one_at_the_tail)
  expect printed == "store a b c\nmay be missing entries\nstore d? x y\n"
}

test "a poller that saved an empty lead warns of a possible gap, unlike one that never ran" {
  options = Options { ..one_at_the_tail, look_back: 8 }
  polls: List<List<Text>> = [["a", "b", "c?"]]
  one_empty_poll: List<List<Text>> = [[]]
  expect reports(printed_by_poller([one_empty_poll, polls], options))
    == ["may be missing entries", "store a b"]
  expect reports(printed_by_poller([polls], options)) == ["store a b"]
}

// Returns the warnings, and each store that had entries, in order.
fn reports(printed: Str) -> List<Text> {
  printed.lines()
    .filter(line => line.starts_with("may") or (line.starts_with("store") and line != "store "))
    .map(line => "{line}")
}

// An ambiguous poll that's set aside seldom matters, so it takes many draws to meet one that does.
test "restarts change nothing that's stored, and no warning" (seed: Int) {
  var rng = random.new(seed)
  for _ in 0..50 { expect_no_change(edit rng) }
}

fn expect_no_change(edit rng: random.Rng) {
  options = Options {
    min_overlap: 1 + rng.below(3),
    ignored_head: rng.below(3),
    ignored_tail: rng.below(3),
    look_back: rng.below(2) * rng.below(25),
  }

  // Some polls are stale, short, empty or late, and some feeds are repetitive.
  kinds = 1 + rng.below(1 << rng.below(7))
  feed = List.filled_by(60, _ => "{rng.below(kinds)}")
  polls = List.filled_by(16, i => {
    start = max(2 * i - rng.below(8), 0)
    size = if rng.below(8) == 0 { 0 } else { rng.below(20) }
    List.filled_by(size, j => {
      is_reliable = options.ignored_head <= j < size - options.ignored_tail
      if is_reliable { feed[start + j] } else { "?{i}" }
    })
  })

  var runs = List<List<List<Text>>>(), done = 0
  while done < polls.size {
    run = polls[done..].first_items(rng.below(4))
    runs.push(run)
    done += run.size
  }

  expect reports(printed_by_poller(runs, options)) == reports(printed_by_loop(polls, options))
}
