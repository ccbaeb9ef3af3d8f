#!/bin/sh
# Installs and uses the package from other projects, as README.md says to. A dependency's guards are
# proved from less than a project's own are, so no other check here can tell whether that works.
# It runs in the package's folder.
set -eu

package=$PWD
work=$(mktemp -d)
trap 'rm -rf "$work"' EXIT

fail() {
  echo "In the project \"${PWD##*/}\", $1" >&2
  cat "$work/log" >&2
  exit 1
}

new_project() {
  stet new "$work/$1" tool empty > /dev/null
  cd "$work/$1"
}

# Runs a command of stet's, which has to pass with no error.
passes() {
  stet "$@" > "$work/log" 2>&1 || fail "stet $1 exited with $?:"
  if grep -q -e 'error:' -e 'NOT PROVED' "$work/log"; then fail "stet $1 printed an error:"; fi
  grep -q "^$1: passed" "$work/log" || fail "stet $1 didn't say that it passed:"
}

# Builds and runs the project's program, which has to print just these lines.
prints() {
  passes build
  tmp/main > "$work/log" 2>&1 || fail "the program exited with $?:"
  printf '%s\n' "$@" | cmp -s - "$work/log" || fail "the program printed something else:"
}

# The install step and the examples are read from README.md, so that those are what's tested.
install_as_in_readme() {
  name=$(sed -n 's|.*`stet add PATH/TO/THIS/FOLDER \([^`]*\)`.*|\1|p' "$package/README.md")
  passes add "$package" "$name"
}

# Writes the example with this number, or else the first.
write_readme_example() {
  awk -v n="${1:-1}" '/^```$/ && seen == n { exit } seen == n; /^```stet$/ { seen++ }' \
    "$package/README.md" > src/main.stet
}

# Gives another value to one of the names in the example's main.
set_value() {
  sed "s/^\(  $1\(: [^=]*\)* = \).*/\1$2/" src/main.stet > "$work/main.stet"
  mv "$work/main.stet" src/main.stet
}

run_readme_example() {
  prints "a b c d e f x y" "may be missing entries before 6"
}

new_project install_first
install_as_in_readme
write_readme_example
run_readme_example

new_project example_first
write_readme_example
install_as_in_readme
run_readme_example

write_readme_example 2
prints "[1, 2, 3, 4, 5, 6, 7]" "[joined (overlap 2), stale (overlap 5), empty, joined (overlap 2)]"

write_readme_example 3
prints "store a b c" "store d e" "store f" "6 taken, g left"

idle='["ok", "ok", "pay", "ok", "ok", "sh?"]'
set_value polls "[$idle, $idle, $idle]"
prints "store ok ok pay ok ok" \
  "may repeat entries" "store pay ok ok" \
  "may repeat entries" "store pay ok ok" \
  "11 taken, sh? left"

# People copy the polling loop, so it's also run on drawn feeds, as a function.
sed -e 's/^fn main() {$/fn main() {}\
\
fn plain_loop(polls: [List<Text>], options: Options) {/' \
  -e '/^  polls: /d' -e 's/(Options {.*})/(options)/' src/main.stet > "$work/plain_loop.stet"
cp "$work/plain_loop.stet" src/main.stet
cat > src/main.tests << 'END'
import random
import system { FakeStdout }

// Returns what the loop printed for each poll.
fn loop_reports(polls: [List<Text>], options: Options) -> List<List<Text>> {
  var stdout = FakeStdout.new()
  with Console = edit stdout { plain_loop(polls, options) }

  var reports = List<List<Text>>(), report = List<Text>()
  for line in stdout.out.utf8_lossy().lines() {
    report.push(line)
    if line.starts_with("store") { reports.push(report.take()) }
  }

  reports
}

test "the loop stores just the new entries unless it warns, and only warns of a doubt" (seed: Int) {
  var rng = random.new(seed)
  options = Options { min_overlap: 2, ignored_tail: 1, look_back: 12 * rng.below(2) }
  kinds = 1 + rng.below(6)
  feed = List.filled_by(60, _ => "{rng.below(kinds)}")

  // Each poll keeps up with the one before, apart from the last, which shares nothing.
  var ends: List<Int> = [6]
  for i in 0..10 { ends.push(ends[i] + rng.below(5)) }
  var polls = ends.map(end => copy feed[end - 6..end] + ["?"])
  polls.push(["x", "y", "?"])

  reports = loop_reports(polls, options)
  seams = stitch.join(polls, options, (a, b) => a == b).seams
  for i, seam in seams {
    report = reports[i + 1]
    expect report.has("may repeat entries") == (seam is :ambiguous(_))
    expect report.has("may be missing entries") == (seam is :possible_gap)
    if report.size == 1 { expect report[0] == "store {feed[ends[i]..ends[i + 1]].join(" ")}" }
  }
}
END
passes test --thorough

# A poller that restarts goes on where it stopped.
new_project resuming
install_as_in_readme
write_readme_example 4
prints "store a b c d" "restart" "store e f"

set_value options 'Options { min_overlap: 2, ignored_tail: 1 }'
set_value before '[["a", "b", "c", "d?"]]'
set_value after '[["b", "c", "d", "e", "f?"]]'
prints "store a b c" "restart" "store d e"

set_value after '[["x", "y", "z?"]]'
prints "store a b c" "restart" "may be missing entries" "store d? x y"

# On drawn polls, it has to do just what the polling loop does if that never stops.
sed -n '/^fn plain_loop/,$p' "$work/plain_loop.stet" >> src/main.stet
cat > src/main.tests << 'END'
import random
import system { FakeStdout }

// Returns the warnings, and each store that had entries, in order.
fn reports(stdout: FakeStdout) -> List<Text> {
  printed = stdout.out.utf8_lossy()
  printed.lines()
    .filter(line => line.starts_with("may") or (line.starts_with("store") and line != "store "))
    .map(line => "{line}")
}

// An ambiguous poll that's set aside seldom matters, so it takes many draws to meet one that does.
test "restarts change nothing that's stored, and no warning" (seed: Int) {
  var rng = random.new(seed)
  for _ in 0..50 { expect_no_change(edit rng) }
}

fn expect_no_change(edit rng: random.Rng) {
  options = Options {
    min_overlap: 1 + rng.below(3),
    ignored_head: rng.below(3),
    ignored_tail: rng.below(3),
    look_back: rng.below(2) * rng.below(25),
  }

  // Some polls are stale, short, empty or late, and some feeds are repetitive.
  kinds = 1 + rng.below(1 << rng.below(7))
  feed = List.filled_by(60, _ => "{rng.below(kinds)}")
  polls = List.filled_by(16, i => {
    start = max(2 * i - rng.below(8), 0)
    size = if rng.below(8) == 0 { 0 } else { rng.below(20) }
    List.filled_by(size, j => {
      is_reliable = options.ignored_head <= j < size - options.ignored_tail
      if is_reliable { feed[start + j] } else { "?{i}" }
    })
  })

  var unbroken = FakeStdout.new(), restarted = FakeStdout.new()
  with Console = edit unbroken { plain_loop(polls, options) }
  with Console = edit restarted {
    var saved: List<Text>? = none, done = 0
    while done < polls.size {
      run = polls[done..].first_items(rng.below(4))
      run_poller(run, options, edit saved)
      done += run.size
    }
  }

  expect reports(restarted) == reports(unbroken)
}
END
passes test --thorough

# The package's guards are proved again for each of a user's types and tests.
new_project other_types
install_as_in_readme
cat > src/main.stet << 'END'
must not panic

import local/stitch { Options, Stitched }

data Post { words: Text, likes: Int }

fn use_every_call<T: Owned + Copy>(batch: List<T>, same: pure fn(T, T) -> Bool) {
  options = Options { min_overlap: 1 }
  var joined = stitch.join([batch, batch], options, same)
  joined.add(batch, same)

  var added = Stitched<T>.new(options)
  added.add(joined.items().list(), same)
  added.add(batch, same)
  Console.print("{added.items().size} {added.seams}")

  oldest = joined.take_oldest(Int.max_value())
  joined.add(batch, same)
  Console.print("{oldest.size} taken, {joined.items().size} left")

  items = added.items()
  var count = items.as_slice()?.size else 0
  for place, _ in items {
    if items.get(place) is some(_) and count > 0 { count -= 1 }
  }

  if count > 0 or items.last() is none { Console.print("an item couldn't be read") }
}

fn look_back() {
  options = Options { min_overlap: 2, look_back: 10 }
  var feed = stitch.join<Int>([[1, 2, 3], []], options, (a, b) => a == b)
  feed.add([1, 2], (a, b) => a == b)
  Console.print("{feed.items().size} {feed.seams}")
}

fn main() {
  use_every_call<Int>([1, 2, 3], (a, b) => a == b)
  use_every_call<F64>([1.0, 5.0], (a, b) => (a - b).abs() <= 0.5)
  use_every_call<Text>(["a", "a"], (a, b) => b.starts_with(a))
  use_every_call<Post>([Post { words: "hi", likes: 0 }], (a, b) => a.words == b.words)
  look_back()
}
END
passes prove
prints "3 [joined (overlap 3)]" "3 taken, 0 left" \
  "2 [joined (overlap 2)]" "2 taken, 0 left" \
  "5 [ambiguous (overlaps [1, 2])]" "4 taken, 1 left" \
  "1 [joined (overlap 1)]" "1 taken, 0 left" \
  "3 [empty, stale (overlap 3)]"
