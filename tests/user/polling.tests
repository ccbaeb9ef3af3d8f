// Tests README.md's polling loop, which test/readme_loops.sh puts beside this as polling.stet.
import random
import system { FakeStdout }

pub fn printed_by_loop(polls: [List<Text>], options: Options) -> Text {
  var stdout = FakeStdout.new()
  with Console = edit stdout { store_polls(polls, options) }
  stdout.out.utf8_lossy()
}

// Returns what the loop printed for each poll.
fn loop_reports(polls: [List<Text>], options: Options) -> List<List<Text>> {
  printed = printed_by_loop(polls, options)
  var reports = List<List<Text>>(), report = List<Text>()
  for line in printed.lines() {
    report.push(line)
    if line.starts_with("store") { reports.push(report.take()) }
  }

  reports
}

test "the loop warns each time that a poll with nothing new repeats entries" {
  idle: List<Text> = ["ok", "ok", "pay", "ok", "ok", "sh?"]
  printed = printed_by_loop([idle, idle, idle], Options { min_overlap: 2, ignored_tail: 1 })
  expect printed.lines() == [
    "store ok ok pay ok ok",
    "may repeat entries",
    "store pay ok ok",
    "may repeat entries",
    "store pay ok ok",
    "11 taken, sh? left",
  ]
}

test "the loop stores just the new entries unless it warns, and only warns of a doubt" (seed: Int) {
  var rng = random.new(seed)
  options = Options { min_overlap: 2, ignored_tail: 1, look_back: 12 * rng.below(2) }
  kinds = 1 + rng.below(6)
  feed = List.filled_by(60, _ => "{rng.below(kinds)}")

  // Each poll keeps up with the one before, apart from the last, which shares nothing.
  var ends: List<Int> = [6]
  for i in 0..10 { ends.push(ends[i] + rng.below(5)) }
  var polls = ends.map(end => copy feed[end - 6..end] + ["?"])
  polls.push(["x", "y", "?"])

  reports = loop_reports(polls, options)
  seams = stitch.join(polls, options, (a, b) => a == b).seams
  for i, seam in seams {
    report = reports[i + 1]
    expect report.has("may repeat entries") == (seam is :ambiguous(_))
    expect report.has("may be missing entries") == (seam is :possible_gap)
    if report.size == 1 {
      expect report[0] == "store {feed[ends[i]..ends[i + 1]].join(" ")}"
    }
  }
}
