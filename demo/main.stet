// A program that uses the package. It polls a build log for its latest five lines, of which the
// last may be only half written.
import stitch { Options, Seam }

fn describe(seam: Seam) -> Text {
  match seam {
    :joined(overlap) => "joined, with {overlap} lines matched"
    :ambiguous(overlaps) => "ambiguous, since any of {overlaps} lines could match"
    :possible_gap => "a possible gap, so lines may be missing"
    :stale(overlap) => "stale, since it starts {overlap} lines back and has nothing new"
    :empty => "empty"
  }
}

fn main() {
  polls: List<List<Text>> = [
    ["start", "fetch", "unpack", "configure", "comp"],
    ["unpack", "configure", "compile", "link", "wai"],
    ["compile", "link", "waiting", "waiting", "wa"],
    ["link", "waiting", "waiting", "waiting", "w"],
    ["waiting", "waiting", "waiting", "test", "pack"],
    ["sign", "upload", "verify", "announce", "done"],
  ]

  log = stitch.join(polls, Options { min_overlap: 2, ignored_tail: 1 }, (a, b) => a == b)
  for line_number, line in log.items() { Console.print("{line_number.zero_pad(2)} {line}") }

  for i, seam in log.seams {
    Console.print("Poll {i + 1} starts at line {log.positions[i + 1]}: {describe(seam)}.")
  }
}
