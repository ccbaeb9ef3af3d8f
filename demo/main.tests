import system { FakeStdout }

test "the demo shows three kinds of seam, and keeps the half-written line before the gap" {
  var stdout = FakeStdout.new()
  with Console = edit stdout { main() }

  printed = stdout.out.utf8_lossy()
  expect printed.contains("03 configure\n04 compile\n05 link\n")
  expect printed.contains("10 test\n11 pack\n12 sign\n")
  expect printed.contains("Poll 1 starts at line 2: joined, with 2 lines matched.")
  expect printed.contains(
    "Poll 4 starts at line 7: ambiguous, since any of [2, 3] lines could match."
  )
  expect printed.contains("Poll 5 starts at line 12: a possible gap")
}
