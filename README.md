# stitch
Joins consecutive captures of one long list. Polling a service for its latest fifty entries gives batches that overlap by unknown amounts and carry no identifiers. This package finds every way that each batch can continue the one before, and returns one list, each batch's position in it, and a verdict on every seam.

Add it to a Stet project with `stet add PATH/TO/THIS/FOLDER local/stitch`, and then:

```stet
import local/stitch { Options }

fn main() {
  polls: List<List<Text>> = [["a", "b", "c", "d"], ["c", "d", "e", "f"], ["x", "y"]]
  feed = stitch.join(polls, Options { min_overlap: 2 }, (a, b) => a == b)

  Console.print(feed.items.join(" "))  // a b c d e f x y
  for i, seam in feed.seams {
    at = feed.positions[i + 1]
    match seam {
      :joined(_) | :stale(_) | :empty => {}
      :ambiguous(overlaps) => Console.print("may repeat from {at}: overlaps {overlaps} all fit")
      :possible_gap => Console.print("may be missing entries before {at}")  // before 6
    }
  }
}
```

Each batch has to run in the same direction as the batches do, so if a service lists its newest entry first, reverse each batch. Items can be of any type that owns its data and can be copied, so use Text and not Str. demo/main.stet is a longer example.

## Calls
| Call | What it does |
|-|-|
| `stitch.join(batches, options, same)` | Stitches the batches, and returns a `Stitched`. |
| `stitch.Stitched<T>.new(options)` | Starts with no batches. |
| `stitched.add(batch, same)` | Adds one batch as it arrives, with the result that `join` would give. It keeps the batch until the next one comes. |

`same(earlier, later)` is your equality test. It may look at only some fields, or allow a tolerance.

| Option | Meaning |
|-|-|
| `min_overlap` | The fewest matched items to trust, at least 1. Set it high enough that a match by chance is unlikely, since one looks just like a real overlap. |
| `ignored_head`, `ignored_tail` | How many items at the start and the end of each batch are unreliable, such as a half-written last line. They're never compared and don't count toward an overlap. Both are 0 unless you set them. |

A `Stitched` has `items`, `positions` and `seams`. Item `j` of batch `i` is at `items[positions[i] + j]`, counting its ignored head, and `seams[i]` lies between batches `i` and `i + 1`.

| Verdict | Meaning |
|-|-|
| `:joined(overlap)` | There's one trusted overlap, of this many matched items. |
| `:ambiguous(overlaps)` | There are several, listed from the shortest. That one was used if it could be, so the list may repeat items here. |
| `:possible_gap` | There's none that can be used. The batch follows the one before, and the ignored edges of both are kept. |

Where batches overlap, an ignored edge gives way to the neighbor's item at that place. Beside a possible gap, and at the two ends of the list, nothing can replace an edge, so those items are still unreliable.

### With a tolerance
Overlaps are found between the two batches as you gave them. But the list keeps the first copy of each item, and later readings can drift too far from that to pass your test. If the shortest overlap doesn't fit the list's copies, no overlap is used, and the list repeats the items that the batches share. The seam is then a possible gap if that was its only overlap. If it has several, it's ambiguous and lists them all, as usual.

## What these choices cost
- **An ambiguous seam uses its shortest overlap.** So a feed of equal entries grows on every poll, even if nothing is new. With a minimum of 1, four polls of [7, 7, 7] give nine items.
- **An overlap below the minimum isn't listed, and doesn't make a seam ambiguous.** So if that's the true one, a longer chance match is called joined, and entries are lost with no warning. With a minimum of 2, the feed [1, 7, 7, 7, 2] polled as [1, 7, 7] and [7, 7, 2] comes back as [1, 7, 7, 2].
- **Ignored edges are kept beside a possible gap and at the list's two ends.** So the list can hold unreliable items there, such as a half-written line, and nothing in `items` marks them.
- **A lone overlap that doesn't fit the list's copies is a possible gap.** So the verdict doesn't tell drift from a real gap, and the shared items repeat. With a minimum of 1 and numbers the same if within 1, one entry read as [10], [11] and [12] gives [10, 12], with a possible gap before the 12.
- **An empty or very short poll isn't skipped over.** A batch with fewer reliable items than the minimum has a possible gap on each side, and its neighbors' shared items appear twice. [1, 2, 3], [] and [2, 3, 4] give [1, 2, 3, 2, 3, 4], though nothing was missed.

## Speed
A seam costs one to three comparisons for each item, if items seldom repeat: 200,000 batches of 50 took 0.06 s. Long runs of repeats cost up to half the square of the batch size, since each overlap is tested and none is inferred. Two batches of 20,000 equal numbers took 0.1 s, and two of 200,000 took 14 s.

## What's proved
These are proved for any options, on Ints and on Texts, with any equality test at all. They hold of what `join` returns. They also hold after every `add`, whether you began with `Stitched.new` or with `join`, as long as you pass the same test each time.
- Every batch, apart from its ignored edges, appears intact at its position: each item there is the batch's own, or one that your test calls the same. Where reliable items overlap, the list has the first copy.
- A seam is ambiguous just when its two batches, as you gave them, have several trusted overlaps, and it lists exactly those. It's joined just when they have only one, and that fits the list's copies too. Otherwise it's a possible gap.
- A possible gap loses nothing: the two batches share no place, and the edges that face each other are kept.
- Each batch is placed by its shortest overlap, or by none if that doesn't fit the list's copies. Every item of the list came from a batch that covers its place.
- `join` and `add` always return and never panic, if your test does likewise. (A `min_overlap` below 1 or a negative edge panics earlier, where you build the `Options`. That's checked at run time.)

For a caller who polls, `add` never changes an earlier position or verdict, and the only items that it can replace are the last `ignored_tail` of the list. That holds even if the test changes between calls.

These are proved on Ints:
- No entry goes missing, under any test, for `join` and `add` alike. If a batch's true overlap is long enough to trust and passes your test, or its seam is a possible gap, then each of its new reliable entries has a place of its own in the list, in order.
- So with `==`, if every poll of a feed truly overlaps the one before by enough to trust, the list holds the whole stretch that was polled, in order, apart from the edges at its two ends.
- Under a true equality, such as `==` or comparing by a key, each verdict of `join` lists exactly the trusted overlaps between the two batches as you gave them.
- With `==`, if the batches were cut from one feed, and one truly continues the one before by enough to trust, `join` reports that overlap, and never puts them closer together than they were in the feed.

### Where the proofs stop
- A batch with no true overlap to trust can still match by chance. It's then joined or ambiguous, and entries can go missing. Only a higher `min_overlap` makes that less likely.
- An ambiguous seam may repeat entries, and so may a possible gap.
- Other item types run the same code, but the claims aren't proved for them here. To prove them for yours, claim `is_stitching_of` on a function that calls the package, as proved.stet does.
- Running out of memory isn't covered, and nor is how long a call takes.

## What's only tested
- That the result agrees with a plain version, on all small cases and on generated ones, under true equalities, tolerances and one-way tests, with and without ignored edges. That covers which of two ignored items is kept where they fall on one place.
- That a feed of distinct entries comes back with no repeats if it's polled often enough, and has a possible gap just where a poll came too late.
- That a joined seam is in its true place when polls come often enough and readings drift within a tolerance.
- The rules above, on bytes and records.
- That your test is never given an ignored edge.
- That the package installs into a new project, and that the example above then runs as shown (test/install.sh).
- How a verdict prints, the demo, and large inputs (test/large.stet).
