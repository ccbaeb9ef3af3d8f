# stitch
Joins consecutive captures of one long list. Polling a service for its latest fifty entries gives batches that overlap by unknown amounts and carry no identifiers. This package finds every way that each batch can continue the one before, and returns one list, each batch's position in it, and a verdict on every seam.

Add it to a Stet project with `stet add PATH/TO/THIS/FOLDER local/stitch`, and then:

```stet
import local/stitch { Options }

fn main() {
  polls: List<List<Text>> = [["a", "b", "c", "d"], ["c", "d", "e", "f"], ["x", "y"]]
  feed = stitch.join(polls, Options { min_overlap: 2 }, (a, b) => a == b)

  Console.print(feed.items.join(" "))  // a b c d e f x y
  for i, seam in feed.seams {
    at = feed.positions[i + 1]
    match seam {
      :joined(_) => {}
      :ambiguous(overlaps) => Console.print("may repeat from {at}: overlaps {overlaps} all fit")
      :possible_gap => Console.print("may be missing entries before {at}")  // before 6
    }
  }
}
```

Each batch has to run in the same direction as the batches do, so if a service lists its newest entry first, reverse each batch. Items can be of any type that owns its data and can be copied, so use Text and not Str. demo/main.stet is a longer example.

## Calls
| Call | What it does |
|-|-|
| `stitch.join(batches, options, same)` | Stitches the batches, and returns a `Stitched`. |
| `stitch.Stitched<T>.new(options)` | Starts with no batches. |
| `stitched.add(batch, same)` | Adds one batch as it arrives, with the result that `join` would give. It keeps the batch until the next one comes. |

`same(earlier, later)` is your equality test. It may look at only some fields, or allow a tolerance. With a tolerance, readings can drift away from the older copies that the list holds. An overlap has to match those copies, and if the two batches as you gave them overlap by less than any that does, the seam is a possible gap.

| Option | Meaning |
|-|-|
| `min_overlap` | The fewest matched items to trust, at least 1. Set it high enough that a match by chance is unlikely, since one looks just like a real overlap. |
| `ignored_head`, `ignored_tail` | How many items at the start and the end of each batch are unreliable, such as a half-written last line. They're never compared and don't count toward an overlap. Both are 0 unless you set them. |

A `Stitched` has `items`, `positions` and `seams`. Item `j` of batch `i` is at `items[positions[i] + j]`, counting its ignored head, and `seams[i]` lies between batches `i` and `i + 1`.

| Verdict | Meaning |
|-|-|
| `:joined(overlap)` | There's one trusted overlap, of this many matched items. |
| `:ambiguous(overlaps)` | There are several, listed from the shortest. That one was used, so the list may repeat items here. |
| `:possible_gap` | There's none. The batch follows the one before, and the ignored edges of both are kept. |

Where batches overlap, an ignored edge gives way to the neighbor's item at that place. Beside a possible gap, and at the two ends of the list, nothing can replace an edge, so those items are still unreliable.

## Speed
A seam costs about one comparison for each item, if items seldom repeat: 200,000 batches of 50 took 0.06 s. Long runs of repeats cost up to half the square of the batch size, since each overlap is tested and none is inferred. Two batches of 20,000 equal numbers took 0.1 s, and two of 200,000 took 14 s.

## What's proved
These are proved of `join`, and after each `add` for a caller who always passes the same test, for any options, on Ints and on Texts, with any equality test at all. The code is the same for other types.
- Every batch, apart from its ignored edges, appears intact at its position: each item there is the batch's own, or one that your test calls the same.
- Each verdict lists exactly the trusted overlaps between a batch and the one before, as that stands in the list. It's ambiguous just when there are several, and a possible gap just when there are none. None is trusted if the two batches as you gave them have a shorter one. For Ints under a true equality, such as `==` or comparing by a key, that's also proved of the two batches as you gave them.
- A possible gap loses nothing: the two batches share no place, and the edges that face each other are kept.
- The positions follow from the verdicts, and every item of the list came from a batch that covers its place.
- For Ints with `==`, if two batches were cut from one feed and truly overlap by enough to trust, that overlap is reported, and they're never put closer together than they were in the feed.
- It always returns and never panics, if your test does likewise. (A `min_overlap` below 1 or a negative edge panics earlier, where you build the `Options`.)

## What's only tested
- That the result agrees with a plain version, on all small cases and on generated ones.
- That polls of a known feed give that feed back, or one that holds all of its entries in order if it's repetitive.
- How a verdict prints, the demo, and large inputs (test/large.stet).
