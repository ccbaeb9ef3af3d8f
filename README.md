# stitch
This package joins consecutive captures of one long list. Polling a service for its latest fifty entries gives batches that overlap by unknown amounts and carry no identifiers. The package finds every way that each batch can continue the one before. It returns one list, each batch's position in it, and a verdict wherever two batches meet, which warns you if entries may be missing or repeated.

## Getting started
Make a project with `stet new myapp tool empty`, or use one that you have. In its folder, run `stet add PATH/TO/THIS/FOLDER local/stitch`, put this in src/main.stet, and run `stet run`.

<!-- example: joining -->
```stet
import local/stitch { Options }

fn main() {
  polls: List<List<Text>> = [["a", "b", "c", "d"], ["c", "d", "e", "f"], ["x", "y"]]
  feed = stitch.join(polls, Options { min_overlap: 2 }, (a, b) => a == b)

  Console.print(feed.items().list().join(" "))
  for i, seam in feed.seams {
    at = feed.positions[i + 1]
    match seam {
      :joined(_) | :stale(_) | :empty => {}
      :ambiguous(overlaps) => Console.print("may repeat from {at}: overlaps {overlaps} all fit")
      :possible_gap => Console.print("may be missing entries before {at}")
    }
  }
}
```

It prints:

```text
a b c d e f x y
may be missing entries before 6
```

You give `join` the batches in order, the smallest overlap to trust, and your equality test. Each batch has to run in the same direction as the batches do, so reverse each one if a service lists its newest entry first. Items can be of any type that owns its data and can be copied, so use Text and not Str.

For a program that keeps polling, copy the loop under [Polling](#polling) or [Resuming after a restart](#resuming-after-a-restart).

## Words used here
- A batch's **reliable** items are all but its **ignored edges**, which are a few items at its start and end that you choose not to compare, such as a half-written last line. By default, every item is reliable.
- An **overlap** of k puts a batch's first reliable item on the k-th reliable item from the list's end. It's **trusted** if the reliable items match wherever they meet, and at least `min_overlap` of them do.
- The **look-back** is how far back in the list to search for a batch that's out of date. By default, there's none.
- With a look-back, a batch is **set aside** if it's empty or ends before the list does. It gets a position and a verdict, but adds nothing and replaces nothing.
- A batch's **lead** is the latest earlier batch that wasn't set aside, which is usually the batch before.
- A **seam** is where a batch meets its lead. It gets one of these verdicts:

| Verdict | Meaning |
|-|-|
| `:joined(overlap)` | There's one trusted overlap, and the batch reaches the list's end. |
| `:ambiguous(overlaps)` | There are several, listed from the shortest, so the list may repeat entries here. |
| `:possible_gap` | There's none that can be used, so entries may be missing here. The whole batch follows its lead. |
| `:stale(overlap)` | There's one, but the batch ends before the list does, so it's set aside. |
| `:empty` | The batch has no items, and is set aside. Its position is the list's end at that time. |

## What's proved
These rules are proved for any options, on Ints and on Texts, with any equality test. They hold whether you `join` the batches or `add` them one at a time, as long as you pass the same test each time. You can take the oldest items out as you go, and "the list" then means those that you took, followed by those that are left.

- Every batch, apart from its ignored edges, appears intact at its position: each item there is the batch's own, or one that your test calls the same.
- Every item of the list came from a batch that covers its place. Where reliable items overlap, the list has the first copy.
- Each batch is placed by its shortest overlap, or by none if that doesn't fit the list's copies. No overlap reaches past the list's first reliable item or across a possible gap.
- A seam with several trusted overlaps is ambiguous, and lists exactly those. A seam with just one is joined or stale, as the table says, if that one fits the list's copies. With a look-back, a batch with no items is called empty. Every other seam is a possible gap.
- A possible gap loses nothing: the batch and its lead share no place, and the edges that face each other are kept.
- Taking changes no answer. The list, the positions and the verdicts are those of a caller who never took, so no item is lost, or comes out twice or out of order. `taken` counts those that came out.
- A take returns no more than its count. It returns fewer only if at most `ignored_tail` items are left, or `taken` is at its limit.
- `add` never changes an earlier position or verdict, and can only replace the list's last `ignored_tail` items. A batch that's set aside leaves the list as it was. These hold even if your test changes between calls.
- Given numbers that are in range, `join`, `add` and `take_oldest` always return and never panic, if your test does likewise and memory doesn't run out.

These rules are proved on Ints only. In them, a poll **keeps up** with another if it starts no earlier, ends no earlier, and shares at least `min_overlap` reliable entries with it.

- If a batch's true overlap is one of its seam's trusted overlaps, or the seam is a possible gap, then each of its new reliable entries is in the list, in order.
- So with `==`, if every poll keeps up with the one before, the list has every entry that was polled, in order, apart from the edges at its two ends. There may be repeats among them.
- With `==`, if a poll keeps up with its lead, `join` reports their true overlap, and never puts the two closer together than they were in the feed.
- Under a true equality, such as `==` or comparing by a key, `join` only reports a possible gap where there's no trusted overlap at all.
- If `add` sets a batch aside, the list and every other batch's position and verdict are just as if you'd left it out.
- With no look-back, nothing is set aside, and a batch's only overlaps are those with the batch before.
- `items()` gives just the items that are left, in order, whether by `size` and `get`, a `for`, `as_slice` or `list`. Of those, only `list` allocates memory.

Other item types run the same code. To prove the rules on the list and the verdicts for yours, claim `is_stitching_of` on a function that joins or adds, as tests/user/own_claim.stet does. That claim is false once an item has been taken.

No proof can tell a chance match from a real overlap, so read the [Limits](#limits) too.

## What's only tested
- The result agrees with a plain version, on all small cases and on generated ones, under many options and equality tests. That covers which of two ignored items is kept where they fall on one place.
- The rules above hold on bytes and records, and a batch that `join` sets aside changes nothing.
- A feed of distinct entries comes back with no repeats if it's polled often enough, and has a possible gap just where a poll came too late. With a look-back, stale, short and empty polls add no repeat or gap to it, and each has its true position.
- A joined seam is in its true place when polls come often enough, even if your test allows a tolerance and readings drift within it.
- Your test is never given an ignored edge.
- A take leaves an ignored tail only if a later batch could replace it.
- Takes keep to the bounds on time and memory under [Costs](#costs), and millions of polls give the right list.
- `is_empty`, `last`, printing a verdict and the demo work, and `as_slice` gives a slice if you've never taken.
- The package installs into a new project, the examples here run as shown, and a minimum or a count that's out of range panics where you give it.
- The polling loop warns at every ambiguous seam and possible gap. With `==`, the resuming poller stores and warns just as one that never stopped.

## Calls and options
| Call | What it does |
|-|-|
| `stitch.join(batches, options, same)` | Stitches the batches, and returns a `Stitched`. |
| `stitch.Stitched<T>.new(options)` | Starts with no batches. |
| `stitched.add(batch, same)` | Adds one batch as it arrives, with the result that `join` would give. |
| `stitched.take_oldest(count)` | Takes up to `count` of the oldest items out of the list, and returns them in order. |
| `stitched.items()` | Lends you the items that are left, without a copy. |

`same(earlier, later)` is your equality test. It may look at only some fields, or allow a tolerance.

| Option | Meaning |
|-|-|
| `min_overlap` | The fewest matched items to trust. Set it high enough that a match by chance is unlikely. |
| `ignored_head`, `ignored_tail` | How many items to ignore at the start and the end of each batch. Both are 0 unless you set them. Where batches overlap, an ignored item gives way to the neighbor's item at that place. |
| `look_back` | How many reliable items from the list's end to search for a batch's start. It's 0 unless you set it. |

A `Stitched` has the fields `positions`, `seams` and `taken`. `seams[i]` is the verdict on batch `i + 1`. Positions count from the first item ever listed, so item `j` of batch `i`, counting its ignored head, is at place `positions[i] + j - taken` of `items()`. That's negative for an item that you've taken, and even a new batch can start at one.

| To get | Write |
|-|-|
| How many items are left | `stitched.items().size`, or `is_empty()` |
| An item by its place, from 0 | `stitched.items().get(place)`, or `last()`. Each returns none if there's no such item. |
| All of them, in order | `for item in stitched.items()`, or `for place, item in stitched.items()`. It's an iterator, so it has `map`, `any` and the like too. |
| All of them as a slice | `stitched.items().as_slice()`, which may be none once you've taken. A tight loop is faster over this. |
| A copy, as a List | `stitched.items().list()` |

## Looking back
A real service sometimes returns an older window, or a reply that's cut short or empty. With no look-back, each of those makes a false possible gap, and repeats.

<!-- example: looking_back -->
```stet
import local/stitch { Options }

fn main() {
  polls: List<List<Int>> = [[1, 2, 3, 4], [3, 4, 5, 6], [2, 3, 4, 5], [], [5, 6, 7]]
  feed = stitch.join(polls, Options { min_overlap: 2, look_back: 8 }, (a, b) => a == b)

  Console.print("{feed.items().list()}")
  Console.print("{feed.seams}")
}
```

It prints:

```text
[1, 2, 3, 4, 5, 6, 7]
[joined (overlap 2), stale (overlap 5), empty, joined (overlap 2)]
```

A batch's overlaps with its lead are always found, by comparing the two as you gave them. The look-back adds each longer overlap up to `look_back`, which is one that's more than the lead's count of reliable items or the batch's. Those are judged by the list's copies. If the overlap used is more than the batch's count, the batch is set aside even at an ambiguous seam, so a position can be lower than the one before.

To choose a look-back, add the size of your largest poll to the most entries that a stale reply can lag by. For polls of 50 that can be 100 entries behind, use 150. A look-back of 1 only sets empty polls aside.

## Polling
A poller that runs for months can move entries to its own store as it goes, so that the list doesn't keep them all. You can take at any time, whether you began with `join` or with `add`.

<!-- example: polling -->
```stet
import local/stitch { Options, Stitched }

fn store_polls(polls: [List<Text>], options: Options) {
  var feed = Stitched<Text>.new(options)
  for poll in polls {
    feed.add(poll, (a, b) => a == b)
    if feed.seams.last() is some(seam) {
      match seam {
        :joined(_) | :stale(_) | :empty => {}
        :ambiguous(_) => Console.print("may repeat entries")
        :possible_gap => Console.print("may be missing entries")
      }
    }

    entries = feed.take_oldest(feed.items().size)
    Console.print("store {entries.join(" ")}")
  }

  // The last ignored tail stays in the list, so read it when you stop for good.
  Console.print("{feed.taken} taken, {feed.items().list().join(" ")} left")
}

fn main() {
  // The last line of each poll may be only half written.
  polls: List<List<Text>> = [["a", "b", "c", "d?"], ["b", "c", "d", "e", "f?"], ["d", "e", "f", "g"]]
  store_polls(polls, Options { min_overlap: 2, ignored_tail: 1 })
}
```

It prints:

```text
store a b c
store d e
store f
6 taken, g left
```

A take leaves the list's ignored tail for as long as a later batch could replace it. With no `ignored_tail`, you can take every item.

## Resuming after a restart
A new `Stitched` has nothing to judge its first poll by, so the loop above would store old entries again, with no warning. To resume, save the end of the list along with each poll's entries. When you start again, add what you saved as the first batch, and throw away what you can take of it, since that's stored already.

<!-- example: resuming -->
```stet
import local/stitch { Options, Stitched }

// `saved` stands for a value in your store, which is none until the first poll ever.
fn run_poller(polls: [List<Text>], options: Options, edit saved: List<Text>?) {
  var feed = Stitched<Text>.new(options), recent = List<Text>()
  if saved is some(end) {
    recent = end
    feed.add(recent, (a, b) => a == b)
    _ = feed.take_oldest(recent.size)
  }

  edges = options.ignored_head + options.ignored_tail
  for poll in polls {
    // What's left in the list is an ignored tail, which this poll may replace.
    settled = recent.size - feed.items().size
    feed.add(poll, (a, b) => a == b)

    // Keep all that the next poll can reach. A poll that's set aside changes nothing.
    var keep = max(poll.size, options.look_back + edges)
    if feed.seams.last() is some(seam) {
      match seam {
        :joined(_) => {}
        :stale(_) | :empty => continue
        :ambiguous(overlaps) => {
          Console.print("may repeat entries")
          if overlaps[0] > poll.size - edges { continue }
        }
        :possible_gap => {
          Console.print("may be missing entries")
          keep = poll.size
        }
      }
    }

    recent = (recent[..settled] + feed.items().list()).last_items(keep)
    entries = feed.take_oldest(feed.items().size)

    // Write these two in one transaction.
    Console.print("store {entries.join(" ")}")
    saved = copy recent
  }
}

fn main() {
  options = Options { min_overlap: 2, ignored_tail: 1, look_back: 8 }
  before: List<List<Text>> = [["a", "b", "c", "d", "e?"], ["a", "b", "c?"], []]
  after: List<List<Text>> = [["c", "d", "e", "f", "g?"]]

  var saved: List<Text>? = none
  run_poller(before, options, edit saved)
  Console.print("restart")
  run_poller(after, options, edit saved)
}
```

It prints:

```text
store a b c d
restart
store e f
```

With a true equality, it stores the same entries and gives the same warnings as a poller that never stopped, as long as you do these things:
- Write the entries and `saved` together, or neither. After a crash between the two, entries could be stored twice or lost, with no warning.
- Resume with the same options and the same test.
- Keep an empty `saved` apart from none, since it means that the lead was empty.
- Don't store the ignored tail that's left when you stop, unless you'll never resume. It's part of `saved`.

## Limits
**A chance match can lose entries.** That happens if a batch's true overlap isn't a trusted one, and the batch matches somewhere else. It's then called joined, stale or ambiguous. A higher `min_overlap` or a lower `look_back` makes this less likely.
- An overlap below the minimum isn't listed, and doesn't make a seam ambiguous. With a minimum of 2, the feed [1, 7, 7, 7, 2] polled as [1, 7, 7] and [7, 7, 2] comes back as [1, 7, 7, 2], with no warning.
- With a look-back, new entries can be taken for stale. With a minimum of 2, the feed [1, 2, 3, 4, 1, 2] polled as [1, 2, 3, 4] and [1, 2] comes back as [1, 2, 3, 4].
- The true overlap may also reach too far back, or be hidden by drifting readings or by the list's repeats.

**An ambiguous seam can repeat entries.** It uses its shortest overlap, since a longer one could drop them. So a feed of equal entries grows on every poll: with a minimum of 1, four polls of [7, 7, 7] give nine items. A look-back makes more seams ambiguous, and a stale poll that could also be new is taken as new.

**A possible gap can be a false alarm,** and the shared entries then appear twice.
- A poll that has items, but fewer reliable ones than the minimum, has a possible gap on each side, at any look-back.
- So does an empty poll with no look-back: [1, 2, 3], [] and [2, 3, 4] give [1, 2, 3, 2, 3, 4]. An empty first poll is never set aside, so the next one that has items is a possible gap.
- A poll is a possible gap if it reaches past the look-back, past the list's first reliable item or across another possible gap. It can also be one if it reaches across repeats that an ambiguous seam left.

**With a tolerance, readings can drift** too far from the list's first copies to pass your test. If the shortest overlap doesn't fit those copies, no overlap is used, and the shared items repeat. Several overlaps are still all listed, and a lone one is a possible gap, so the verdict doesn't tell drift from a real gap. With a minimum of 1 and numbers the same if within 1, one entry read as [10], [11] and [12] gives [10, 12].

**Ignored edges stay in the list** beside a possible gap and at its two ends, where nothing can replace them. Nothing marks those items as unreliable.

**A restart forgets some things.** `positions` and `taken` count from the start of `saved`, and earlier verdicts are gone. Entries that came and went while the poller was down are a possible gap. The first poll is compared with the list's copies, and not with its lead as you gave it, so if readings have drifted, its verdict and what's stored can differ.

**Numbers have ranges.** A `min_overlap` below 1 panics where you give it, and so does a negative edge, look-back or count. `taken` stops at 2^56 - 2^48, so that positions fit in a Size.

## Costs
- A seam costs one to three comparisons for each item, if items seldom repeat: 200,000 batches of 50 took 0.06 s. Long runs of repeats cost up to half the square of the batch size: two batches of 20,000 equal numbers took 0.1 s, and two of 200,000 took 14 s.
- A look-back adds about one comparison to a seam for each item that it reaches, however long the list is. In long runs of repeats, it adds up to the look-back times the batch size.
- On average, a take's time is in proportion to the items that it returns, however many are left. Once after each poll, a take may also copy the lead and what the look-back reaches. Taking 15 million numbers by the thousand took 0.03 s.
- The list's `size` and `get` take the same time however long it is.
- The memory of taken items is freed or used again, whatever counts you use, and a taken text's own memory goes with it. What's kept for items stays within six times what's needed for those left, the lead and the look-back.
- The lead and any taken items that the look-back reaches are kept as private copies, until later polls move on. So a look-back that's longer than the list keeps everything since the last possible gap.
- `positions` and `seams` keep growing, by about 32 bytes a batch. Three million polls of 50 numbers, five new in each, use 97 MB if you take as you go, and 216 MB if you don't.
- An ambiguous verdict keeps all of its overlaps for good, so polls of 50 equal entries cost about 450 bytes each, or 1,400 with a look-back of 150.
- One large take may briefly need the items' memory twice. Taking nearly all of 15 million numbers at once raised the peak from 216 MB to 333 MB, and in pages of 10,000 it was 255 MB.
- After each poll, the resuming poller copies and saves as many items as the lead has, or as the look-back reaches if that's more. So it needs a look-back of a modest size.

## Where things are
| Files | What they hold |
|-|-|
| stitch.stet, items.stet | The types and the calls |
| promises.stet | What the calls promise |
| proved.stet, proved_terms.stet | The theorems, and their terms |
| judging.stet, overlap.stet | How a seam is judged |
| newer.stet, backlog.stet | How the list is stored |
| storage_terms.stet, proofs/ | The working of the proofs |
| stitch.tests, overlap.tests, tests/ | The tests, and in tests/user/ the code that the scripts use |
| test/ | Scripts that try large inputs, and use the package and this page from new projects |
| demo/main.stet | A longer example |

To check a change, run `stet prove --thorough` and then `stet test --thorough --scripts`.
