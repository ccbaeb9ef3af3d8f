# stitch
Joins consecutive captures of one long list. Polling a service for its latest fifty entries gives batches that overlap by unknown amounts and carry no identifiers. This package finds every way that each batch can continue the one before, and returns one list, each batch's position in it, and a verdict on every seam.

Add it to a Stet project with `stet add PATH/TO/THIS/FOLDER local/stitch`, and then:

<!-- example: joining -->
```stet
import local/stitch { Options }

fn main() {
  polls: List<List<Text>> = [["a", "b", "c", "d"], ["c", "d", "e", "f"], ["x", "y"]]
  feed = stitch.join(polls, Options { min_overlap: 2 }, (a, b) => a == b)

  Console.print(feed.items().list().join(" "))
  for i, seam in feed.seams {
    at = feed.positions[i + 1]
    match seam {
      :joined(_) | :stale(_) | :empty => {}
      :ambiguous(overlaps) => Console.print("may repeat from {at}: overlaps {overlaps} all fit")
      :possible_gap => Console.print("may be missing entries before {at}")
    }
  }
}
```

It prints:

```text
a b c d e f x y
may be missing entries before 6
```

Each batch has to run in the same direction as the batches do, so if a service lists its newest entry first, reverse each batch. Items can be of any type that owns its data and can be copied, so use Text and not Str. demo/main.stet is a longer example.

## Calls
| Call | What it does |
|-|-|
| `stitch.join(batches, options, same)` | Stitches the batches, and returns a `Stitched`. |
| `stitch.Stitched<T>.new(options)` | Starts with no batches. |
| `stitched.add(batch, same)` | Adds one batch as it arrives, with the result that `join` would give. It keeps the batch for as long as that's the lead. |
| `stitched.items()` | Lends you the list, without a copy. See Reading the list, below. |
| `stitched.take_oldest(count)` | Takes up to `count` of the oldest items out of the list, and returns them in order. See Taking items out, below. |

`same(earlier, later)` is your equality test. It may look at only some fields, or allow a tolerance.

| Option | Meaning |
|-|-|
| `min_overlap` | The fewest matched items to trust, at least 1. Set it high enough that a match by chance is unlikely, since one looks just like a real overlap. |
| `ignored_head`, `ignored_tail` | How many items at the start and the end of each batch are unreliable, such as a half-written last line. They're never compared and don't count toward an overlap. Both are 0 unless you set them. |
| `look_back` | How many reliable items from the list's end to search for a poll's start, so that stale, short and empty polls do no harm. It's 0 unless you set it. See Looking back, below. |

A `Stitched` also has `positions`, `seams` and `taken`, which is how many items you've taken out in all. Until you take it, item `j` of batch `i` is at place `positions[i] + j - taken` of `items()`, counting its ignored head, and `seams[i]` is the verdict on batch `i + 1`. Each batch is judged against its *lead*, which is the latest earlier batch that wasn't set aside. With no look-back, that's the batch before. An overlap of k puts a batch's first reliable item on the k-th reliable item from the list's end.

| Verdict | Meaning |
|-|-|
| `:joined(overlap)` | There's one trusted overlap, of this many matched items, and the batch reaches the list's end. |
| `:ambiguous(overlaps)` | There are several, listed from the shortest. That one was used if it could be, so the list may repeat items here. |
| `:possible_gap` | There's none that can be used. The batch follows its lead, and the ignored edges of both are kept. |
| `:stale(overlap)` | There's one, but it's more than the batch's count of reliable items, so the batch has nothing new. It takes a look-back. |
| `:empty` | The batch has no items, and isn't the first. Its position is the list's end at that time. It takes a look-back. |

Where batches overlap, an ignored edge gives way to the neighbor's item at that place. Beside a possible gap, and at the two ends of the list, nothing can replace an edge, so those items are still unreliable.

### Reading the list
| To get | Write |
|-|-|
| Its size | `stitched.items().size`, or `is_empty()` |
| An item by its place, from 0 | `stitched.items().get(place)`, or `last()`. Each returns none if there's no such item. |
| All of it, in order | `for item in stitched.items()`, or `for place, item in stitched.items()`. It's an iterator, so it has `map`, `any` and the like too. |
| All of it as a slice | `stitched.items().as_slice()`. It's always there if you've never taken, and may be none once you have. A tight loop is faster over this. |
| A copy, as a List | `stitched.items().list()` |

Of those, only `list()` copies items. The size and `get` take the same time however long the list is.

### Looking back
A real service sometimes returns an older window, or a reply that's cut short or empty. With no look-back, each of those makes a false possible gap, and repeats.

<!-- example: looking_back -->
```stet
import local/stitch { Options }

fn main() {
  polls: List<List<Int>> = [[1, 2, 3, 4], [3, 4, 5, 6], [2, 3, 4, 5], [], [5, 6, 7]]
  feed = stitch.join(polls, Options { min_overlap: 2, look_back: 8 }, (a, b) => a == b)

  Console.print("{feed.items().list()}")
  Console.print("{feed.seams}")
}
```

It prints:

```text
[1, 2, 3, 4, 5, 6, 7]
[joined (overlap 2), stale (overlap 5), empty, joined (overlap 2)]
```

Overlaps between a batch and its lead are found as usual, even if they exceed the look-back. Each *longer* overlap up to the look-back is tried too, which is one that's more than the lead's count of reliable items or the batch's. It's trusted if the batch's reliable items match the list's copies wherever they fall on its reliable items, and at least `min_overlap` do.

A batch is *set aside* if it's empty, or if the overlap used is more than its count of reliable items, whether it's stale or ambiguous. It gets its position and verdict, but adds nothing and replaces nothing, not even an ignored tail. So a position can be lower than the one before. Any real gap shows at the next batch that has items.

**To choose it,** add the size of your largest poll to the most entries that a stale reply can lag by. For polls of 50 that can be 100 entries behind, use 150. Go no higher than you need, and raise `min_overlap` with it if entries can repeat. A look-back of 1 only sets empty polls aside.

**Its limits:**
- Chance has more places to match, so new entries can be taken for stale, and are then lost. With a minimum of 2, the feed [1, 2, 3, 4, 1, 2] polled as [1, 2, 3, 4] and [1, 2] comes back as [1, 2, 3, 4]. More seams are ambiguous too, and a stale poll that could also be new is taken as new.
- A poll is still a possible gap if it reaches too far back: past the look-back, past the list's first reliable item or across a possible gap.
- It can also be one if it reaches across repeats that an ambiguous seam left, since the list differs from the feed there. Or it can match somewhere else by chance, and lose its new entries.
- A poll that has items, but fewer reliable ones than the minimum, is still a possible gap, and so is the poll after an empty first one.

### Taking items out
A poller that runs for months can move entries to its own store as it goes, so that the list doesn't keep them all.

<!-- example: polling -->
```stet
import local/stitch { Options, Stitched }

fn store_polls(polls: [List<Text>], options: Options) {
  var feed = Stitched<Text>.new(options)
  for poll in polls {
    feed.add(poll, (a, b) => a == b)
    if feed.seams.last() is some(seam) {
      match seam {
        :joined(_) | :stale(_) | :empty => {}
        :ambiguous(_) => Console.print("may repeat entries")
        :possible_gap => Console.print("may be missing entries")
      }
    }

    entries = feed.take_oldest(feed.items().size)
    Console.print("store {entries.join(" ")}")
  }

  // The last ignored tail stays in the list, so read it when you stop for good.
  Console.print("{feed.taken} taken, {feed.items().list().join(" ")} left")
}

fn main() {
  // The last line of each poll may be only half written.
  polls: List<List<Text>> = [["a", "b", "c", "d?"], ["b", "c", "d", "e", "f?"], ["d", "e", "f", "g"]]
  store_polls(polls, Options { min_overlap: 2, ignored_tail: 1 })
}
```

It prints:

```text
store a b c
store d e
store f
6 taken, g left
```

You can take at any time, whether you began with `join` or with `add`. It changes no position or verdict, earlier or later. What you've taken, followed by `items()`, is always the list that you'd have if you had never taken, and that's what the rest of this page means by the list.

- **Positions count from the first item ever listed.** A place in `items()` is a position less `taken`. That's negative for an item that you've taken, and even a new batch can start at one.
- **The list's ignored tail stays for as long as a later batch could replace it,** so you can get fewer items than the list has. With no `ignored_tail`, you can take them all. (`taken` also stops at 2^56 - 2^48, so that positions fit in a Size.)
- **The memory of taken items is freed or used again, whatever counts you use.** What's kept for items stays within six times what's needed for those left, the lead and the look-back, and a taken item's own memory, such as a text's, goes with it. The lead and what the look-back reaches are kept as private copies. So with a look-back that's longer than the list, everything since the last possible gap is kept.
- **`positions` and `seams` keep growing,** by about 32 bytes a batch. Three million polls of 50 numbers, five new in each, use 97 MB if you take as you go, and 216 MB if you don't.

### Resuming after a restart
A new `Stitched` has nothing to judge its first poll by, so the loop above would store old entries again, with no warning. To resume, **save the end of the list along with each poll's entries.** When you start again, add what you saved as the first batch, and throw away what you can take of it, since that's stored already.

<!-- example: resuming -->
```stet
import local/stitch { Options, Stitched }

// `saved` stands for a value in your store, which is none until the first poll ever.
fn run_poller(polls: [List<Text>], options: Options, edit saved: List<Text>?) {
  var feed = Stitched<Text>.new(options), recent = List<Text>()
  if saved is some(end) {
    recent = end
    feed.add(recent, (a, b) => a == b)
    _ = feed.take_oldest(recent.size)
  }

  edges = options.ignored_head + options.ignored_tail
  for poll in polls {
    // What's left in the list is an ignored tail, which this poll may replace.
    settled = recent.size - feed.items().size
    feed.add(poll, (a, b) => a == b)

    // Keep all that the next poll can reach. A poll that's set aside changes nothing.
    var keep = max(poll.size, options.look_back + edges)
    if feed.seams.last() is some(seam) {
      match seam {
        :joined(_) => {}
        :stale(_) | :empty => continue
        :ambiguous(overlaps) => {
          Console.print("may repeat entries")
          if overlaps[0] > poll.size - edges { continue }
        }
        :possible_gap => {
          Console.print("may be missing entries")
          keep = poll.size
        }
      }
    }

    recent = (recent[..settled] + feed.items().list()).last_items(keep)
    entries = feed.take_oldest(feed.items().size)

    // Write these two in one transaction.
    Console.print("store {entries.join(" ")}")
    saved = copy recent
  }
}

fn main() {
  options = Options { min_overlap: 2, ignored_tail: 1, look_back: 8 }
  before: List<List<Text>> = [["a", "b", "c", "d", "e?"], ["a", "b", "c?"], []]
  after: List<List<Text>> = [["c", "d", "e", "f", "g?"]]

  var saved: List<Text>? = none
  run_poller(before, options, edit saved)
  Console.print("restart")
  run_poller(after, options, edit saved)
}
```

It prints:

```text
store a b c d
restart
store e f
```

With a true equality, such as `==` or comparing by a key, it stores the same entries and gives the same warnings as a poller that never stopped. **Its limits:**
- Write the entries and `saved` together, or neither. After a crash between the two, entries could be stored twice or lost, with no warning.
- Resume with the same options and the same test. Keep an empty `saved` apart from none, since it means that the lead was empty.
- An ignored tail that's left in the list is part of `saved`. So don't store it when you stop, unless you'll never resume.
- Entries that came and went while the poller was down are a possible gap, as with any late poll.
- `positions` and `taken` count from the start of `saved`, and earlier verdicts are gone. Keep your own count if you need one.
- With a tolerance, the first poll after a restart is compared with the list's copies, and not with its lead as you gave it. If readings have drifted, its verdict can differ, and so can what's stored.
- Each poll copies and saves as many items as the lead has, or as the look-back reaches if that's more. So this needs a look-back of a modest size.

### With a tolerance
Overlaps with the lead are found between the two batches as you gave them. But the list keeps the first copy of each item, and later readings can drift too far from that to pass your test. If the shortest overlap doesn't fit the list's copies, no overlap is used, and the list repeats the items that the batches share. The seam is then a possible gap if that was its only overlap. If it has several, it's ambiguous and lists them all, as usual.

## What these choices cost
- **An ambiguous seam uses its shortest overlap.** So a feed of equal entries grows on every poll, even if nothing is new. With a minimum of 1, four polls of [7, 7, 7] give nine items.
- **An overlap below the minimum isn't listed, and doesn't make a seam ambiguous.** So if that's the true one, a longer chance match is called joined, and entries are lost with no warning. With a minimum of 2, the feed [1, 7, 7, 7, 2] polled as [1, 7, 7] and [7, 7, 2] comes back as [1, 7, 7, 2].
- **Ignored edges are kept beside a possible gap and at the list's two ends.** So the list can hold unreliable items there, such as a half-written line, and nothing in the list marks them.
- **A lone overlap that doesn't fit the list's copies is a possible gap.** So the verdict doesn't tell drift from a real gap, and the shared items repeat. With a minimum of 1 and numbers the same if within 1, one entry read as [10], [11] and [12] gives [10, 12], with a possible gap before the 12.
- **A very short poll isn't skipped over, and with no look-back nor is an empty one.** A batch with fewer reliable items than the minimum has a possible gap on each side, and its neighbors' shared items appear twice. With no look-back, [1, 2, 3], [] and [2, 3, 4] give [1, 2, 3, 2, 3, 4], though nothing was missed.
- **An ambiguous verdict keeps all of its overlaps for good.** Taking doesn't free them, so polls of 50 equal entries cost about 450 bytes each, or 1,400 with a look-back of 150.
- **One large take may briefly need the items' memory twice.** Taking nearly all of 15 million numbers at once raised the peak from 216 MB to 333 MB. In pages of 10,000 it was 255 MB, since a third of them are moved to free the rest.

## Speed
A seam costs one to three comparisons for each item, if items seldom repeat: 200,000 batches of 50 took 0.06 s. Long runs of repeats cost up to half the square of the batch size, since each overlap is tested and none is inferred. Two batches of 20,000 equal numbers took 0.1 s, and two of 200,000 took 14 s.

A look-back adds about one comparison to a seam for each item that it reaches, however long the list is: 300,000 polls of 50 took 0.06 s with a look-back of 200. In long runs of repeats, it adds up to the look-back times the batch size.

Averaged over a run, a take's time is in proportion to the items that it returns, however many are left. Once after each poll, a take may also copy the lead and what the look-back reaches. Taking 15 million numbers by the thousand took 0.03 s, and a million polls of 50, each followed by a take of 5, took 0.1 s.

## What's proved
These rules are proved for any options, on Ints and on Texts, with any equality test at all. They hold after `join` and after every `add`, as long as you pass the same test each time. If you take items, "the list" means those that you took, followed by those that are left.

**The list**
- Every batch, apart from its ignored edges, appears intact at its position: each item there is the batch's own, or one that your test calls the same.
- Every item of the list came from a batch that covers its place. Where reliable items overlap, the list has the first copy.
- Each batch is placed by its shortest overlap, or by none if that doesn't fit the list's copies. No overlap reaches past the list's first reliable item or across a possible gap.
- A possible gap loses nothing: the batch and its lead share no place, and the edges that face each other are kept.

**The verdicts.** A seam's trusted overlaps are those between the batch and its lead as you gave them, and the longer ones within the look-back.
- If it has several, it's ambiguous, and lists exactly those.
- If it has just one, and that fits the list's copies, it's joined. It's stale instead if that overlap is more than the batch's count of reliable items.
- If the batch has no items and the look-back is above 0, it's empty.
- Otherwise it's a possible gap.

**The calls**
- Taking changes no answer. After any mix of adding and taking, the list, the positions and the verdicts are those of a caller who never took. So a take loses no item, and none comes out twice or out of order. `taken` counts those that came out.
- A take returns no more than its count. It returns fewer only if at most `ignored_tail` items are left, or `taken` is at its limit.
- `add` never changes an earlier position or verdict, and can only replace the list's last `ignored_tail` items. A batch that's set aside leaves the list as it was. These hold even if your test changes between calls.
- `join`, `add` and `take_oldest` always return and never panic, if your test does likewise. But a number that's out of range panics where you give it: a `min_overlap` below 1, or a negative edge, look-back or count.

**These are proved on Ints only:**
- `items()` gives just the items that are left, in order, whether by `size` and `get`, a `for`, `as_slice` or `list`. Of those, only `list` allocates memory.
- A batch that `add` sets aside changes nothing, under any test: the list, and every other batch's position and verdict, are just as if you'd left it out. For `join`, that's only tested.
- With no look-back, nothing is set aside, and a batch's only overlaps are those with the batch before.
- If a batch's true overlap is one of its seam's trusted overlaps, or the seam is a possible gap, then each of its new reliable entries is in the list, in order. That holds under any test.
- So with `==`, if every poll of a feed *keeps up* with the one before, the list has every entry of the stretch that was polled, in order, apart from the edges at its two ends. There may be repeats among them. A poll keeps up with another if it starts no earlier, ends no earlier, and shares at least `min_overlap` reliable entries with it.
- With `==`, if a poll of a feed keeps up with its lead, `join` reports their true overlap, and never puts the two closer together than they were in the feed.
- Under a true equality, such as `==` or comparing by a key, `join` only reports a possible gap where there's no trusted overlap at all.

### Where the proofs stop
- Entries can go missing if a batch's true overlap isn't one of the trusted ones, and the batch matches somewhere else by chance. It's then called joined, stale or ambiguous. The true overlap may be too short, reach too far back, or be hidden by drifting readings or the list's repeats. A higher `min_overlap` or a lower `look_back` makes a chance match less likely.
- An ambiguous seam may repeat entries, and so may a possible gap.
- Other item types run the same code, but the rules aren't proved for them here. To prove those on the list and the verdicts for yours, claim `is_stitching_of` on a function that joins or adds, as proved.stet does. That claim doesn't cover taking, and is false once an item has been taken.
- Running out of memory isn't covered, and nor is how long a call takes or how much memory it frees.

## What's only tested
- That the result agrees with a plain version, on all small cases and on generated ones, under true equalities, tolerances and one-way tests, with and without ignored edges and a look-back. That covers which of two ignored items is kept where they fall on one place.
- That a feed of distinct entries comes back with no repeats if it's polled often enough, and has a possible gap just where a poll came too late.
- That with a look-back, such a feed comes back with no repeats and no possible gap despite stale, short and empty polls, and that each has its true position.
- That a joined seam is in its true place when polls come often enough and readings drift within a tolerance.
- That a take leaves an ignored tail only if a later batch could replace it, and that copies of taken items are dropped once no seam can reach them.
- That takes cost time in proportion to the items taken, and that the memory kept stays within its bound, on drawn mixes of adding and taking (tests/costs.tests).
- `is_empty` and `last`, and that `as_slice` is always there if you've never taken.
- The rules above, on bytes and records.
- That your test is never given an ignored edge.
- That the package installs into a new project, and that the examples above then run as shown (test/install.sh and test/readme_examples.sh).
- That the polling loop warns at every ambiguous seam and possible gap, and that with `==`, a poller that resumes as shown stores and warns just as one that never stopped, on drawn polls and restarts (test/readme_loops.sh).
- How a verdict prints, the demo, and large inputs (test/large.stet).
