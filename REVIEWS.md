# Reviews

## 2027-01-07, at cb4f64d
I found one bug, which is slowness. I found no answer that breaks a rule, and no panic on allowed input.

### Bug: taking from a long list in pages takes minutes
**Input.** With a minimum of 2 and `==`, add the ticket's three million polls of fifty numbers (0 to 49, then 5 to 54, and so on). Then call `take_oldest(1000)` until it returns nothing, as a caller would whose store takes 1,000 rows at a time.

**Right answer.** The 15,000,045 items, in about a second at most. The ticket allows the call "at any time, as often as I like". Adding them took under a second, and one take of them all took 0.04 s.

**What it did.** It took 131 s. Two other callers are as slow:
- Taking the items of only 100,000 polls, one at a time, took 34 s.
- After the three million polls, 1,000 more with a take of 5 after each (case 7's loop) took 14 s, and under a millisecond without the takes. That list never gets shorter, so it never speeds up.

README.md warns against small takes from a backlog. But the ticket sets no such limit, and NOTES.md doesn't list it among the owner's decisions. If the owner accepts it, it belongs there.

### For the owner to decide
- **Is it all right that ambiguous verdicts can outweigh the items that were taken?** Each keeps its list of overlaps for good. 300,000 polls of fifty equal heartbeats, with a minimum of 2 and everything taken after each, used 131 MB, or 407 MB with a look-back of 150. Distinct numbers used 13 MB at most. The ticket accepts that verdicts keep growing, but README.md gave the cost as 32 bytes a batch, and here it's about 450 or 1,400. I've corrected README.md.

These gaps lose entries with no warning. I saw both, and NOTES.md has the owner's rules that lead to them, so they need no new decision:
- With a minimum of 2, the feed [1, 7, 7, 7, 2] polled as [1, 7, 7] and [7, 7, 2] gives [1, 7, 7, 2], and is called joined.
- With a look-back of 8 too, the feed [1, 2, 3, 4, 1, 2] polled as [1, 2, 3, 4] and [1, 2] gives [1, 2, 3, 4], and is called stale.

### What I tried
All of it ran in other projects that installed the package.
- 60,000 drawn runs of joining, adding and taking, against a model of my own. Every item, position and verdict agreed. They had feeds from all equal to nearly all distinct, stale, short and empty polls, the largest options and counts, tolerant and one-way tests, a test that changes between calls, and edits to a copy of a `Stitched`.
- Items that are empty records, Bools, NaN, odd text, optionals, records with maps, trees and `Frozen` values, and adding a list's own `items` to it.
- Each example under "What these choices cost" in README.md, with and without taking, and a negative count. They do as it says.
- Memory when taking as you go: 94 MB for three million polls against 210 MB without, and 13 MB at most while 500 MB of texts passed through.
- README.md's way to prove the rules for your own item type. It works for `join`, but the claim is false after a take, and README.md now says so.

## 2027-01-07, a second review, at df0dc28
I looked where the review above didn't, and found one small bug, in memory. I found no answer that breaks a rule, and no panic. The bug above is still open.

### Bug: a backlog that's taken in pages can keep all of its memory
**Input.** With a minimum of 2 and `==`, add the ticket's three million polls. Then take 10,000 at a time until the latest 10,000 are left, as a caller would who keeps recent entries at hand. Go on with a million more polls, and take 5 after each.

**Right answer.** About 97 MB in use after the pages, and 128 MB at the end, nearly all of it positions and verdicts. That's what the same items cost when taken in one count, or in pages of 20,000. The ticket and README.md both say that the memory of taken items is freed or used again.

**What it did.** It used 216 MB after the pages, just as before them, and 247 MB at the end, with 10,000 numbers in the list. So the 119 MB of the taken items was neither freed nor used again. Leaving 100,000, in pages of 100,000, freed nothing either.

### For the owner to decide
- **Should README.md's polling loop warn of repeats?** It only looks for a possible gap, and callers will copy it. I gave it the same poll three times, ["ok", "ok", "pay", "ok", "ok", "sh?"], as from a feed with nothing new. It stored "pay" three times, and printed no warning. The verdicts are ambiguous, as the rules say, but the loop ignores those, unlike README.md's first example.
- **What should a poller do when it restarts?** A `Stitched` has no way to be saved, and README.md doesn't say how to resume. A new one's first batch gets no verdict, so neither repeats nor a gap show there. README.md's loop stored "a b c" from ["a", "b", "c", "d?"]. Started again on ["b", "c", "d", "e", "f?"], it stored "b c d e", with no warning.
- **Is it all right that one large take needs the items' memory twice?** README.md advises a few large counts for a backlog, and doesn't give this cost. Taking two million texts of about 200 bytes raised the peak from 513 MB to 1,013 MB. Taking the ticket's numbers raised it from 216 MB to 333 MB.

### What I tried
- 200,000 drawn runs of polls cut from a known feed, with stale, short and empty ones, ignored edges and takes, and the look-back that README.md advises. Every run with no ambiguous seam came back exactly. Fifteen lost entries, each with a look-back and an ambiguous seam. The smallest was the limit that the owner accepted, and I didn't trace the others.
- On the same polls, with and without a tolerance, `join` agreed with `add`. Leaving out any of 137,239 batches that `join` set aside changed nothing, which isn't proved.
- 3,000 logs of up to 90% heartbeats, in polls of 50 with a look-back of 150. None lost an entry. With 60% heartbeats and a minimum of 2, repeats made the list 2.6 times as long as the feed, and with 5, 1.1 times.
- `stet release` and `stet publish` of the package, and a release of a program that uses it with its own types and tests. A library that wraps it released for Python, C, JavaScript and Wasm, and I called it from Python. The package's tests pass as JavaScript and as Wasm.
- Three tasks adding to one shared list while three took from it. Each item came out once, in order.
- The speed for a caller who never takes, against the commits before the look-back and before taking. It's at most about 13% slower, on polls of 4 and of 50.
