# Reviews

## 2027-01-07, at cb4f64d
I found one bug, which is slowness. I found no answer that breaks a rule, and no panic on allowed input.

### Bug: taking from a long list in pages takes minutes
**Input.** With a minimum of 2 and `==`, add the ticket's three million polls of fifty numbers (0 to 49, then 5 to 54, and so on). Then call `take_oldest(1000)` until it returns nothing, as a caller would whose store takes 1,000 rows at a time.

**Right answer.** The 15,000,045 items, in about a second at most. The ticket allows the call "at any time, as often as I like". Adding them took under a second, and one take of them all took 0.04 s.

**What it did.** It took 131 s. Two other callers are as slow:
- Taking the items of only 100,000 polls, one at a time, took 34 s.
- After the three million polls, 1,000 more with a take of 5 after each (case 7's loop) took 14 s, and under a millisecond without the takes. That list never gets shorter, so it never speeds up.

README.md warns against small takes from a backlog. But the ticket sets no such limit, and NOTES.md doesn't list it among the owner's decisions. If the owner accepts it, it belongs there.

### For the owner to decide
- **Is it all right that ambiguous verdicts can outweigh the items that were taken?** Each keeps its list of overlaps for good. 300,000 polls of fifty equal heartbeats, with a minimum of 2 and everything taken after each, used 131 MB, or 407 MB with a look-back of 150. Distinct numbers used 13 MB at most. The ticket accepts that verdicts keep growing, but README.md gave the cost as 32 bytes a batch, and here it's about 450 or 1,400. I've corrected README.md.

These gaps lose entries with no warning. I saw both, and NOTES.md has the owner's rules that lead to them, so they need no new decision:
- With a minimum of 2, the feed [1, 7, 7, 7, 2] polled as [1, 7, 7] and [7, 7, 2] gives [1, 7, 7, 2], and is called joined.
- With a look-back of 8 too, the feed [1, 2, 3, 4, 1, 2] polled as [1, 2, 3, 4] and [1, 2] gives [1, 2, 3, 4], and is called stale.

### What I tried
All of it ran in other projects that installed the package.
- 60,000 drawn runs of joining, adding and taking, against a model of my own. Every item, position and verdict agreed. They had feeds from all equal to nearly all distinct, stale, short and empty polls, the largest options and counts, tolerant and one-way tests, a test that changes between calls, and edits to a copy of a `Stitched`.
- Items that are empty records, Bools, NaN, odd text, optionals, records with maps, trees and `Frozen` values, and adding a list's own `items` to it.
- Each example under "What these choices cost" in README.md, with and without taking, and a negative count. They do as it says.
- Memory when taking as you go: 94 MB for three million polls against 210 MB without, and 13 MB at most while 500 MB of texts passed through.
- README.md's way to prove the rules for your own item type. It works for `join`, but the claim is false after a take, and README.md now says so.
