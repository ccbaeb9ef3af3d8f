# Notes

## Open questions
There are none.

## Rules that must always hold
1. Every batch, apart from its ignored edges, appears intact at its reported position.
2. A seam with several possible overlaps is always flagged with all of them, and no overlap is reported that doesn't match or is too short to trust. Overlaps are those between the two batches as I gave them.
3. A seam with no trusted overlap is marked as a possible gap and loses nothing.
4. Every batch gets a position, and every seam a verdict that agrees with the positions on each side of it.
5. When the true overlap is long enough to trust, no entry that I captured goes missing, even at an ambiguous seam.
6. The list holds nothing but what I captured.
7. The package installs into a new project with no error, and README.md's example then runs as shown.

## Rules that the owner decided
README.md gives what each one costs.
- An ambiguous seam uses its shortest overlap, since a wrong guess then repeats items, where a longer one would drop them.
- An overlap below the minimum isn't listed, and doesn't make a seam ambiguous.
- Ignored edges are kept beside a possible gap and at the list's two ends. They're only thrown away where a neighbor overlaps them.
- Where readings drift, and the shortest overlap doesn't fit the list's older copies, no overlap is used. Using that one would break rule 1, and using a longer one would break rule 5. Several overlaps are still all listed, and a lone one is a possible gap. There's no fourth verdict for that.
- An empty or very short poll isn't skipped over, since a batch is only matched with the one just before it.

## Other rules
- A batch only continues another if it starts no earlier and ends no earlier. One that lies in the middle of the one before, or reaches further back, is a possible gap.
- Where reliable items overlap, the list keeps the first copy.
- Where two ignored items fall on one place with no reliable one, the list keeps the earlier head or the later tail.
