# Notes

## Open questions
None.

## What must always hold
1. The parts of a split add back to the original in every category.
2. A fixed-size subsample has exactly that size.
3. A subsample or a thinning never takes more than a category holds, and no count is ever negative.
4. Each rung of a ladder is contained in the one above it. That goes for a rung that's added later too, so it also contains the one below it.
5. Draws are fair, from a table or a study: a result is as likely as it would be if every unit were listed and drawn by hand, however large the counts are. A ladder with an added rung is as likely as one that was drawn with all of its sizes at once, whether the generator is carried on, is new, or starts again from the seed that drew any of its rungs. Any other draw from a saved result needs a seed that the result wasn't drawn with.
6. The time that a draw takes depends on the number of categories, even when they hold billions of units. Once a table is made, the time and memory to draw from it and read it back don't depend on what its map once held.
7. A seed keeps its draws from version to version, for tables and for studies. A generator in a given state gives the draws that tests/plain.tests does, and is left in the same state. That keeps a draw on one core. The owner let an added rung's draws change once, and README.md has to say so.
8. No unit of a study ever changes its sample or category. A study holds exactly what its tables did, a draw never takes more than a sample holds of a category, and a split's parts add back in every sample and category.
9. After an even depth, every sample that wasn't shallow has exactly that depth, and every shallow one is reported.
10. A study's memory, and the time to draw from it, grow with its samples plus its categories plus its non-zero counts, and never with samples times categories, or with units. Reading a sample's non-empty categories costs only as much as there are of them.
11. Adding a rung gives back the rungs that were there unchanged, in their order. The new one has exactly its size, and never has more of a category than the original holds.

## Other rules
- There are both kinds of split: into parts of exact sizes, and by weights, where each unit goes to a part by chance.
- A drawn table keeps its empty categories at 0. A drawn study keeps its empty categories and samples, in order, except for shallow samples that the caller chose to drop.
- An even split into more than 10,000,000 parts is refused, whatever the table holds, and the message gives the limit. Lists of sizes or weights have no limit. README.md has to give the limit, and say that parts have to fit in memory.
- A ladder's sizes may repeat, and may be 0 or the whole total. Sizes that rise are refused and not sorted, so that rung i always has size i.
- When a rung is added, tables are compared only by their categories and counts, so it doesn't matter how they were made. If the size is out of range and a rung is at fault too, the refusal is about the size.
- An added rung depends only on its size, the counts just above and below it, and the generator's next number. So if it's dropped, and added again between the same counts from the same seed, it comes back the same, and isn't a new draw.
- When `split_evenly` can't divide the total, the first parts get the extra units. With more parts than units, the last ones are empty.
- Weights needn't add up to 1. They have to be finite and not negative, and at least one has to be positive.
- A table may have no categories or no units. `split([])` of a table with no units gives no parts.
- `get` returns 0 for a category that holds nothing, and none for one that the table doesn't have.
- A refused request uses no random numbers.
- A study may have no samples, and a sample may have no categories or no units.
- Any text is a sample name, even an empty one, and names are compared exactly. If a study has both a repeated name and too large a total, the refusal names the first repeat.
- A sample with exactly the depth that's asked for isn't shallow. A depth above every sample's, or above the grand total, only makes them all shallow.
- A study's draws depend only on the generator and its samples' non-zero counts, in order. So dropping its empty categories first changes no draw.
