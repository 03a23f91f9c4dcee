# Notes

## Open questions
None.

## What must always hold
1. No unit is made up, lost or moved. A study holds exactly what its tables did, a draw never takes more than a category holds, no count is ever negative, and the parts of a split add back to the original in every category. In a study, that goes for each sample by itself.
2. A fixed-size draw has exactly its size, whether it's a subsample, a rung or a sample that was brought to an even depth. Every sample that's too shallow for that depth is reported.
3. Each rung of a ladder is contained in the one above it, and the first in the original. That still holds once a rung is added, and the rungs that were there come back unchanged, in their order.
4. Draws are fair, from a table or a study: a result is as likely as it would be if every unit were listed and drawn by hand, however large the counts are. A ladder with an added rung is as likely as one that was drawn with all of its sizes at once, whether the generator is carried on, is new, or starts again from the seed that drew any of its rungs. Any other draw from a saved result needs a seed that the result wasn't drawn with.
5. Cost never grows with units. The time that a table's draw takes depends on its number of categories. Once a table is made, the time and memory to draw from it and read it back don't depend on what its map once held. A study's memory, and the time to draw from it, grow with its samples plus its categories plus its non-zero counts, and never with samples times categories. Reading a sample's non-empty categories costs only as much as there are of them.
6. A seed keeps its draws from version to version, for tables and for studies. A generator in a given state gives the draws that tests/support/plain.tests does, and is left in the same state. That keeps a draw on one core. The owner let an added rung's draws change once, and README.md has to say so.

## Other rules
Tables:
- A table may have no categories or no units. `split([])` of a table with no units gives no parts.
- `get` returns 0 for a category that holds nothing, and none for one that the table doesn't have.

Splits:
- An even split may have more parts than units, and then the last ones are empty.
- The limit on an even split's parts applies whatever the table holds, and the refusal's message gives it. README.md has to give it too, and say that parts have to fit in memory.
- Weights needn't add up to 1. They have to be finite and not negative, and at least one has to be positive.

Ladders:
- A ladder's sizes may repeat, and may be 0 or the whole total. Sizes that rise are refused and not sorted, so that rung i always has size i.
- If an added rung's size is out of range and a rung is at fault too, the refusal is about the size.
- An added rung depends only on its size, the counts just above and below it, and the generator's next number. So if it's dropped, and added again between the same counts from the same seed, it comes back the same, and isn't a new draw.

Studies:
- A study may have no samples, and a sample may have no categories or no units.
- Any text is a sample name, even an empty one, and names are compared exactly. If a study has both a repeated name and too large a total, the refusal names the first repeat.
- An even depth may be above every sample's, or above the grand total. That only makes them all shallow.
- A study's draws depend only on the generator and its samples' non-zero counts, in order. So dropping its empty categories first changes no draw.
