# Notes

## Open questions
- Must a seed draw the same tables in every version? SPEC.md doesn't say, so it does. That keeps a draw on one core, since each node takes its random numbers where the one before it stopped.
- Does a split give parts of exact sizes, or send each unit to a part by chance? SPEC.md doesn't say, so there's a call for each.
- Should a drawn table drop the categories that got no units? It keeps them at 0, so that tables line up by position.
- Should a split into more parts than memory can hold be refused? SPEC.md gives no limit, so there's none, and `split_evenly(1_000_000_000_000)` ends the program. A caller that takes the number from outside has to limit it. The alternative is a `max_parts` option, with a `Refusal` of its own.

## What must always hold
1. The parts of a split add back to the original in every category.
2. A fixed-size subsample has exactly that size.
3. A subsample or a thinning never takes more than a category holds, and no count is ever negative.
4. Each rung of a ladder is contained in the one above it.
5. Draws are fair: a result is as likely as it would be if every unit were listed and drawn by hand, however large the counts are.
6. The time that a draw takes depends on the number of categories, even when they hold billions of units.
7. A generator in a given state gives the draws that tests/plain.tests does, and is left in the same state.

## Other rules
- A ladder's sizes may repeat, and may be 0 or the whole total. Sizes that rise are refused and not sorted, so that rung i always has size i.
- When `split_evenly` can't divide the total, the first parts get the extra units. With more parts than units, the last ones are empty.
- Weights needn't add up to 1. They have to be finite and not negative, and at least one has to be positive.
- A table may have no categories or no units. `split([])` of a table with no units gives no parts.
- `get` returns 0 for a category that holds nothing, and none for one that the table doesn't have.
- A refused request uses no random numbers.
