# Notes

## Rules that must always hold
1. Every position has exactly one owner, and translating it there and back returns it.
2. The owners' parts of a slice hold each item of the slice once, and nothing else.
3. After a copy, each place of the target slice has what its partner had before the copy, and every other place is as it was. That holds within one array too, however the slices overlap, and a worker then needs no second copy of its list. A change of division is a copy of the whole array, so every item ends where the new division says, and none is lost.
4. An item whose owner doesn't change is never sent, even if its index changes.
5. Each pair of owners exchanges at most one parcel each way.
6. Parcels may be unpacked in any order, one at a time or in accepted batches, with the same result.
7. A call that is refused changes nothing. So a refused batch unpacks none of its messages, and the good ones can be given again.
8. No call panics or runs forever, and no number is taken for another owner's. An owner that a division doesn't have is one with no items, so workers that join, leave or sit idle make the same calls as the rest. A number from a message mustn't stop a worker, so `inbox.unpack`, `plan.parcel` and a batch's messages take any Int for an owner. In every other call, an owner number that isn't from 0 to 2^56 is the caller's bug, and does panic.
9. A project that adds the package can be released, with any item type and any closure, even if it says `must not panic`. Its release proves the package's guards again, and has been refused when a function that runs a user's closure had guards. So the two `each` functions have none, and call nothing of the package's that's `inline`. It has also been refused when a `proved require` called code that wasn't known to return, even through a spec function such as `Axis.owner_of`. Keep those out of the claims of types that guards rest on, too.

## Other rules
- An axis may have no items, or more owners than items, but needs at least one owner.
- Sizes, block sizes and numbers of owners go up to 2^56, which is the language's limit for a size. So do a grid's totals.
- An owner is the same in two divisions if its number is, wherever that puts it in their grids. Owner 2 is in the first row of a 2 x 3 grid and the second row of a 3 x 2 grid.
- A slice stops before its `stop`, and goes backward if its step is negative.
- If a slice is refused because a negative end leaves it empty, the refusal names the start if that's negative, and else the stop. Any other empty slice with a step is accepted, wherever it starts.
- An item's index in a slice of a grid is counted row by row.
- A copy's slices are checked in this order: the source's rows, its columns, the target's rows, its columns, and then their shapes. Empty slices need the same shape too, so 0 x 3 can't go to 0 x 4.
- If both of a call's lists are of the wrong size, the refusal is for the source list.
- If `plan.inbox` is used where the owner's target list is needed, it's refused as if that list were empty.
