# Notes

## Rules that must always hold
1. Every position has exactly one owner, and translating it there and back returns it.
2. The owners' parts of a slice hold each item of the slice once, and nothing else.
3. After a change of division, every item is where the new division says, and none is lost.
4. An item whose owner doesn't change is never sent, even if its index changes.
5. Each pair of owners exchanges at most one parcel each way.
6. Parcels may be unpacked in any order, with the same result.
7. A call that is refused changes nothing. So a refused batch unpacks none of its messages, and the good ones can be given again.
8. No call panics or runs forever, given owner numbers from 0 to 2^56. Rule 10 says where any number will do.
9. A project that adds the package can be released, with any item type and any closure, even if it says `must not panic`. Its release proves the package's guards again, and has been refused when a function that runs a user's closure had guards. So the two `each` functions have none, and call nothing of the package's that's `inline`. It has also been refused when a `proved require` called code that wasn't known to return, even through a spec function such as `Axis.owner_of`. Keep those out of the claims of types that guards rest on, too.
10. No number in a message can stop a worker, or be taken for another owner's. So `inbox.unpack` and a batch's messages take any Int as the sender, and `plan.parcel` takes any as the sender and the receiver.
11. After a copy, each place of the target slice has what its partner had before the copy, and every other place is as it was. That holds within one array too, however the slices overlap, and a worker then needs no second copy of its list.
12. An accepted batch gives the same result as its messages unpacked one at a time.

## Other rules
- An owner number that a division doesn't have is an owner with no items. So workers that join, leave or sit idle make the same calls as the rest. An owner number has to be from 0 to 2^56, except in `inbox.unpack`, `plan.parcel` and a batch's messages. Any other is the caller's bug, and panics.
- An axis may have no items, or more owners than items, but needs at least one owner.
- Sizes, block sizes and numbers of owners go up to 2^56, which is the language's limit for a size. So do a grid's totals.
- A slice stops before its `stop`, and goes backward if its step is negative. A step of 0 is refused.
- A slice is refused if one of its positions is outside the array. It's never trimmed to fit, and a negative position doesn't count from the end.
- A slice with no positions is refused as outside the array if its start and stop differ, either is negative, and its own axis has any items. The refusal names the start if that's negative, and else the stop. Any other such slice is accepted wherever it starts.
- An owner's part of a slice is in the order of the owner's own list, even if the slice goes backward. Each item comes with its index in the slice, which is counted row by row.
- A parcel's items are packed in the order of their positions in the source array, whichever way the slices go.
- A copy's slices are checked in this order: the source's rows, its columns, the target's rows, its columns, and then their shapes. Empty slices need the same shape too, so 0 x 3 can't go to 0 x 4.
- If both of a call's lists are of the wrong size, the refusal is for the source list.
- An inbox needs the owner's target list unless the plan fills the whole target array. Without it, it's refused as if that list were empty.
- A batch fails with the refusal of its first bad message, in the order given. A sender's second message in a batch is unexpected, whatever its size. With a list of your own, the list's size is checked before any message.
- With a list of your own, nothing is remembered between batches, so a parcel that's missing, or repeated from an earlier batch, isn't noticed.
- A batch of all of an owner's messages, in any order, takes at most about three times as long as unpacking each parcel of `plan.receives`. Speed in README.md gives the exceptions. A batch of a few doesn't pay for the owner's other parcels, and no batch makes a copy of a list of your own.
- A line of n items has the same shape as a grid of 1 x n, so a plan can change one into the other.
- If even blocks can't be equal, the first owners get one more item each, so 10 items over 4 owners are 3, 3, 2, 2.
- An owner is the same in two divisions if its number is. A grid's owners are numbered row by row, so owner 2 is in the first row of a 2 x 3 grid and the second row of a 3 x 2 grid.
- A packed parcel is just its items, so one of the right size from another plan is unpacked with no complaint. Labeling messages is the caller's job.
- With a list of its own, a worker's time and memory follow the items copied, and not the size of its lists. Planning takes no step for each item when both sides are in blocks, or when the pattern of owners soon repeats.
- Planning between two rotations, or with a long step, may cost as much as Speed in README.md says, which can be more than the data. At worst, listing an owner's parcels follows its items of the slice plus its partners, and not their product.
