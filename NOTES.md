# Notes

## Open questions about the spec
- **Who gets the spare items when "even blocks" can't be equal?** The first owners get one more each, so 10 items over 4 owners are 3, 3, 2, 2. Some systems deal 3, 3, 3, 1, which is a rotation with blocks of 3 here.
- **When is an owner "the same" in two divisions with different grids?** When it has the same number. A grid's owners are numbered row by row, so owner 2 is in the first row of a 2 x 3 grid and the second row of a 3 x 2 grid.

## Rules that must always hold
1. Every position has exactly one owner, and translating it there and back returns it.
2. The owners' parts of a slice hold each item of the slice once, and nothing else.
3. After a change of division, every item is where the new division says, and none is lost.
4. An item whose owner doesn't change is never sent.
5. Each pair of owners exchanges at most one parcel each way.
6. Parcels may be unpacked in any order, with the same result.
7. A call that is refused changes nothing.
