# Reviews

## 2027-01-08, at e5699b5
**No bug found:** no wrong item, wrong refusal, lost data or panic.

### What I tried
- 100,000 random copies between grids, with Text items, against a model of my own. They had all three kinds of axis, steps both ways, empty slices, idle owners, and one array or two. Each went through an inbox and a list of my own, in place where it could, as a refused batch and then two shuffled halves. The bad messages were stray, repeated or of the wrong size, with senders up to both ends of Int. Every list and every refusal was right.
- About 7,000 timed plans and slices of 10^5 to 10^10 items among up to 10,000 owners, and a search for the slowest. With steps of 1, none of those took over 0.1 s.
- A user's release under `must not panic` with 18 item types, among them an empty record, optionals, NaN, trees and types with rules. It passed, as did slow/as_a_user.sh, a release with tasks and nested closures that wait, and both of README.md's examples.

### For the owner to decide
README.md or NOTES.md names each of these gaps.

1. **Should planning with a long step on both sides be able to take minutes?** Copy all of `Axis.rotating(1001 * n, owners, 512)` by a step of 1,001 to all of `Axis.rotating(1003 * n, owners + 1, 1)` by a step of 1,003. With n at a million times `owners`, owner 1 sends about a million items. Its `plan.sends(1)` took 40 s with 1,000 owners, and 98 s with 4,000. The same numbers of items and parcels take 0.05 and 0.08 s with steps of 1, and the first takes 0.2 s with only the source's long step. Speed's one figure for this is 1 s, for 100,000 items and 1,000 partners. That size took 5.6 s here, with blocks of 64 and n at 10^8.
2. **Should a list of your own go wrong without a word?** In README.md's shift, owner 1 should end with [d, e, f]. If its batch is unpacked before `keep_in_place`, it ends with [d, d, f], and the e is lost. If its parcel never comes, it ends with [e, e, f]. No call fails in either case. An inbox rules out both, but needs a second list. Neither way can tell a parcel of the right size from another plan or another round.
3. **Should one stray message hold up a whole batch?** This is NOTES.md's open question. In that shift, [d] from 0 and then [x] from 7 is refused, and leaves [e, e, f]. A worker that logs the refusal and goes on, as it could with its loop, loses the good parcel unless it gives it again.
4. **Is twice as long "about as long" for a batch?** From a rotation by 1 among 4,097 to one by 4,096 among 2, with 2^24 items, owner 1's `plan.unpack_batch` took 0.61 to 0.68 s, and the loop 0.33 to 0.36 s. That's 1.8 to 2.0 times, where Speed says 1.3 to 1.7.

### What's called proved
README.md said too much in two places, which the next commit corrects.
- It said that a user's release proves again that nothing panics, and tells of no unproved guards. That takes `must not panic` in the user's own code. Without it, the report for README.md's shift says "Packages can panic in 69 places in scope/shards". That a project with that line can be released is tested, and not proved.
- No claim says that `plan.inbox` accepts a copy whose target slice is the whole array. I made it refuse those whose columns go backward, and everything still proved. A test did catch it.

## 2027-01-08, second review, at 9fc510d
**No bug found in the code.** One sentence of README.md is wrong. It says "Items can be of any type that can be copied", but a `Str` can be copied and isn't accepted: `parcel.pack("a\nb".lines())` doesn't compile. Items also have to own their data, as a `Text` does.

### What I tried
The first review checked answers on small arrays, and timed one owner's plans. So I checked answers on the largest arrays, and timed whole jobs.
- 8,600 copies between arrays of 2^55 to 2^56 items, with steps of any length both ways, against exact counts worked out in Python. Each owner's totals were right, and so were the first six items of 65,000 parcels and of each part of a slice. I stopped 155 more after 2 s, unchecked. The 45 of those that I looked at were all between two rotations, which Speed says can be slow.
- 3,500 whole copies between arrays of about 4 million items, among up to 4,096 owners, against a copy made one item at a time. They included thin grids, many lengths of 0, and copies in place. Every list was right, by an inbox and by a list of my own, and no stage took over 0.7 s for all the owners together.
- 300 rounds of one plan, shared by threads, with its batches sent through JSON and bytes, its inboxes copied, and `keep` given one list as both of its lists. All were right.
- The ends of Int and of 2^56 in every argument of a rotation and a slice, a million given lengths, and senders that are all multiples of 2^36. Nothing panicked or was slow.
- A batch's extra memory, which was 3 to 11 MB for up to 100,000 messages, and 38 MB for a million. That's close to what Speed says. `stet release` of the package passed.

### For the owner to decide
The first review's four questions are still open. These two are new.

1. **Should a batch in a grid be far slower than a loop over `plan.receives`?** Let n be 4,000,000. Copy rows 0:101n:101 of `Division.grid(Axis.rotating(101 * n, 255), Axis.even(256, 256))` to rows 0:103n:103 of `Division.grid(Axis.rotating(103 * n, 256, 64), Axis.even(256, 1))`, with all the columns. Owner 1 gets 4 million items in 65,279 messages. Its `plan.unpack_batch` took **31 s**. Calling `plan.receives(1)`, and then unpacking each message by its parcel, gave the same list in **0.2 s**, and an inbox took 0.6 s. A loop that calls `plan.parcel`, as the ticket's did, took 15 s, so I don't count this as a bug. But Speed doesn't say which loop a batch is "about as long as", or that the loops differ so much. With 4,032 senders and a million items, the batch took 3 times as long as the `receives` loop with steps of 1, 18 times with steps of 10 and 11, and 44 times with 101 and 103.
2. **Should a slice that's written as in Python copy nothing, without a word?** Copy 1:-1:1 of the line a to j, to 1:-1:1 of the line A to J. In Python that's all but the two ends. Here both slices are empty, so the plan is accepted, and the inbox finishes as A to J. `part_of` gives no items either, though it refuses -3:10:1. NOTES.md says that a negative position doesn't count from the end, but README.md never does.
