# Reviews

## 2027-01-08, at e5699b5
**No bug found:** no wrong item, wrong refusal, lost data or panic.

### What I tried
- 100,000 random copies between grids, with Text items, against a model of my own. They had all three kinds of axis, steps both ways, empty slices, idle owners, and one array or two. Each went through an inbox and a list of my own, in place where it could, as a refused batch and then two shuffled halves. The bad messages were stray, repeated or of the wrong size, with senders up to both ends of Int. Every list and every refusal was right.
- About 7,000 timed plans and slices of 10^5 to 10^10 items among up to 10,000 owners, and a search for the slowest. With steps of 1, none of those took over 0.1 s.
- A user's release under `must not panic` with 18 item types, among them an empty record, optionals, NaN, trees and types with rules. It passed, as did slow/as_a_user.sh, a release with tasks and nested closures that wait, and both of README.md's examples.

### For the owner to decide
README.md or NOTES.md names each of these gaps.

1. **Should planning with a long step on both sides be able to take minutes?** Copy all of `Axis.rotating(1001 * n, owners, 512)` by a step of 1,001 to all of `Axis.rotating(1003 * n, owners + 1, 1)` by a step of 1,003. With n at a million times `owners`, owner 1 sends about a million items. Its `plan.sends(1)` took 40 s with 1,000 owners, and 98 s with 4,000. The same numbers of items and parcels take 0.05 and 0.08 s with steps of 1, and the first takes 0.2 s with only the source's long step. Speed's one figure for this is 1 s, for 100,000 items and 1,000 partners. That size took 5.6 s here, with blocks of 64 and n at 10^8.
2. **Should a list of your own go wrong without a word?** In README.md's shift, owner 1 should end with [d, e, f]. If its batch is unpacked before `keep_in_place`, it ends with [d, d, f], and the e is lost. If its parcel never comes, it ends with [e, e, f]. No call fails in either case. An inbox rules out both, but needs a second list. Neither way can tell a parcel of the right size from another plan or another round.
3. **Should one stray message hold up a whole batch?** This is NOTES.md's open question. In that shift, [d] from 0 and then [x] from 7 is refused, and leaves [e, e, f]. A worker that logs the refusal and goes on, as it could with its loop, loses the good parcel unless it gives it again.
4. **Is twice as long "about as long" for a batch?** From a rotation by 1 among 4,097 to one by 4,096 among 2, with 2^24 items, owner 1's `plan.unpack_batch` took 0.61 to 0.68 s, and the loop 0.33 to 0.36 s. That's 1.8 to 2.0 times, where Speed says 1.3 to 1.7.

### What's called proved
README.md said too much in two places, which the next commit corrects.
- It said that a user's release proves again that nothing panics, and tells of no unproved guards. That takes `must not panic` in the user's own code. Without it, the report for README.md's shift says "Packages can panic in 69 places in scope/shards". That a project with that line can be released is tested, and not proved.
- No claim says that `plan.inbox` accepts a copy whose target slice is the whole array. I made it refuse those whose columns go backward, and everything still proved. A test did catch it.
