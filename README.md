# shards

A parallel program deals a large array out to its workers, and different stages often want it dealt differently. This package works out which worker, or *owner*, holds each item of a one- or two-dimensional array, and which items of a strided slice are each owner's. Its main job is to plan a change from one division to another, and to pack and unpack the *parcels* of items that the owners have to exchange. It can also copy a slice of one array to a slice of another. It sends nothing itself, so it works with threads, processes or machines.

## A first program
Make a project and add the package to it. DIR is the full path of this folder.

```sh
stet new first tool empty
cd first
stet add DIR scope/shards
```

Replace src/main.stet with this program, which moves ten letters among three owners:

```stet
import scope/shards { Axis, Division, Plan, StridedSlice }

fn main() {
  blocks = Axis.even(10, owners: 3)  // 0 1 2 3 | 4 5 6 | 7 8 9
  turns = Axis.rotating(10, owners: 3, block: 2)  // 0 1 6 7 | 2 3 8 9 | 4 5

  // Translate a position to its owner and local index, and back.
  if turns.locate(8) is some(place) {
    Console.print("position 8 is item {place.index} of owner {place.owner}")
  }

  if turns.position(1, 2) is some(position) { Console.print("that item is at position {position}") }

  // Of the positions 0, 3, 6 and 9, owner 1 has the second and the last.
  part = turns.part_of(1, StridedSlice { start: 0, stop: 10, step: 3 })
  part.each(pick => Console.print("owner 1's item {pick.local} is item {pick.in_slice} of the slice"))

  // Change from blocks to turns.
  plan = Plan(Division.line(blocks), Division.line(turns))
  held: List<List<Char>> = ["abcd".char_list(), "efg".char_list(), "hij".char_list()]
  var inboxes = List.filled_by(plan.owners(), owner => plan.inbox(owner, held[owner]))
  for owner, items in held {
    for parcel in plan.sends(owner) {
      packed = parcel.pack(items)  // A real program sends this list to parcel.receiver.
      inboxes[parcel.receiver].unpack(owner, packed)
    }
  }

  for owner, inbox in take inboxes { Console.print("owner {owner} now has {inbox.finish()}") }
}
```

Run it with `stet run src/main.stet`. It prints:

```text
position 8 is item 2 of owner 1
that item is at position 8
owner 1's item 1 is item 1 of the slice
owner 1's item 3 is item 3 of the slice
owner 0 now has ['a', 'b', 'g', 'h']
owner 1 now has ['c', 'd', 'i', 'j']
owner 2 now has ['e', 'f']
```

In this package's own folder, `stet run demo/main.stet` does the same for a matrix, on several threads.

## Copying a slice
`Plan.of_slices(source, target)` copies row i and column j of one section to row i and column j of another, each counted in its slice's own direction. A section is a division with a slice of each axis. The two arrays may differ in shape, division and number of owners, and every other place of the target keeps its item. It's a `Plan` like any other, whose old lists are the owners' whole source lists, and whose new ones are their whole target lists. Start its inboxes with `inbox_over`, which takes the target list.

The source and the target may be the same array, and the slices may overlap. The result is as if the whole source slice were read first. To do that in its one list, with no second copy, each worker has to keep to this order:
1. Pack all of its parcels.
2. Move what stays, by `keep_in_place`.
3. Unpack what it receives, in any order. A parcel that comes early has to wait.

```stet
import scope/shards { Axis, Message, Plan, Section, StridedSlice }

fn main() {
  // Shift a line to the right by one.
  blocks = Axis.even(10, owners: 3)
  plan = Plan.of_slices(
    Section.line(blocks, StridedSlice { start: 0, stop: 9 }),
    Section.line(blocks, StridedSlice { start: 1, stop: 10 }),
  )

  var held: List<List<Char>> = ["abcd".char_list(), "efg".char_list(), "hij".char_list()]
  var batches = List.filled(plan.owners(), List<Message<Char>>())
  for owner, edit items in held {
    for parcel in plan.sends(owner) {
      batches[parcel.receiver].push(Message { sender: owner, packed: parcel.pack(items) })  // 1
    }

    plan.keep_in_place(owner, edit items)  // 2
  }

  for owner, edit items in held { plan.unpack_batch(owner, batches[owner], edit items) }  // 3

  for items in held { Console.print("{items}") }  // ['a', 'a', 'b', 'c'], ['d', 'e', 'f'], ['g', 'h', 'i']
}
```

## The calls
Everything counts from 0. An owner keeps its items in one list, in the order of their positions, which in two dimensions is row by row. Items can be of any type that can be copied and owns its data. So a `Text` will do, but not a borrowed `Str`, such as a line from `lines()`.

| Call | What it does |
|-|-|
| `Axis.even(size, owners)` | One block each. If they can't be equal, the first owners get one more item. |
| `Axis.of_lengths(lengths)` | One block each, of the given lengths. A length may be 0. |
| `Axis.rotating(size, owners, block)` | Blocks handed out in turn, starting with owner 0. `block` is 1 if you leave it out. |
| `Division.line(axis)` | A one-dimensional array, which counts as a single row. |
| `Division.grid(rows, columns)` | A two-dimensional array, from two axes. Its owners form a grid, and are numbered row by row. |
| `locate`, `position` | On an axis or a division: from a position to its owner and local index, and back. They return none if there's no such item. |
| `local_size(owner)` | How many items an owner holds. A division also has `local_shape(owner)`. |
| `part_of(owner, slice)` | An owner's part of a slice, with `size()`, `each(visit)` and `list()`. A division takes a slice for each axis. |
| `Plan(from, to)` | A change between two divisions of the same shape. They may have different numbers of owners. |
| `Section.line(axis, slice)`, `Section.grid(division, rows, columns)` | One end of a copy. |
| `Plan.of_slices(source, target)` | A copy between two sections. It refuses a bad slice as `part_of` does, and then slices of different shapes. |
| `plan.sends(owner)`, `plan.receives(owner)` | An owner's parcels, each with `sender`, `receiver` and `size()`. |
| `plan.parcel(sender, receiver)` | Just one parcel. It's none if there's nothing to send, or if either number isn't an owner. |
| `plan.kept_size(owner)` | How many of the copied items stay with the owner. |
| `parcel.pack(old_items)` | The list of items to send, in the order of their positions in the source. |
| `plan.inbox(owner, old_items)` | Starts the owner's new list. Call `unpack(sender, packed)` as parcels come, in any order, and then `finish()`. It refuses a stray, repeated or missing parcel. |
| `plan.inbox_over(owner, old_items, new_items)` | The same for a copy. It takes the owner's target list, and finishes as that list with the copied items in it. `plan.inbox` will only do if the plan fills the whole target array. |
| `inbox.unpack_batch(batch)` | Unpacks a list of `Message { sender, packed }`. Batches and single parcels can be mixed. |
| `inbox.is_complete()` | Whether every parcel has been unpacked. A worker receives until it's true. |
| `inbox.awaited_senders()` | The owners whose parcels haven't been unpacked yet, in order. |
| `plan.keep(owner, old_items, edit new_items)`, `parcel.unpack(packed, edit new_items)` | Fill a list of your own, in place of an inbox. Then it's up to you to unpack every parcel. |
| `plan.unpack_batch(owner, batch, edit new_items)` | Unpacks a batch into a list of your own. It refuses a list of the wrong size first, and then whatever a new inbox would. It doesn't move what stays, or notice a parcel that's missing or repeated from an earlier batch. |
| `plan.keep_in_place(owner, edit items)` | `keep`, where the source and the target are one list. |
| `parcel.each(visit)` | Gives each item's old and new local index, for items that aren't kept in a list. |

**A negative position doesn't count from the end.** For all but the ends of 10 items, write start 1 and stop 9. A slice is refused if its step is 0, or if one of its positions is outside the array. One with no positions, such as from 1 up to -1, is refused as outside too if its start and stop differ, either is negative, and its axis has any items. To go backward as far as 0, you do write a stop of -1.

A batch may be empty, and needn't have all of an owner's parcels. It fails with the refusal of its first bad message, and a sender's second message is unexpected. **A refused batch unpacks nothing,** not even the messages before the bad one, so give the good ones again.

`inbox.unpack`, `plan.parcel` and a `Message` take any Int for an owner, so a number from a message needs no check. An inbox refuses a sender that it doesn't await as `unexpected_parcel`, with the number as it was given, whatever the size of the packed list. In every other call, an owner's number has to be from 0 to 2^56. Any other is a bug of yours, and panics.

A call that's refused fails with a `Problem`. A packed parcel is just its items, so one from another plan can only be noticed by its size. If two changes can be under way at once, label your messages.

## Speed
Expect planning to take milliseconds, even for 10^12 items, and moving the items to take 1 to 25 ns each. Each worker can make its own plan, and pays only for its own parcels. A parcel is kept as a repeating pattern, so planning takes no step for each item when both sides are in blocks, or when the pattern of owners soon repeats. The exceptions are under Slow calls.

### Which call to choose
- **To list an owner's parcels,** use `plan.sends` or `plan.receives`.
- **To build the new list,** use an inbox, which notices a missing parcel. It needs room for about two copies of the items that it gets.
- **If memory is short,** fill a list of your own, which needs room for only one parcel more. Its time follows the items that are copied, and not the size of the list. In place, you need room for all the parcels that you send.
- **If the plan itself is too large,** ask for one parcel at a time by `plan.parcel`, and don't use an inbox, which plans them all at once. For 2^28 items between the rotations in the table's last row, that takes 13 MB, against 1 GB.
- **If you have many messages at hand,** unpack them as a batch, in any order. A full batch takes about as long as a loop over `plan.receives`, and at most about three times as long outside the slow cases below. A batch of a few pays only for those. `plan.unpack_batch` needs about 30 bytes for each message, and up to about 16 MB for each axis.

These times are from bench/main.stet, on one core:

| Job | Time |
|-|-|
| Packing and unpacking 16.8 million Ints among 16 owners, in blocks or tiles | 20 to 70 ms |
| The same, to or from a rotation by 1 to 5 items | 100 to 230 ms |
| Any of those through inboxes | 60 to 400 ms |
| Shifting or turning over 4,096 x 4,096 Ints, into other lists or in place | 15 to 150 ms |
| Unpacking a batch of 4 million items from 255 x 256 senders | 70 to 120 ms |
| Planning one owner's parcels for 10^12 items, with up to 10,000 partners | 0.01 to 80 ms |
| The same, with 1,000,000 partners | 650 ms |
| The same, from a rotation by 4,096 among 16 owners to one by 1 among 4,097 | 2.3 s, and over 1 GB |

### Slow calls
- **Planning between rotations that seldom line up is slow, and can run out of memory.** It does for 2^56 items among 2 owners, from a rotation by 2^27+1 to one by 2^27+3. A single parcel's pattern can grow with the square root of the axis's size, and so can `part_of` a slice with a long step. With many partners, planning can take a step and 50 to 100 bytes for each position that the owner holds along that axis.
- **Planning a copy with a long step over a rotation** can cost that much for each of the owner's positions in the slice. With steps of 1,001 and 1,003, `sends` or `receives` took 0.2 s and 70 MB for an owner of a million items, and 1 s and 600 MB for one of 60 million. Their time follows the owner's items plus its partners, and not their product.
- **`plan.parcel`, with long steps between two rotations,** can search all of the owner's items each time. For that owner of a million, asking for its 1,000 parcels one at a time takes 40 s. Use `sends` or `receives` instead.
- **`plan.unpack_batch` can be as slow with such steps,** if it has fewer than half as many messages as the owner has senders along an axis, or if the owner has over a million runs of items along it before they repeat. A full batch took 0.25 s for that owner, but 75 s for one of 1.2 million items. Use `receives` or an inbox instead.
- **A batch of millions of messages of one or two items,** into your own list of a grid, takes up to 5 times as long as the loop if it's shuffled.
- **`keep_in_place`** is up to four times as slow as `keep`, in a rotation by a few items.

## What's proved
These hold for every size and any number of owners, and `stet prove --thorough` proves them. proved.stet states the rules that take several calls, and proofs/ has the lemmas.

**Positions**
- Every position has exactly one owner and one local index, in one dimension or two. Translating there and back returns it, from either side.
- Along an axis, an owner's items are in the order of their positions. A grid's owners, and each owner's items, are numbered row by row, and `local_shape` gives an owner's numbers of rows and columns.
- Even blocks differ by at most one item, with the longer ones first. Each owner gets the length that was given for it. Blocks are in the order of their owners, and a rotation gives each block to the owner whose turn it is.

**Slices**
- `part_of` refuses a slice exactly when its step is 0, one of its positions is outside the array, or a negative end leaves it empty, as The calls says. So no slice is taken as empty that would have positions if negative ones counted from the end.
- A part's `list()` has each of the slice's items that the owner holds, once, and nothing else. They're in the order of the owner's list, and each has the right index there and in the slice. `size()` and `slice_size()` count them rightly, and `each` visits the same items in the same order.

**Changes of division, and copies**
- `Plan(from, to)` is refused exactly when the shapes differ. Its `shapes_differ` holds the old shape first, and then the new one. Each item keeps its position.
- `Plan.of_slices` is refused exactly when one of its slices would be, or their shapes differ. Its `shapes_differ` holds the source slice's shape first. Row i and column j of the source slice go to row i and column j of the target slice, and nothing goes anywhere else.
- One owner has a parcel for another exactly when an item goes from the one to the other, and never has two. It holds just those items, so an item that stays is never sent. `sends`, `receives` and `parcel` all agree on that.
- `sends` is in the order of its receivers, and `receives` of its senders. A parcel's items are packed in the order of the sender's list, and `parcel.each` visits each once, in that order.
- Once an owner has moved what stays and unpacked all of its parcels, in any order, every copied item is in its new place, and every other place is as it was. That holds for an inbox, for a list of your own, and within one list if you keep to the three steps under Copying a slice.
- With lists of the right sizes, none of those calls is refused, except that `plan.inbox` may refuse a copy. That it accepts a copy which fills the whole target array is only tested.
- `keep`, `keep_in_place` and a parcel's `unpack` change only their own items' places. If one of those or an inbox's `unpack` is refused, it changes nothing.
- An inbox takes a sender's parcel only once, and doesn't finish while it awaits one.
- Any Int can be given to `inbox.unpack` and `plan.parcel`, and none is taken for another owner's. A sender that isn't awaited is refused as `unexpected_parcel` with that number, and `plan.parcel` is none if either number isn't an owner.
- `plan.owners()` is the larger number of owners, `kept_size` counts the items that stay, and `awaited_senders` lists each sender that's still awaited, once and in order.

**Batches**
- An inbox accepts a batch exactly when it would accept each message in turn. It then has the same items, and awaits the same parcels, as if it had been given them one at a time.
- `plan.unpack_batch` accepts a batch exactly when the list is of the right size, no sender is repeated, and each message is the size of a parcel that its sender has for this owner. The list is then just as if the messages had been unpacked one at a time.
- A refused batch changes nothing, in an inbox or in a list of your own.

**Panics**
- No call panics, and every loop ends. The run-time checks stay in the built program, so your release's report may still count them as places where the package can panic.

### Where the proofs stop
- What's packed, kept and unpacked is proved for items of type Int, and the code is the same for any other type. To have it proved for your own types that nothing panics, say `must not panic` in your project. Its first release can then take a few minutes.
- The proofs don't cover your own closures, or running out of memory.
- An owner number that isn't from 0 to 2^56 panics at your call, except in `inbox.unpack`, `plan.parcel` and a `Message`.
- The proofs suppose that what you unpack is what its sender packed for that plan. Only its size is checked, at run time.
- The proofs of `plan.unpack_batch` trust that Stet's sort only asks for the keys of the items that it's given.
- They say nothing of speed or memory.
- The proofs of `each` count the calls of a one-line helper. That it calls your closure is only tested.

## What's only tested
The tests compare the package with a slow model that deals the items out one at a time, for up to 40 owners on an axis and 20,000 items. They also check the sizes and first items of parcels and slices of up to 2^56. Run them with `stet test --thorough --scripts`. These things are tested, and not proved:
- An `each` stops at the first call of your closure that fails, and passes the failure on.
- An inbox only makes a few copies of each item, however their sizes differ.
- `keep_in_place` and `plan.unpack_batch` make no copy of the list.
- A refused call fails with the right `Problem`, where that isn't given above, and in the right words. That includes the order in which a copy's slices are checked, and which refusal a batch gets.
- Planning is quick for huge axes whose patterns are short, and for an owner with few partners among many owners. Slow calls, above, says where it isn't.
- Planning with long steps follows an owner's items plus its partners, and a batch in a grid keeps up with a loop. The scripts in test/ time those.

That a project which says `must not panic` can be released is tested by slow/as_a_user.sh. It adds the package to a new project that makes every call, with item types and closures of its own. `stet test` doesn't run that.

## A map of the code
shards.stet lists what users can import. A parcel is worked out one axis at a time, and each of these terms builds on those above it:

| Term | File | What it is |
|-|-|-|
| Comb | comb.stet | Positions in teeth of equal width, at equal distances. An owner's *share* of an axis is a comb. |
| Progression | lane.stet | A user's `StridedSlice`, once it's checked against its axis. Its positions are numbered by *rank*, and a `Pairing` copies each rank of the source to the same rank of the target. |
| Lane | lane.stet | The ranks of a progression whose positions are in one share. |
| Strip | overlap.stet | Evenly spaced runs of items, with their indexes in two lists. It's what the inner loops copy. |
| Overlap | overlap.stet, lane_overlap.stet | The items that two combs or two lanes have in common, as strips. Strips that repeat are kept once, as a *cycle*. |
| Link | route.stet | The overlap of one sender and one receiver, along one axis. finder.stet finds an owner's links. |
| Survey | survey.stet | One pass over an owner's lane, which notes where it meets each partner. It makes links quicker to find when steps are long, and never changes them. |
| Route | route.stet | A link of rows crossed with a link of columns. An owner's route to itself is what it keeps. |
| Parcel | parcel.stet | A route that has items, between two different owners. |

So `plan.sends`, in plan.stet, finds the owner's links along each axis, and crossing.stet pairs them into parcels. batch.stet finds just the links that its messages need.

Overlaps are found in two ways, for speed. Along an axis where both steps are 1, a copy overlaps two combs, which gives fewer and longer strips. Other steps need lanes. `part_of` has only one slice, so it makes that a comb, whatever its step.
