#!/bin/sh
# Adds the package to a new project, and releases a program that makes each of its calls under
# `must not panic`, with item types and closures of its own. That release proves the package's
# guards again, so it can fail even though the package's own proofs pass. It takes a few minutes.
set -eu

package=$(cd "$(dirname "$0")/.." && pwd)
project=$(mktemp -d)
trap 'rm -rf "$project"' EXIT
cd "$project"

stet new . tool empty > /dev/null
stet add "$package" scope/shards > added.txt 2>&1 || { cat added.txt; exit 1; }
if grep -E 'unproved guard|may not terminate' added.txt; then exit 1; fi

cat > src/main.stet <<'END'
must not panic

import scope/shards { Axis, Division, Message, Plan, Section, StridedSlice }

data Reading { place: Text, values: Map<Int, F64> }
data Enough {}

fn changed<T: Copy + Owned>(plan: Plan, items: [T]) -> List<T> {
  var inbox = plan.inbox(0, items)
  for parcel in plan.sends(1) { inbox.unpack(1, parcel.pack(items)) }
  inbox.finish()
}

fn changed_in_place<T: Copy + Owned>(plan: Plan, items: [T]) -> List<T> {
  var new_items = copy items
  plan.keep(0, items, edit new_items)
  for parcel in plan.receives(0) { parcel.unpack(parcel.pack(items), edit new_items) }
  new_items
}

fn batched<T: Copy + Owned>(plan: Plan, sender: Int, items: [T]) -> (List<T>, List<T>) {
  batch = plan.receives(0).map(parcel => Message { sender, packed: parcel.pack(items) })
  var inbox = plan.inbox(0, items), new_items = copy items
  inbox.unpack_batch(batch) catch problem { Console.print("{problem}") }
  plan.unpack_batch(0, batch, edit new_items)
  (new_items, inbox.finish())
}

// Every second item of a line of 6 goes backward to its front, in place and through an inbox.
fn gathered<T: Copy + Owned>(items: [T]) -> (List<T>, List<T>) {
  along = Axis.even(6, 1)
  plan = Plan.of_slices(
    Section.line(along, StridedSlice { start: 1, stop: 6, step: 2 }),
    Section.grid(Division.line(along), StridedSlice { start: 0, stop: 1 }, StridedSlice { start: 2, stop: -1, step: -1 }),
  )

  var in_place = copy items
  plan.keep_in_place(0, edit in_place)
  (in_place, plan.inbox_over(0, items, items).finish())
}

// The rest of the package's calls.
fn print_facts() {
  along = Axis.of_lengths([1, 2])
  Console.print("{along.locate(2)?.owner else -1} {along.position(1, 0) else -1}")
  whole = Division.grid(along, along)
  Console.print("{whole.locate(2, 0)?.owner else -1} {whole.position(3, 2)?.row else -1}")
  Console.print("{along.local_size(1)} {whole.local_size(3)} {whole.local_shape(1).columns}")
  Console.print("{whole.shape().rows} {whole.owners()}")

  ends = StridedSlice { start: 0, stop: 3, step: 2 }
  corner = whole.part_of(3, ends, ends)
  Console.print("{corner.size()} {corner.slice_size()} {corner.list().map(pick => pick.local)}")

  plan = Plan(whole, Division.grid(Axis.even(3, 1), along))
  Console.print("{plan.owners()} {plan.kept_size(1)} {plan.parcel(3, 1)?.size() else -1}")
  inbox = plan.inbox(0, [true])
  Console.print("{inbox.awaited_senders()} {inbox.is_complete()}")
  _ = inbox.finish() catch problem { Console.print("{problem}") }
}

// A number from a message goes to these calls unchecked.
fn print_stray(plan: Plan, message: Str) {
  number = message.to_int() else return
  Console.print("{plan.parcel(number, 0) is none} {plan.parcel(1, number) is none}")
  var inbox = plan.inbox(0, ['a', 'b'])
  inbox.unpack(number, ['c']) catch problem { Console.print("{problem}") }
  _ = batched(plan, number, ['a', 'b']) catch problem { Console.print("{problem}") }
}

fn main() {
  turns = Axis.rotating(4, 2)
  plan = Plan(Division.line(Axis.even(4, 2)), Division.line(turns))
  Console.print("{changed(plan, ['a', 'b'])} {changed(plan, [1.5, 2.5])}")
  Console.print("{changed(plan, List.filled(2, Reading { place: "attic", values: Map() })).size}")

  turns.part_of(1, StridedSlice { start: 3, stop: 0, step: -2 })
    .each(pick => Console.print("{pick.local} {pick.in_slice}"))

  var seen = List<Int>()
  for parcel in plan.sends(0) {
    parcel.each((source, target) => {
      seen.extend([source, target])
      if seen.size >= 2 { fail Enough {} }
    }) catch Enough(_) {}
  }

  Console.print("{seen} {changed_in_place(plan, [u16(7), 8])}")
  Console.print("{gathered("abcdef".char_list())} {gathered([0.5, 1.5, 2.5, 3.5, 4.5, 5.5]).0}")
  Console.print("{gathered(List.filled(6, Reading { place: "attic", values: Map() })).1.size}")
  Console.print("{batched(plan, 1, ['a', 'b'])} {batched(plan, 1, [1.5, 2.5]).0}")
  Console.print("{batched(plan, 1, List.filled(2, Reading { place: "attic", values: Map() })).1.size}")
  print_facts()
  for message in Env.args() { print_stray(plan, message.utf8_lossy()) }
}
END

stet release > released.txt 2>&1 || { cat released.txt; exit 1; }
out/main -1 72057594037927937 > printed.txt
diff - printed.txt <<'END'
['a', 'a'] [1.5, 1.5]
2
0 1
1 0
[1, 0] [7, 7]
(['f', 'd', 'b', 'd', 'e', 'f'], ['f', 'd', 'b', 'd', 'e', 'f']) [5.5, 3.5, 1.5, 3.5, 4.5, 5.5]
6
(['a', 'a'], ['a', 'a']) [1.5, 1.5]
2
1 1
2 2
2 4 2
3 4
1 4 [3]
4 2 4
[2] false
the parcel from owner 2 hasn't been unpacked
true true
no parcel is awaited from owner -1
no parcel is awaited from owner -1
no parcel is awaited from owner -1
true true
no parcel is awaited from owner 72057594037927937
no parcel is awaited from owner 72057594037927937
no parcel is awaited from owner 72057594037927937
END
echo "A user's release passed."
