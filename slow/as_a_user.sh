#!/bin/sh
# Adds the package to a new project, and releases a program that uses it with item types and
# closures of its own. That release proves the package's guards again for them, so it can fail even
# though the package's own proofs pass. It takes a minute or two.
set -eu

package=$(cd "$(dirname "$0")/.." && pwd)
project=$(mktemp -d)
trap 'rm -rf "$project"' EXIT
cd "$project"

stet new . tool empty > /dev/null
stet add "$package" scope/shards > added.txt 2>&1 || { cat added.txt; exit 1; }
if grep -E 'unproved guard|may not terminate' added.txt; then exit 1; fi

cat > src/main.stet <<'END'
must not panic

import scope/shards { Axis, Division, Plan, StridedSlice }

data Reading { place: Text, values: Map<Int, F64> }
data Enough {}

fn changed<T: Copy + Owned>(plan: Plan, items: [T]) -> List<T> {
  var inbox = plan.inbox(0, items)
  for parcel in plan.sends(1) { inbox.unpack(1, parcel.pack(items)) }
  inbox.finish()
}

fn main() {
  turns = Axis.rotating(4, 2)
  plan = Plan(Division.line(Axis.even(4, 2)), Division.line(turns))
  Console.print("{changed(plan, ['a', 'b'])} {changed(plan, [1.5, 2.5])}")
  Console.print("{changed(plan, List.filled(2, Reading { place: "attic", values: Map() })).size}")

  turns.part_of(1, StridedSlice { start: 3, stop: 0, step: -2 })
    .each(pick => Console.print("{pick.local} {pick.in_slice}"))

  var seen = List<Int>()
  for parcel in plan.sends(0) {
    parcel.each((source, target) => {
      seen.extend([source, target])
      if seen.size >= 2 { fail Enough {} }
    }) catch Enough(_) {}
  }

  Console.print("{seen}")
}
END

stet release > released.txt 2>&1 || { cat released.txt; exit 1; }
out/main > printed.txt
printf '%s\n' "['a', 'a'] [1.5, 1.5]" 2 '0 1' '1 0' '[1, 0]' | diff - printed.txt
echo "A user's release passed."
