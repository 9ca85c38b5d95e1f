import parallel

test "workers on several threads can share a plan and its parcels" {
  from = Division.grid(Axis.even(60, 4), Axis.rotating(50, 2, 3))
  to = Division.grid(Axis.rotating(60, 3, 7), Axis.rotating(50, 3))
  change = Plan(from, to)
  before = List.filled_by(change.owners(), owner => cells_of(from, owner))
  parcels = parallel.filled_by(change.owners(), owner => change.sends(owner)).flatten()
  packed = parallel.map(parcels, parcel => parcel.pack(before[parcel.sender]))
  after = parallel.filled_by(change.owners(), owner => {
    var arriving = change.inbox(owner, before[owner])
    for i, parcel in reverse parcels {
      if parcel.receiver == owner { arriving.unpack(parcel.sender, packed[i]) }
    }

    arriving.finish()
  })

  for owner, cells in after { expect cells == cells_of(to, owner) }
}

fn cells_of(whole: Division, owner: Size) -> List<Cell?> {
  List.filled_by(whole.local_size(owner), index => whole.position(owner, index))
}

fn message(why: Problem) -> Text { "{why}" }

test message {
  :negative_size(-2)    => "a size or a length can't be negative, but one is -2"
  :too_few_owners(0)    => "an axis needs at least one owner, and not 0"
  :block_too_small(0)   => "a block needs at least one item, and not 0"
  :too_large            => "a count of items or owners is over 2^56"
  :zero_step            => "a slice's step can't be 0"
  :slice_outside(10)    => "the slice has position 10, which is outside the array"
  :shapes_differ(Shape { rows: 3, columns: 2 }, Shape { rows: 1, columns: 6 }) => "3 x 2 items can't be copied to 1 x 6 places"
  :wrong_old_size(Mismatch { expected: 3, found: 1 }) => "the owner's old list has 1 item, but should have 3"
  :wrong_new_size(Mismatch { expected: 3, found: 4 }) => "the owner's new list has 4 items, but should have 3"
  :wrong_parcel_size(Mismatch { expected: 2, found: 0 }) => "the parcel has 0 items, but should have 2"
  :wrong_new_size(Mismatch { expected: 1_000_000, found: 999 }) => "the owner's new list has 999 items, but should have 1,000,000"
  :wrong_parcel_size(Mismatch { expected: 1000, found: 1001 }) => "the parcel has 1,001 items, but should have 1,000"
  :unexpected_parcel(3) => "no parcel is awaited from owner 3"
  :missing_parcel(1)    => "the parcel from owner 1 hasn't been unpacked"
}

test "a copy and a change of division are refused for their shapes in the same words" {
  matrix = Division.grid(Axis.even(4, 2), Axis.even(6, 2))
  (one, four) = (StridedSlice { start: 0, stop: 1 }, StridedSlice { start: 0, stop: 4 })
  expect Plan.of_slices(Section.grid(matrix, four, one), Section.grid(matrix, one, four)) fails why
    and message(why) == "4 x 1 items can't be copied to 1 x 4 places"
  expect Plan(Division.line(Axis.even(10, 3)), Division.line(Axis.even(2000, 3))) fails why
    and message(why) == "1 x 10 items can't be copied to 1 x 2000 places"
}

test "a refusal for a list's size writes both numbers alike" {
  line = Division.line(Axis.even(1943, 1))
  expect Plan(line, line).inbox(0, List.filled(1944, 'a')) fails why
    and message(why) == "the owner's old list has 1,944 items, but should have 1,943"
}
