// The steps from what a parcel holds to the rules about positions.

part of proved

// This is the item that belongs at this index of the owner's new list.
spec fn is_old_item(
  change: Plan,
  owner: Size,
  before: [List<Int>],
  index: Int,
  found: Int?,
) -> Bool {
  before.get(change.old_owner(owner, index)) is some(old_items)
    and old_items.get(change.old_index(owner, index)) is some(item)
    and found == item
}

proof fn all_items_arrived(change: Plan, owner: Size, before: [List<Int>], items: [Int]) {
  require items.size == change.to.local_size(owner)
  require every index in 0..items.size {
    is_old_item(change, owner, before, index, items.get(index))
  }

  claim is_new_list(change, owner, before, items)

  prove every row in 0..change.to.rows.size {
    every column in 0..change.to.columns.size {
      if change.to.owner_of(row, column) == owner {
        before.get(change.from.owner_of(row, column)) is some(old_items)
          and old_items.get(change.from.index_of(row, column)) is some(item)
          and items.get(change.to.index_of(row, column)) == item
      }
    }
  } by {
    index = change.to.index_of(row, column)
    division.leads_back(change.to, row, column)
    unfold change.old_owner(owner, index)
    unfold change.old_index(owner, index)
  }
}

proof fn owed_are_owners(change: Plan, owner: Size) {
  claim every index in 0..change.to.local_size(owner) {
    0 <= change.old_owner(owner, index) < change.from.owners()
  }
}

// The position of a parcel's item belongs to its receiver in the new division.
proof fn sent_to_new_owner(change: Plan, parcel: Parcel, n: Int, row: Int, column: Int) {
  require change.has_parcel(parcel), 0 <= n < parcel.sources().size
  require change.from.locate(row, column) is some(was)
    and was.owner == parcel.sender
    and was.index == parcel.sources()[n]
  claim change.to.locate(row, column) is some(now) and now.owner == parcel.receiver

  plan.parcel_places(change, parcel)
  target = parcel.targets()[n]
  plan.old_place(change, parcel.receiver, target)
  (its_row, its_column) = change.to.position_of(parcel.receiver, target)
  division.leads_back(change.from, row, column)
  division.leads_back(change.from, its_row, its_column)
  division.is_located(change.to, row, column)
}
