// The steps from what a parcel holds to the rules about positions.

part of proved

// This is the item that belongs at this index of the owner's new list.
spec fn is_old_item(
  change: Plan,
  owner: Size,
  before: [List<Int>],
  index: Int,
  found: Int?,
) -> Bool {
  before.get(change.old_owner(owner, index)) is some(old_items)
    and old_items.get(change.old_index(owner, index)) is some(item)
    and found == item
}

spec fn has_sender(order: [Size], sender: Int) -> Bool {
  0 <= sender <= 1 << 56 and order.has(Size(sender))
}

// The places that nothing is copied to have the items of `target`.
spec fn has_old_items(change: Plan, owner: Size, target: [Int], items: [Int]) -> Bool {
  every index, item in target {
    if change.old_owner(owner, index) < 0 { items.get(index) == item }
  }
}

proof fn all_items_arrived(change: Plan, owner: Size, before: [List<Int>], items: [Int]) {
  require items.size == change.to.local_size(owner)
  require every index in 0..items.size {
    if change.old_owner(owner, index) >= 0 {
      is_old_item(change, owner, before, index, items.get(index))
    }
  }

  claim is_new_list(change, owner, before, items)

  prove every row in 0..change.to.rows.size {
    every column in 0..change.to.columns.size {
      (from_row, from_column) = (change.old_row(row), change.old_column(column))
      if change.to.owner_of(row, column) == owner and from_row >= 0 and from_column >= 0 {
        before.get(change.from.owner_of(from_row, from_column)) is some(old_items)
          and old_items.get(change.from.index_of(from_row, from_column)) is some(item)
          and items.get(change.to.index_of(row, column)) == item
      }
    }
  } by {
    if change.to.owner_of(row, column) == owner {
      index = change.to.index_of(row, column)
      division.leads_back(change.to, row, column)
      was_held(change, owner, index)
    }
  }
}

proof fn rest_is_left(change: Plan, owner: Size, target: [Int], items: [Int]) {
  require target.size == change.to.local_size(owner), has_old_items(change, owner, target, items)
  claim leaves_the_rest(change, owner, target, items)

  prove every row in 0..change.to.rows.size {
    every column in 0..change.to.columns.size {
      if change.to.owner_of(row, column) == owner
          and (change.old_row(row) < 0 or change.old_column(column) < 0) {
        target.get(change.to.index_of(row, column)) is some(item)
          and items.get(change.to.index_of(row, column)) == item
      }
    }
  } by {
    division.leads_back(change.to, row, column)
    was_held(change, owner, change.to.index_of(row, column))
  }
}

proof fn owed_are_owners(change: Plan, owner: Size) {
  claim every index in 0..change.to.local_size(owner) {
    change.old_owner(owner, index) < change.from.owners()
  }
}

// The place that a parcel's item goes to belongs to its receiver.
proof fn sent_to_new_owner(change: Plan, parcel: Parcel, n: Int, row: Int, column: Int) {
  spec (from_row, from_column) = (change.old_row(row), change.old_column(column))

  require change.has_parcel(parcel), 0 <= n < parcel.sources().size
  require change.from.locate(from_row, from_column) is some(was)
    and was.owner == parcel.sender
    and was.index == parcel.sources()[n]
  require change.to.locate(row, column) is not none

  claim change.to.locate(row, column) is some(now) and now.owner == parcel.receiver

  plan.parcel_places(change, parcel)
  target = parcel.targets()[n]
  plan.old_place(change, parcel.receiver, target)
  (its_row, its_column) = change.to.position_of(parcel.receiver, target)
  division.leads_back(change.from, from_row, from_column)
  division.leads_back(change.from, change.old_row(its_row), change.old_column(its_column))
  plan.one_partner(change, row, column, its_row, its_column)
  division.is_located(change.to, row, column)
}
