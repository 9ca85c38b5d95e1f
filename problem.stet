// Why a call was refused. A call that is refused changes nothing.

import ./division { Shape }

pub type Problem =
  | negative_size(Int)
  | too_few_owners(Int)
  | block_too_small(Int)
  | too_large
  | zero_step
  | slice_outside(Int)
  | shapes_differ(Shape, Shape)
  | wrong_old_size(Mismatch)
  | wrong_new_size(Mismatch)
  | wrong_parcel_size(Mismatch)
  | unexpected_parcel(Int)
  | missing_parcel(Size)

// How many items a list should have, and how many it has.
pub data Mismatch { expected: Size, found: Size }

pub Problem is Shown {
  fn text(self) -> Text {
    match self {
      :negative_size(size) => "a size or a length can't be negative, but one is {size}"
      :too_few_owners(owners) => "an axis needs at least one owner, and not {owners}"
      :block_too_small(block) => "a block needs at least one item, and not {block}"
      :too_large => "a count of items or owners is over 2^56"
      :zero_step => "a slice's step can't be 0"
      :slice_outside(position) => "the slice has position {position}, which is outside the array"
      :shapes_differ(from, to) =>
        "{from.rows} x {from.columns} items can't be copied to {to.rows} x {to.columns} places"
      :wrong_old_size(sizes) => "the owner's old list has {sizes}"
      :wrong_new_size(sizes) => "the owner's new list has {sizes}"
      :wrong_parcel_size(sizes) => "the parcel has {sizes}"
      :unexpected_parcel(sender) => "no parcel is awaited from owner {sender}"
      :missing_parcel(sender) => "the parcel from owner {sender} hasn't been unpacked"
    }
  }
}

pub Mismatch is Shown {
  fn text(self) -> Text {
    "{@found.with_noun("item")}, but should have {@expected.with_commas()}"
  }
}
