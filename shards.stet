// Divides a one- or two-dimensional array among owners, and plans a change from one division to
// another, or a copy from one slice to another. The package does no sending of its own, so it works
// with any way of moving the items. README.md ends with a map of the code.

pub module

// Every index and sum is proved to be in range. Run slow/as_a_user.sh after a change to generic
// code.
must not panic

import ./axis
import ./division
import ./inbox
import ./parcel
import ./plan
import ./problem
import ./section
import ./slice

// A number of owners, which is at least 1.
pub type Count = axis.Count

// How one axis is dealt: `Axis.even`, `Axis.of_lengths` or `Axis.rotating`.
pub type Axis = axis.Axis

// How a whole array is dealt: `Division.line` or `Division.grid`.
pub type Division = division.Division

// A number of rows and of columns.
pub type Shape = division.Shape

// A row and a column of the whole array.
pub type Cell = division.Cell

// An owner, and an index in that owner's own list.
pub type Place = axis.Place

// Every `step`th position along an axis, from `start` and before `stop`.
pub type StridedSlice = slice.StridedSlice

// The items of a slice that one owner holds, from `Axis.part_of` or `Division.part_of`.
pub type SlicePart = slice.SlicePart

// One of those items, with its index in the owner's list and in the slice.
pub type Pick = slice.Pick

// A slice of a divided array, as one end of a copy: `Section.line` or `Section.grid`.
pub type Section = section.Section

// A change from one division to another, `Plan.new(from, to)`, or a copy from one slice to another,
// `Plan.of_slices(source, target)`.
pub type Plan = plan.Plan

// Describes all that one owner sends to another.
pub type Parcel = parcel.Parcel

// Builds an owner's new list as its parcels arrive: `plan.inbox` or `plan.inbox_over`.
pub type Inbox<T: Copy + Owned> = inbox.Inbox<T>

// A sender's number and the items that it packed. `unpack_batch` takes a list of these.
pub type Message<T: Copy + Owned> = plan.Message<T>

// Why a call was refused.
pub type Problem = problem.Problem

// How many items a list should have, and how many it has.
pub type Mismatch = problem.Mismatch
