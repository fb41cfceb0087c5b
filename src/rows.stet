// Goes through the selected cells of one slab, a row at a time.
//
// A row is the selected cells that differ only in the last dimension that has a choice of members.
// Here a member is mostly known by its rank among the wanted ones.
import ./layout { Slab, Span }
import ./order { axis_of }
import ./selection { Selection }

// It's always at one of the slab's rows.
pub type Rows {
  slab: read Slab,
  selection: read Selection,
  axes: List<Span>,
  pub readonly along: Size,

  // A row's cells are this far apart for each member between them, so only the first one's address
  // has to be calculated in full.
  stride: Int,

  // The row's first cell, by rank and by member.
  pub readonly ranks: List<Size>,
  cell: List<Size>,
}

// Starts at the first row, or returns none if the slab has no selected cells.
pub fn Rows.of(slab: Slab, selection: Selection) -> Rows? {
  wanted = selection.wanted
  axes = List.filled_by(wanted.size, d => axis_of(slab.spans[d], wanted[d]))
  if axes.any(axis => axis.size == 0) { return none }

  along = axes.find_last_where(axis => axis.size > 1) else 0
  var stride = 1
  for d in along + 1..axes.size { stride *= slab.spans[d].size }

  ranks = axes.map(axis => axis.first)
  cell = List.filled_by(wanted.size, d => wanted[d].numbers[ranks[d]])
  Rows { slab, selection, axes, along, stride, ranks, cell }
}

// Moves on to the next row, like an odometer. After the last, it goes back to the first and returns
// false.
pub fn Rows.advance(edit self) -> Bool {
  for d in reverse 0..@along {
    axis = @axes[d]
    is_carried = @ranks[d] == axis.first + axis.size - 1
    @ranks[d] = if is_carried { axis.first } else { @ranks[d] + 1 }
    @cell[d] = @selection.wanted[d].numbers[@ranks[d]]
    if not is_carried { return true }
  }

  false
}

// Where a row's cells are.
pub data Addresses { start: Int, stride: Int, members: [Size] }

pub fn Addresses.at(self, nth: Size) -> Int { @start + (@members[nth] - @members[0]) * @stride }

pub fn Addresses.are_adjacent(self) -> Bool { @at(@members.size - 1) == @start + @members.size - 1 }

pub fn Rows.addresses(self) -> Addresses {
  axis = @axes[@along]
  members = @selection.wanted[@along].numbers[axis.first..axis.first + axis.size]
  Addresses { start: @slab.address_of(@cell), stride: @stride, members }
}
