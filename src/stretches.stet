// Goes through the selected cells of one slab, a stretch at a time.
//
// A stretch is the selected cells that differ only in the last dimension that has a choice of
// members. Here a member is mostly known by its rank among the wanted ones.
import ./address_order { axes_of, axis_of, slab_cells }
import ./layout { Slab, Span, cells_per_page, covers, row_major, volume }
import ./selection { Selection }

part proofs/stretches

// Where a stretch's cells are. They're `stride` apart for each member between them.
pub type Addresses {
  pub readonly start: Int,
  stride: Int,
  pub readonly members: [Size],
  pub readonly are_adjacent: Bool,
}
  claim if @are_adjacent {
    every nth in 0..@members.size { (@members[nth] - @members[0]) * @stride == nth }
  }

fn Addresses.new(start: Int, stride: Int, members: [Size]) -> Addresses {
  proved require stride > 0 and every i in 1..members.size { members[i - 1] < members[i] }
  claim result.start == start and result.stride == stride and result.members == members

  are_adjacent = (members[members.size - 1] - members[0]) * stride == members.size - 1
  Addresses { start, stride, members, are_adjacent }
}

pub spec fn Addresses.exact(self, nth: Int) -> Int {
  require 0 <= nth < @members.size

  @start + (@members[nth] - @members[0]) * @stride
}

pub fn Addresses.at(self, nth: Size) -> Int {
  require nth < @members.size
  claim result == @exact(nth)

  @start + (@members[nth] - @members[0]) * @stride
}

// It's always at one of the slab's stretches.
pub type Stretches {
  pub readonly slab: read Slab,
  pub readonly selection: read Selection,
  axes: List<Span>,
  pub readonly along: Size,

  // How far apart each dimension's members are, so that only the first address has to be calculated
  // in full.
  strides: List<Int>,
  pub readonly addresses: Addresses,

  // The stretch's first cell, by rank and by member.
  pub readonly ranks: List<Size>,
  cell: List<Size>,
}
  claim @slab.spans.size == @selection.wanted.size and @axes == axes_of(@slab, @selection)
  claim covers(@axes, @ranks) and @selection.is_ranked(@cell, @ranks)
  claim @along < @axes.size and @ranks[@along] == @axes[@along].first
  claim every d in @along + 1..@axes.size { @axes[d].size == 1 }
  claim @strides.size == @axes.size
  claim every d, stride in @strides { stride == stride_of(@slab.spans, d, @axes.size) }
  claim @addresses.start == address_in(@slab, @cell) and @addresses.stride == @strides[@along]
  claim @addresses.members
    == @selection.wanted[@along].numbers[@axes[@along].first..][..@axes[@along].size]

pub spec fn address_in(slab: Slab, cell: [Size]) -> Int {
  slab.first_page * cells_per_page + row_major(slab.spans, cell, min(cell.size, slab.spans.size))
}

// How many of the slab's selected cells come before this stretch.
pub spec fn Stretches.position(self) -> Int { row_major(@axes, @ranks, @axes.size) }

pub spec fn Stretches.size(self) -> Int { @axes[@along].size }

// The stretch's cells are the ones that are listed from its position on, and have its ranks.
pub proof fn stretch_is_listed(stretches: Stretches) {
  spec cells = slab_cells(stretches.slab, stretches.selection)
  claim 0 <= stretches.position()
    and 0 < stretches.size()
    and stretches.position() + stretches.size() <= cells.size
  claim every nth in 0..stretches.size() {
    stretches.selection.is_in_stretch(
      cells[stretches.position() + nth],
      stretches.ranks,
      stretches.along,
      nth,
    )
  } by {
    nth_cell_is_listed(stretches, nth)
  }

  // The strides give the addresses that the layout does.
  claim stretches.addresses.members.size == stretches.size()
  claim every nth in 0..stretches.size() {
    stretches.addresses.exact(nth) == address_in(stretches.slab, cells[stretches.position() + nth])
  } by {
    nth_cell_is_listed(stretches, nth)
  }

  nth_cell_is_listed(stretches, stretches.size() - 1)
}

fn stride_along(spans: [Span], dimension: Size) -> Int {
  require dimension < spans.size
  claim result == stride_of(spans, dimension, spans.size)

  var stride = 1
  for d in dimension + 1..spans.size { stride *= spans[d].size }

  stride
}

// Starts at the first stretch, or returns none if the slab has no selected cells.
pub fn Stretches.of(slab: Slab, selection: Selection) -> Stretches? {
  require 0 < slab.spans.size == selection.wanted.size
  claim if result is some(stretches) {
    stretches.slab == slab and stretches.selection == selection and stretches.position() == 0
  } else {
    slab_cells(slab, selection).size == 0
  }

  wanted = selection.wanted
  axes = List.filled_by(wanted.size, d => axis_of(slab.spans[d], wanted[d]))
  proof layout.empty_span_has_no_cells(axes, axes.size)
  if axes.any(axis => axis.size == 0) { return none }

  along = axes.find_last_where(axis => axis.size > 1) else 0
  ranks = axes.map(axis => axis.first)
  cell = List.filled_by(wanted.size, d => wanted[d].numbers[ranks[d]])
  proof first_cell_is_at_zero(axes, ranks, axes.size)
  proof stride_is_positive(slab.spans, cell, along, axes.size)

  strides = List.filled_by(axes.size, d => stride_along(slab.spans, d))
  members = selection.wanted[along].numbers[axes[along].first..][..axes[along].size]
  addresses = Addresses.new(slab.address_of(cell), strides[along], members)
  Stretches { slab, selection, axes, along, strides, addresses, ranks, cell }
}

// Moves on to the next stretch, like an odometer. After the last, it goes back to the first and
// returns false.
pub fn Stretches.advance(edit self) -> Bool {
  claim @slab == old @slab and @selection == old @selection
  claim (old self).position() + (old self).size()
    == if result { @position() } else { slab_cells(@slab, @selection).size }

  // The next stretch starts one position after this one's last cell.
  spec last = @ranks.with_item_at(@along, Size(@ranks[@along] + @size() - 1))
  proof moving_along(@axes, @ranks, last, @along, @axes.size)
  proof single_members_are_adjacent(@axes, @along, @axes.size)

  for d in reverse 0..@along {
    // Each dimension that has been passed has gone from its last wanted member to its first.
    invariant every e in d..@axes.size {
      @ranks[e] == @axes[e].first and last[e] == @axes[e].first + @axes[e].size - 1
    }

    axis = @axes[d]
    is_carried = @ranks[d] == axis.first + axis.size - 1
    @ranks[d] = if is_carried { axis.first } else { @ranks[d] + 1 }
    member = @selection.wanted[d].numbers[@ranks[d]]
    proof moving_along(@slab.spans, @cell, @cell.with_item_at(d, member), d, @axes.size)
    @addresses.start += (member - @cell[d]) * @strides[d]
    @cell[d] = member
    if not is_carried {
      proof carrying_adds_one(@axes, last, @ranks, d, @axes.size)
      return true
    }
  }

  proof last_cell_is_at_the_end(@axes, last, @axes.size)
  false
}
