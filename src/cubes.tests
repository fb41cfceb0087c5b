// Generated layouts and selections, for tests.
import ./layout { Layout }
import ./selection { Members, Selection }

// The sizes that a layout starts with. Each makes a slab of several pages, so that even a small
// case has stretches that cross a page's end.
const starts: List<List<Size>> = [
  [5, 3, 90],
  [1350],
  [15, 90],
  [600, 2],
  [3, 1, 40, 10],
  [1, 30, 1, 40, 1],
  [2, 3, 2, 3, 2, 15],
]

pub type Start = Int where 0 <= it <= 6
pub type Dimension = Int where 0 <= it <= 5
pub type MemberCount = Int where 1 <= it <= 12
pub type Growth = List<(Dimension, MemberCount)> where it.size <= 5

pub fn grown_layout(start: Start, growth: Growth) -> Layout {
  sizes = starts[start]
  var grown = Layout.new(sizes.size)
  for dimension, size in sizes { grown.grow(dimension, size) }

  // With many dimensions, large steps would soon make millions of cells.
  for (dimension, count) in growth {
    grown.grow(dimension % sizes.size, if sizes.size <= 3 { count } else { count.ceil_div(6) })
  }

  grown
}

pub type Choice = everything | single(u8) | pattern(u16) | range(u8, u8)

// One for each dimension that a layout may have.
pub type Choices = [Choice; 6]

pub fn chosen(grown: Layout, choices: [Choice]) -> Selection {
  wanted = List.filled_by(grown.history.size, dimension => {
    size = grown.history[dimension].size
    Members.matching(size, member => match choices[dimension] {
      :everything => true
      :single(number) => member == Int(number) % size
      :pattern(bits) => ((bits >> (member % 16)) & 1) == 1
      :range(first, more) => 0 <= member - Int(first) % size <= more
    })
  })

  Selection { wanted }
}

// Every way to take one item from each list, in row-major order.
pub fn combinations<T: Copy>(lists: [List<T>]) -> List<List<T>> {
  var found: List<List<T>> = [[]]
  for items in lists {
    found = found.flat_map(start => items.map(item => start + [item]))
  }

  found
}

// The slow, plain way to list a selection's cells.
pub fn selected_cells(selection: Selection) -> List<List<Size>> {
  combinations(selection.wanted.map(members => members.numbers))
}
