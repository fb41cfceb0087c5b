// Generated three-dimensional layouts and selections, for tests.
import ./layout { Layout }
import ./selection { Members, Selection }

pub type Dimension = Int where 0 <= it <= 2
pub type MemberCount = Int where 1 <= it <= 12
pub type Growth = List<(Dimension, MemberCount)> where it.size <= 5

// Starts with a slab of several pages, so that even a small case has rows that cross a page's end.
pub fn grown_layout(growth: Growth) -> Layout {
  var grown = Layout.new(3)
  for (dimension, count) in [(0, 5), (1, 3), (2, 90)] { grown.grow(dimension, count) }
  for (dimension, count) in growth { grown.grow(dimension, count) }
  grown
}

pub type Choice = everything | single(u8) | pattern(u16)

pub fn chosen(grown: Layout, choices: [Choice]) -> Selection {
  wanted = List.filled_by(3, dimension => {
    size = grown.history[dimension].size
    Members.matching(size, member => match choices[dimension] {
      :everything => true
      :single(number) => member == Int(number) % size
      :pattern(bits) => ((bits >> (member % 16)) & 1) == 1
    })
  })

  Selection { wanted }
}

// The slow, plain way to list a selection's cells.
pub fn selected_cells(selection: Selection) -> List<List<Size>> {
  var cells = List<List<Size>>()
  for x in selection.wanted[0].numbers {
    for y in selection.wanted[1].numbers {
      for z in selection.wanted[2].numbers { cells.push([x, y, z]) }
    }
  }

  cells
}
