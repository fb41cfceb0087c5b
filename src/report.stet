// What the commands print.
import ./catalog { Catalog }
import ./cell_file { Pages, Run }
import ./layout { page_of, slot_of }
import ./plan
import ./selection { Filter }
import ./store { Cube }

// The size of each dimension, and then each extension with its pages.
pub fn summary(catalog: Catalog) -> Text {
  var text = ""
  for dimension in catalog.dimensions {
    text.add("{dimension.name}: {dimension.labels.size.with_noun("member", "members")}\n")
  }

  for number, slab in catalog.layout.slabs {
    name = catalog.dimensions[slab.dimension].name
    added = slab.spans[slab.dimension].size
    text.add("slab {number}: {name} +{added}, {page_range(slab.first_page, slab.end_page)}\n")
  }

  text
}

fn page_range(first: Int, end: Int) -> Text {
  match end - first {
    0 => "no pages"
    1 => "page {first}"
    else => "pages {first}-{end - 1}"
  }
}

pub fn members(catalog: Catalog, dimension: Str) -> Text {
  catalog.dimensions[catalog.dimension_named(dimension)].labels.map(label => "{label}\n").join("")
}

pub fn location(cube: Cube, labels: [Text]) -> Text {
  cell = cube.catalog.cell_named(labels)
  slab = cube.catalog.layout.slab_of(cell)
  address = cube.catalog.layout.address_of(cell)
  page = page_of(address)

  var pages = Pages.new()
  pages.read(cube.cells, Run { first: page, end: page + 1 })
  "slab {slab}, page {page}, slot {slot_of(address)}: {pages.count_at(address)}\n"
}

// One line for each read that the query would make.
pub fn planned_pages(catalog: Catalog, filter: Filter) -> Text {
  pages = plan.pages_to_read(catalog.layout, selection.select(catalog, filter))
  var text = ""
  for run in cell_file.runs_of(pages) { text.add("{page_range(run.first, run.end)}\n") }
  text + "{pages.size} of {catalog.layout.page_count.with_noun("page", "pages")}\n"
}
