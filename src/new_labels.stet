// Finds the labels in a load's batch that the cube lacks, and grows a catalog by them.
import csv
import csv/split
import ./batch
import ./catalog { Catalog }

// Some whole rows of a batch, and for each dimension that may grow, the labels in them that it
// lacks.
type Piece { start: Size, end: Size, lacking: List<Set<Text>>, is_valid: Bool = true }

// A batch's labels are looked through in this many pieces at once. That keeps a load, which has to
// read its batch twice, well under twice the time of an `add`.
const piece_count = 4

const line_breaks = ascii_set("\r\n")

fn Piece.search(edit self, catalog: Catalog, dimensions: [Size], columns: [Int], text: Str) {
  var reader = csv.reader(text.slice(@start, @end) else never, ',')
  if @start == 0 { _ = reader.next() }  // This is the header.

  while reader.next() {
    if reader.row.size != columns.size {
      fail csv.ParseError { line: reader.line, kind: :wrong_cell_count }
    }

    for nth, dimension in dimensions {
      label = reader.row[columns[dimension]]
      if not catalog.dimensions[dimension].has(label) { @lacking[nth].add(label) }
    }
  }
}

// For each of these dimensions, the batch's labels that it lacks. It stops at a line that isn't
// CSV, and leaves that to `parse`, which may have an earlier mistake to report.
fn lacking_labels(catalog: Catalog, dimensions: [Size], text: Str) -> List<Set<Text>> {
  var lacking = List.filled(dimensions.size, Set<Text>())
  reader = csv.named_reader(text, ',') catch _ { return lacking }
  columns = batch.find_columns(catalog, reader.names)

  // With no blank lines before the header, that's in the first piece.
  rows = text.trim_prefix("\u{feff}").trim_chars(line_breaks)

  // A later piece starts with the line break before it, or a label could lose a byte-order mark.
  var pieces = List<Piece>(), start = 0
  for end in split.split_offsets(rows.bytes, rows.size / piece_count + 1) + [rows.size] {
    pieces.push(Piece { start, end, lacking })
    start = end - 1
  }

  pieces.parallel_each((_, edit piece) => {
    piece.search(catalog, dimensions, columns, rows) catch _ { piece.is_valid = false }
  })

  for piece in pieces {
    for nth, labels in piece.lacking { lacking[nth].add_all(labels) }
    if not piece.is_valid { break }
  }

  lacking
}

// The catalog once the named dimensions have gained the batch's labels, each as one extension.
pub fn grown_for(catalog: Catalog, names: [Text], input: [u8]) -> Catalog {
  // No cell moves, and no other dimension grows.
  claim if succeeds {
    catalog.is_start_of(result) and result.keeps_cells_of(catalog)
  }

  claim if succeeds {
    every d, dimension in catalog.dimensions {
      names.has(dimension.name) or result.dimensions[d].labels == dimension.labels
    }
  }

  var grown = copy catalog
  if names.is_empty() { return grown }

  dimensions = Set.of(names.map(name => catalog.dimension_named(name))).keys().sorted()
  prove every d in dimensions {
    d < catalog.dimensions.size and names.has(catalog.dimensions[d].name)
  }

  for nth, labels in lacking_labels(catalog, dimensions, batch.whole_text(input)) {
    grown.grow(dimensions[nth], labels.keys().sorted())
  }

  grown
}
