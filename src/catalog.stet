// The names of a cube's dimensions, the labels of their members, and the order in which they grew.
import bytes { Bytes }
import crc
import system
import ./layout { Layout }

// The heading of the counts in CSV, which no dimension can have as its name.
pub const count_column = "count"

// With two members in each of this many dimensions, a cube is already larger than any file.
pub const max_dimensions = 64

// A request that was turned down, and so changed nothing.
pub data Refusal { message: Text }

pub fn refuse(message: Str) -> Refusal { Refusal { message } }

// Names and labels are for good, so this keeps out accidents such as the CR from a Windows file, or
// an argument that isn't UTF-8 and so could never match a batch.
fn is_plain_text(text: Str) -> Bool {
  not text.is_empty()
    and text.bytes.all(byte => byte >= ' ')
    and system.raw_name_bytes(text) == text.bytes
}

pub type Dimension {
  pub readonly name: Text,
  pub readonly labels: List<Text> = [],
  members: Map<Text, Size> = Map(),
}

pub fn Dimension.member_named(self, label: Str) -> Size {
  @members.get(label) else fail refuse("{@name} has no member \"{label}\"")
}

pub type Catalog { pub readonly dimensions: List<Dimension>, pub readonly layout: Layout }

pub fn Catalog.new(names: [Text]) -> Catalog {
  if not (1 <= names.size <= max_dimensions) {
    fail refuse("a cube has from 1 to {max_dimensions} dimensions")
  }

  for at, name in names {
    // A query's options have the form DIMENSION=LABEL.
    if not is_plain_text(name) or name.has('=') or name == count_column {
      fail refuse("a dimension can't be named \"{name}\"")
    }

    if names[..at].has(name) { fail refuse("two dimensions are named \"{name}\"") }
  }

  Catalog { dimensions: names.map(name => Dimension { name }), layout: Layout.new(names.size) }
}

pub fn Catalog.names(self) -> List<Text> { @dimensions.map(dimension => dimension.name) }

pub fn Catalog.dimension_named(self, name: Str) -> Size {
  @dimensions.find_where(dimension => dimension.name == name)
    else fail refuse("there's no dimension \"{name}\"")
}

// The cell that has these labels, one for each dimension in order.
pub fn Catalog.cell_named(self, labels: [Text]) -> List<Size> {
  if labels.size != @dimensions.size {
    fail refuse("expected one label for each of {@names().join(", ")}")
  }

  var cell = List<Size>()
  for at, label in labels { cell.push(@dimensions[at].member_named(label)) }
  cell
}

// Adds the labels that the dimension doesn't have yet, as one extension. Passing over the others
// makes it safe to repeat a request whose outcome isn't known.
pub fn Catalog.grow(edit self, dimension: Size, labels: [Text]) {
  for label in labels {
    if not is_plain_text(label) { fail refuse("a label can't be \"{label}\"") }
  }

  edit grown = @dimensions[dimension]
  added = Set.of(labels.filter(label => not grown.members.has(label)))
  if added.is_empty() { return }

  @layout.grow(dimension, added.size) catch _ {
    fail refuse("the cube would be larger than a file can be")
  }

  for label in added {
    grown.members[label] = grown.labels.size
    grown.labels.push(label)
  }
}

// Only the requests are saved. Replaying them rebuilds the address tables, so no file can supply
// tables that break the layout's claims.
data Saved { dimensions: List<Text>, extensions: List<Extension> }
data Extension { dimension: Size, labels: List<Text> }

Saved is Bytes { is_saved = true }

// The version also stands for the format of the pages and the journal.
const signature = "cube 1\n"

// The signature, a checksum of the rest, and the history.
pub fn Catalog.encode(self) -> List<u8> {
  extensions = @layout.slabs.map(slab => {
    span = slab.spans[slab.dimension]
    labels = @dimensions[slab.dimension].labels[span.first..span.first + span.size]
    Extension { dimension: slab.dimension, labels }
  })

  body = bytes.encode(Saved { dimensions: @names(), extensions })
  concat([signature, crc.crc32c(0, body).le_bytes(), body])
}

// Returns none unless the contents are a whole, undamaged catalog.
pub fn decode(contents: [u8]) -> Catalog? {
  rest = try contents.strip_prefix(signature)
  checksum = try rest.le32(0)
  body = rest[4..]
  if crc.crc32c(0, body) != checksum { return none }

  saved = try bytes.try_decode<Saved>(body)
  var catalog = Catalog.new(saved.dimensions) catch _ { return none }
  for extension in saved.extensions {
    if extension.dimension >= catalog.dimensions.size { return none }
    catalog.grow(extension.dimension, extension.labels) catch _ { return none }
  }

  catalog
}
