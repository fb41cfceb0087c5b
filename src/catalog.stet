// The names of a cube's dimensions, the labels of their members, and the order in which they grew.
// It also has the seal of the record of loads, so that one file says which changes took effect.
import bytes { Bytes }
import crc
import system
import ./layout { Layout, Slab }
import ./record { Seal, empty_seal }

part proofs/catalog

// The heading of the counts in CSV, which no dimension can have as its name.
pub const count_column = "count"

// With two members in each of this many dimensions, a cube is already larger than any file.
pub const max_dimensions = 64

// A request that was turned down, and so changed nothing.
pub data Refusal { message: Text }

pub fn refuse(message: Str) -> Refusal { Refusal { message } }

// Names and labels are for good, so this keeps out accidents such as the CR from a Windows file, or
// an argument that isn't UTF-8 and so could never match a batch.
pub fn is_plain_text(text: Str) -> Bool {
  not text.is_empty()
    and text.bytes.all(byte => byte >= ' ')
    and system.raw_name_bytes(text) == text.bytes
}

// A query's options have the form DIMENSION=LABEL.
fn is_dimension_name(name: Str) -> Bool {
  is_plain_text(name) and not name.has('=') and name != count_column
}

pub type Dimension {
  pub readonly name: Text,
  pub readonly labels: List<Text> = [],
  members: Map<Text, Size> = Map(),
}
  // The index agrees with the list, so no label is there twice.
  claim every member, label in @labels { @members.get(label) == member }
  claim every label, member in @members { member < @labels.size and @labels[member] == label }

pub fn Dimension.member_named(self, label: Str) -> Size {
  claim succeeds == @labels.has(label)
  claim if succeeds { result < @labels.size and @labels[result] == label }

  @members.get(label) else fail refuse("{@name} has no member \"{label}\"")
}

pub fn Dimension.has(self, label: Str) -> Bool { @members.has(label) }

spec fn Dimension.can_add(self, labels: [Text]) -> Bool {
  labels.all_distinct(label => label) and every label in labels { not @labels.has(label) }
}

// The labels that it doesn't have yet, each once.
fn Dimension.new_among(self, labels: [Text]) -> List<Text> {
  claim @can_add(result)
  claim every label: Text {
    result.has(label) == (labels.has(label) and not @labels.has(label))
  }

  claim if @can_add(labels) { result == labels }

  Set.of(labels.filter(label => not @members.has(label))).keys()
}

fn Dimension.add(edit self, labels: [Text]) {
  proved require @can_add(labels)
  claim @name == old @name and @labels == old @labels + labels

  for label in labels {
    @members[label] = @labels.size
    @labels.push(label)
  }
}

pub type Catalog {
  pub readonly dimensions: List<Dimension>,
  pub readonly layout: Layout,
  pub seal: Seal = empty_seal,
}
  claim @dimensions.all_distinct(dimension => dimension.name)

  // Each of the layout's members has a label.
  claim @dimensions.size == @layout.history.size
  claim every d in 0..@dimensions.size { @dimensions[d].labels.size == @layout.history[d].size }

  // It has nothing that `new` or `grow` would refuse or pass over, when it's read back.
  claim @dimensions.size <= max_dimensions
  claim every dimension in @dimensions {
    is_dimension_name(dimension.name) and every label in dimension.labels { is_plain_text(label) }
  }
  claim every slab in @layout.slabs { slab.spans[slab.dimension].size > 0 }

// Whether these are the cell's labels, one for each dimension in order.
pub spec fn Catalog.is_named(self, cell: [Size], labels: [Text]) -> Bool {
  @layout.has(cell)
    and labels.size == cell.size
    and every d in 0..cell.size { @dimensions[d].labels[cell[d]] == labels[d] }
}

// Whether `later` has the same dimensions, and all of these labels and slabs where they are here.
pub spec fn Catalog.is_start_of(self, later: Catalog) -> Bool {
  @dimensions.size == later.dimensions.size
    and @layout.slabs.is_prefix_of(later.layout.slabs)
    and every d in 0..@dimensions.size {
      @dimensions[d].name == later.dimensions[d].name
        and @dimensions[d].labels.is_prefix_of(later.dimensions[d].labels)
    }
}

// Whether labels that named a cell in `earlier` still name it, and it's at the same address.
pub spec fn Catalog.keeps_cells_of(self, earlier: Catalog) -> Bool {
  every cell: List<Size> {
    every labels: List<Text> {
      if earlier.is_named(cell, labels) {
        @is_named(cell, labels)
          and @layout.exact_address(cell) == earlier.layout.exact_address(cell)
      }
    }
  }
}

// Whether the dimension with this name has all of the labels.
pub spec fn Catalog.has_labels(self, name: Str, labels: [Text]) -> Bool {
  any dimension in @dimensions {
    dimension.name == name and every label in labels { dimension.labels.has(label) }
  }
}

// Whether the two have the same names, labels and layout.
pub spec fn Catalog.is_same_as(self, other: Catalog) -> Bool {
  @layout == other.layout and @is_start_of(other) and other.is_start_of(self)
}

spec fn Catalog.has_names(self, names: [Text]) -> Bool {
  names.size == @dimensions.size and every d, name in names { @dimensions[d].name == name }
}

// The labels that came with a slab.
spec fn Catalog.labels_of(self, s: Int) -> [Text] {
  require 0 <= s < @layout.slabs.size

  slab = @layout.slabs[s]
  span = slab.spans[slab.dimension]
  proof layout.spans_have_only_members(@layout, s, slab.dimension)
  @dimensions[slab.dimension].labels[span.first..span.first + span.size]
}

// Whether `later` starts with this catalog, and its next extension added these labels.
spec fn Catalog.leads_to(self, later: Catalog, dimension: Int, labels: [Text]) -> Bool {
  @is_start_of(later)
    and later.layout.slabs.get(@layout.slabs.size) is some(next)
    and next.dimension == dimension
    and later.labels_of(@layout.slabs.size) == labels
}

pub fn Catalog.new(names: [Text]) -> Catalog {
  claim if succeeds { result.has_names(names) and result.layout.slabs.is_empty() }
  claim every other: Catalog {
    if other.has_names(names) { succeeds }
  }

  if not (1 <= names.size <= max_dimensions) {
    fail refuse("a cube has from 1 to {max_dimensions} dimensions")
  }

  for at, name in names {
    if not is_dimension_name(name) { fail refuse("a dimension can't be named \"{name}\"") }

    if names[..at].has(name) { fail refuse("two dimensions are named \"{name}\"") }
  }

  Catalog { dimensions: names.map(name => Dimension { name }), layout: Layout.new(names.size) }
}

pub fn Catalog.names(self) -> List<Text> { @dimensions.map(dimension => dimension.name) }

// The labels that came with one of its slabs.
pub fn Catalog.labels_added_by(self, slab: Slab) -> [Text] {
  span = slab.spans[slab.dimension]
  @dimensions[slab.dimension].labels[span.first..span.first + span.size]
}

pub fn Catalog.dimension_named(self, name: Str) -> Size {
  claim succeeds == any dimension in @dimensions { dimension.name == name }
  claim if succeeds {
    result < @dimensions.size and @dimensions[result].name == name
  }

  @dimensions.find_where(dimension => dimension.name == name)
    else fail refuse("there's no dimension \"{name}\"")
}

// The cell that has these labels, one for each dimension in order.
pub fn Catalog.cell_named(self, labels: [Text]) -> List<Size> {
  claim if succeeds { @is_named(result, labels) }
  claim every cell: List<Size> {
    if @is_named(cell, labels) { succeeds and result == cell }
  }

  if labels.size != @dimensions.size {
    fail refuse("expected one label for each of {@names().join(", ")}")
  }

  var cell = List<Size>()
  for at, label in labels { cell.push(@dimensions[at].member_named(label)) }
  cell
}

// Different labels never lead to the same address.
pub proof fn labels_share_no_address(catalog: Catalog, a: [Text], b: [Text]) {
  require a != b
  claim if catalog.cell_named(a) returns first and catalog.cell_named(b) returns second {
    catalog.layout.exact_address(first) != catalog.layout.exact_address(second)
  }

  if catalog.cell_named(a) returns first and catalog.cell_named(b) returns second {
    layout.addresses_are_distinct(catalog.layout, first, second)
  }
}

// Adds the labels that the dimension doesn't have yet, as one extension. Passing over the others
// makes it safe to repeat a request whose outcome isn't known.
pub fn Catalog.grow(edit self, dimension: Size, labels: [Text]) {
  require dimension < @dimensions.size
  claim if fails { identical(self, old self) }
  claim (old self).is_start_of(self) and @keeps_cells_of(old self) and @seal == old @seal

  // The dimension gains these labels and no others, and no other dimension gains any.
  claim every d in 0..@dimensions.size {
    every label: Text {
      @dimensions[d].labels.has(label)
        == ((old @dimensions)[d].labels.has(label)
          or (succeeds and d == dimension and labels.has(label)))
    }
  }

  claim every d in 0..@dimensions.size {
    d == dimension or @dimensions[d].labels == (old @dimensions)[d].labels
  }

  // Every new cell is on a new page.
  claim every cell: List<Size> {
    if @layout.has(cell) and not (old @layout).has(cell) {
      @layout.exact_address(cell) >= old @layout.page_count * layout.cells_per_page
    }
  }

  // Repeating another catalog's next extension has the same effect.
  claim every later: Catalog {
    if (old self).leads_to(later, dimension, labels) {
      succeeds and @is_start_of(later) and @layout.slabs.size == old @layout.slabs.size + 1
    }
  }

  prove every later: Catalog {
    if @leads_to(later, dimension, labels) {
      @dimensions[dimension].can_add(labels)
        and labels.size > 0
        and @layout.leads_to(later.layout, dimension, labels.size)
        and (@dimensions[dimension].labels + labels).is_prefix_of(
          later.dimensions[dimension].labels
        )
        and every label in labels { is_plain_text(label) }
    }
  }

  for label in labels {
    if not is_plain_text(label) { fail refuse("a label can't be \"{label}\"") }
  }

  added = @dimensions[dimension].new_among(labels)
  if added.is_empty() { return }

  @layout.grow(dimension, added.size) catch _ {
    fail refuse("the cube would be larger than a file can be")
  }

  @dimensions[dimension].add(added)
}

// Only the requests are saved. Replaying them rebuilds the address tables, so no file can supply
// tables that break the layout's claims.
data Saved { dimensions: List<Text>, extensions: List<Extension> }
data Extension { dimension: Size, labels: List<Text> }

Saved is Bytes { is_saved = true }

// The version also stands for the format of the pages and the journal.
const signature = "cube 1\n"

spec fn Saved.describes(self, catalog: Catalog) -> Bool {
  catalog.has_names(@dimensions)
    and @extensions.size == catalog.layout.slabs.size
    and every s, extension in @extensions {
      extension.dimension == catalog.layout.slabs[s].dimension
        and extension.labels == catalog.labels_of(s)
    }
}

fn Saved.of(catalog: Catalog) -> Saved {
  claim result.describes(catalog)

  extensions = catalog.layout.slabs.map(slab => {
    Extension { dimension: slab.dimension, labels: catalog.labels_added_by(slab) }
  })

  Saved { dimensions: catalog.names(), extensions }
}

fn Saved.replay(self) -> Catalog? {
  claim every original: Catalog {
    if @describes(original) { result is some(rebuilt) and rebuilt.is_same_as(original) }
  }

  var catalog = Catalog.new(@dimensions) catch _ { return none }
  for done, extension in @extensions {
    invariant every original: Catalog {
      if @describes(original) {
        catalog.is_start_of(original) and catalog.layout.slabs.size == done
      }
    }

    if extension.dimension >= catalog.dimensions.size { return none }
    catalog.grow(extension.dimension, extension.labels) catch _ { return none }
  }

  prove every original: Catalog {
    if @describes(original) { catalog.is_same_as(original) }
  } by {
    if @describes(original) { slabs_decide_the_catalog(catalog, original) }
  }

  catalog
}

// An empty seal is left out, so versions from before there were loads can open a cube just until it
// has a record to lose.
fn encode_body(saved: Saved, seal: Seal) -> List<u8> {
  var body = List<u8>()
  bytes.encode_to(saved, edit body)
  if seal != empty_seal { bytes.encode_to(seal, edit body) }
  body
}

fn decode_body(body: [u8]) -> (Saved, Seal)? {
  var at = 0
  saved = try bytes.try_decode_at<Saved>(body, edit at)
  seal = if at == body.size { empty_seal } else { try bytes.try_decode_at<Seal>(body, edit at) }
  if at == body.size { (saved, seal) } else { none }
}

// The signature, a checksum of the rest, the history and the seal.
pub fn Catalog.encode(self) -> List<u8> {
  body = encode_body(Saved.of(self), @seal)
  concat([signature, crc.crc32c(0, body).le_bytes(), body])
}

// Returns none unless the contents are a whole, undamaged catalog.
pub fn decode(contents: [u8]) -> Catalog? {
  rest = try contents.strip_prefix(signature)
  checksum = try rest.le32(0)
  body = rest[4..]
  if crc.crc32c(0, body) != checksum { return none }

  (saved, seal) = try decode_body(body)
  var catalog = try saved.replay()
  catalog.seal = seal
  catalog
}

proof fn body_reads_back(saved: Saved, seal: Seal) {
  claim decode_body(encode_body(saved, seal)) is some((history, sealed))
    and history == saved
    and sealed == seal
}

// Saving and loading leaves every label with its member, and every cell at its address.
pub proof fn reads_back(catalog: Catalog) {
  claim decode(catalog.encode()) is some(loaded)
    and loaded.is_same_as(catalog)
    and loaded.seal == catalog.seal

  body_reads_back(Saved.of(catalog), catalog.seal)
}
