fn sample() -> Catalog {
  var catalog = Catalog.new(["week", "region"])
  catalog.grow(1, ["north", "south"])
  catalog.grow(0, ["w1"])
  catalog.grow(1, ["east"])
  catalog
}

test "members are numbered in the order that they were added" {
  expect sample().cell_named(["w1", "east"]) == [0, 2]
  expect sample().cell_named(["w2", "east"]) fails Refusal { message: `week has no member "w2"` }
  expect sample().cell_named(["w1"]) fails Refusal { .. }
}

test "a label is only added once" {
  var catalog = sample()
  catalog.grow(1, ["south", "north"])
  expect catalog == sample()

  catalog.grow(1, ["west", "south", "west"])
  expect catalog.dimensions[1].labels == ["north", "south", "east", "west"]
  expect catalog.layout.history[1] == [0, 0, 2, 3]
}

test "a refused extension adds none of its labels" {
  var catalog = sample()
  label = each("", "w3\r", "w\n3", system.decode_file_name([0xff]))
  expect catalog.grow(0, ["w2", label]) fails Refusal { message: "a label can't be \"{label}\"" }
  expect catalog == sample()
}

test "dimensions need names that queries and batches can tell apart" {
  expect Catalog.new(["week", each("", "a=b", "count", "week")]) fails Refusal { .. }
}

test "a cube has from 1 to 64 dimensions" {
  expect Catalog.new(List.filled_by(each(0, 65), n => "d{n}")) fails Refusal { .. }
  expect Catalog.new(List.filled_by(64, n => "d{n}")).dimensions.size == 64
}

type SampleDimension = Int where 0 <= it <= 1

test "a catalog reads back as it was saved" (
  growth: List<(SampleDimension, List<Text>)>,
  seal: Seal,
) {
  var catalog = sample()
  catalog.seal = seal
  for (dimension, labels) in growth {
    catalog.grow(dimension, labels) catch Refusal(_) {}  // Some generated labels aren't allowed.
  }

  expect decode(catalog.encode()) == catalog
}

test "a catalog that's cut short or has a changed byte is rejected" {
  var catalog = sample()
  catalog.seal = each(empty_seal, Seal { size: 60, checksum: 7 })
  saved = catalog.encode()
  for at in 0..saved.size {
    expect decode(saved[..at]) is none

    var changed = copy saved
    changed[at] ^= 1
    expect decode(changed) is none
  }
}

test "a saved history that no requests could have made is rejected" {
  saved = each(
    Saved { dimensions: ["week", "week"], extensions: [] },
    Saved { dimensions: ["week"], extensions: [Extension { dimension: 1, labels: ["w1"] }] },
    Saved { dimensions: ["week"], extensions: [Extension { dimension: 0, labels: ["w\n"] }] },
  )
  expect saved.replay() is none
}

test "growth past the largest file is refused, and adds no labels" {
  var catalog = Catalog.new(List.filled_by(10, n => "d{n}"))
  labels = List.filled_by(100, n => "m{n}")
  for dimension in 0..9 { catalog.grow(dimension, labels) }

  before = copy catalog
  expect catalog.grow(9, ["m0"]) fails Refusal {
    message: "the cube would be larger than a file can be",
  }

  expect catalog == before
}
