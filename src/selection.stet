// Which cells a query is about.
import cli
import ./catalog { Catalog, refuse }

// Some of one dimension's members.
pub type Members { pub readonly numbers: List<Size> }
  claim every i in 0..@numbers.size {
    every j in i + 1..@numbers.size { @numbers[i] < @numbers[j] }
  }

// The members below `count` that pass the test.
pub fn Members.matching(count: Size, is_wanted: fn(Size) -> Bool) -> Members {
  var numbers = List<Size>()
  for member in 0..count {
    if is_wanted(member) { numbers.push(member) }
  }

  Members { numbers }
}

// How many of these members come before the given one.
pub fn Members.rank(self, member: Int) -> Size {
  claim result <= @numbers.size
  claim every i in 0..@numbers.size { (i < result) == (@numbers[i] < member) }

  @numbers.partition_point(number => number < member)
}

// The cells that have a wanted member in every dimension.
pub data Selection { wanted: List<Members> }

pub spec fn Selection.has(self, cell: [Size]) -> Bool {
  cell.size == @wanted.size and every d in 0..cell.size { @wanted[d].numbers.has(cell[d]) }
}

// A query's conditions, each a dimension's name and a label. A member is wanted if it's among those
// that `only` gives for its dimension, if any, and within all of that dimension's limits.
pub data Filter {
  only: List<(Text, Text)> = [],  // keep this member; repeat it to keep several
  from: List<(Text, Text)> = [],  // keep this member and those added after it
  to: List<(Text, Text)> = [],    // keep this member and those added before it
}

pub Filter is cli.Cli {
  only as "--where DIMENSION=LABEL"
  from as "--from DIMENSION=LABEL"
  to as "--to DIMENSION=LABEL"
}

// The members that the conditions name in one dimension.
fn named_members(catalog: Catalog, dimension: Size, conditions: [(Text, Text)]) -> List<Size> {
  var members = List<Size>()
  for (name, label) in conditions {
    if catalog.dimension_named(name) == dimension {
      members.push(catalog.dimensions[dimension].member_named(label))
    }
  }

  members
}

pub fn select(catalog: Catalog, filter: Filter) -> Selection {
  var wanted = List<Members>()
  for at, dimension in catalog.dimensions {
    only = Set.of(named_members(catalog, at, filter.only))
    first = named_members(catalog, at, filter.from).max() else 0
    last = named_members(catalog, at, filter.to).min() else dimension.labels.size
    if first > last {
      fail refuse("the range of {dimension.name} ends before it starts")
    }

    wanted.push(Members.matching(dimension.labels.size, member => {
      first <= member <= last and (only.is_empty() or only.has(member))
    }))
  }

  Selection { wanted }
}
