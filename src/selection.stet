// Which cells a query is about.
import cli
import ./catalog { Catalog, Dimension, refuse }
import ./numbering

// Some of one dimension's members.
pub type Members { pub readonly numbers: List<Size> }
  claim every i in 0..@numbers.size {
    every j in i + 1..@numbers.size { @numbers[i] < @numbers[j] }
  }

// The members below `count` that pass the test.
pub fn Members.matching(count: Size, is_wanted: fn(Size) -> Bool) -> Members {
  claim every member: Size {
    result.numbers.has(member) == (member < count and is_wanted(member))
  }

  var numbers = List<Size>()
  for member in 0..count {
    if is_wanted(member) { numbers.push(member) }
  }

  Members { numbers }
}

// How many of these members come before the given one.
pub fn Members.rank(self, member: Int) -> Size {
  claim result <= @numbers.size
  claim every i in 0..@numbers.size { (i < result) == (@numbers[i] < member) }

  @numbers.partition_point(number => number < member)
}

// The cells that have a wanted member in every dimension.
pub data Selection { wanted: List<Members> }

pub spec fn Selection.has(self, cell: [Size]) -> Bool {
  cell.size == @wanted.size and every d in 0..cell.size { @wanted[d].numbers.has(cell[d]) }
}

pub spec fn Selection.has_ranks(self, ranks: [Size]) -> Bool {
  ranks.size == @wanted.size and every d in 0..ranks.size { ranks[d] < @wanted[d].numbers.size }
}

// Whether each of the cell's members has that rank among the wanted ones.
pub spec fn Selection.is_ranked(self, cell: [Size], ranks: [Size]) -> Bool {
  @has_ranks(ranks)
    and cell.size == ranks.size
    and every d in 0..ranks.size { cell[d] == @wanted[d].numbers[ranks[d]] }
}

// The same, for the cell that's `nth` ranks further along one dimension.
pub spec fn Selection.is_in_stretch(
  self,
  cell: [Size],
  ranks: [Size],
  along: Int,
  nth: Int,
) -> Bool {
  ranks.size == @wanted.size and cell.size == ranks.size and every d in 0..ranks.size {
    @wanted[d].numbers.get(ranks[d] + if d == along { nth } else { 0 }) == cell[d]
  }
}

// A query's conditions, each a dimension's name and a label. A member is wanted if it's among those
// that `only` gives for its dimension, if any, and within all of that dimension's limits.
pub data Filter {
  only: List<(Text, Text)> = [],  // keep this member; repeat it to keep several
  from: List<(Text, Text)> = [],  // keep this member and later ones, by number or else by age
  to: List<(Text, Text)> = [],    // keep this member and earlier ones, by number or else by age
}

pub Filter is cli.Cli {
  only as "--where DIMENSION=LABEL"
  from as "--from DIMENSION=LABEL"
  to as "--to DIMENSION=LABEL"
}

// How a range compares two members: by their labels' numbers, or else by the order of growth. That
// isn't transitive, so no end of a range can stand in for another.
fn is_before(dimension: Dimension, a: Size, b: Size) -> Bool {
  numbering.is_lower(dimension.labels[a], dimension.labels[b]) else (a < b)
}

spec fn names_member(conditions: [(Text, Text)], dimension: Dimension, member: Int) -> Bool {
  0 <= member < dimension.labels.size and any (name, label) in conditions {
    name == dimension.name and label == dimension.labels[member]
  }
}

// Whether each condition names a dimension, and those for this one name its members.
spec fn are_known(conditions: [(Text, Text)], catalog: Catalog, dimension: Dimension) -> Bool {
  every (name, label) in conditions {
    (any other in catalog.dimensions { other.name == name })
      and (name != dimension.name or dimension.labels.has(label))
  }
}

pub spec fn Filter.is_known(self, catalog: Catalog, dimension: Dimension) -> Bool {
  are_known(@only, catalog, dimension)
    and are_known(@from, catalog, dimension)
    and are_known(@to, catalog, dimension)
}

spec fn Filter.spans(self, dimension: Dimension, member: Int) -> Bool {
  0 <= member < dimension.labels.size and every limit in 0..dimension.labels.size {
    not (names_member(@from, dimension, limit) and is_before(dimension, member, limit))
      and not (names_member(@to, dimension, limit) and is_before(dimension, limit, member))
  }
}

pub spec fn Filter.keeps(self, dimension: Dimension, member: Int) -> Bool {
  0 <= member < dimension.labels.size
    and (names_member(@only, dimension, member)
      or every (name, _) in @only { name != dimension.name })
    and @spans(dimension, member)
}

// The members that the conditions name in one dimension.
fn named_members(catalog: Catalog, dimension: Size, conditions: [(Text, Text)]) -> List<Size> {
  require dimension < catalog.dimensions.size
  spec named = catalog.dimensions[dimension]
  claim succeeds == are_known(conditions, catalog, named)
  claim every member: Size {
    if succeeds {
      result.has(member) == names_member(conditions, named, member)
    }
  }

  claim if succeeds {
    result.is_empty() == every (name, _) in conditions { name != named.name }
  }

  var members = List<Size>()
  for (name, label) in conditions {
    if catalog.dimension_named(name) == dimension {
      members.push(catalog.dimensions[dimension].member_named(label))
    }
  }

  members
}

fn is_within(dimension: Dimension, member: Size, starts: [Size], ends: [Size]) -> Bool {
  require member < dimension.labels.size
  require starts.all(first => first < dimension.labels.size)
  require ends.all(last => last < dimension.labels.size)
  claim never panics

  starts.all(first => not is_before(dimension, member, first))
    and ends.all(last => not is_before(dimension, last, member))
}

pub fn select(catalog: Catalog, filter: Filter) -> Selection {
  // A member is wanted just if the filter keeps it.
  claim if succeeds {
    result.wanted.size == catalog.dimensions.size and every d, dimension in catalog.dimensions {
      every member: Size {
        result.wanted[d].numbers.has(member) == filter.keeps(dimension, member)
      }
    }
  }

  // A misspelled name or label can't pass for a selection with nothing in it.
  claim if succeeds {
    every dimension in catalog.dimensions { filter.is_known(catalog, dimension) }
  }

  var wanted = List<Members>()
  for at, dimension in catalog.dimensions {
    invariant wanted.size == at and every d in 0..at {
      every member: Size {
        wanted[d].numbers.has(member) == filter.keeps(catalog.dimensions[d], member)
      }
    }

    only = Set.of(named_members(catalog, at, filter.only))
    starts = named_members(catalog, at, filter.from)
    ends = named_members(catalog, at, filter.to)
    if starts.any(first => ends.any(last => is_before(dimension, last, first))) {
      fail refuse("the range of {dimension.name} ends before it starts")
    }

    prove every member in 0..dimension.labels.size {
      is_within(dimension, member, starts, ends) == filter.spans(dimension, member)
    }

    wanted.push(Members.matching(dimension.labels.size, member => {
      (only.is_empty() or only.has(member)) and is_within(dimension, member, starts, ends)
    }))
  }

  Selection { wanted }
}
