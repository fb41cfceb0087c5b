import ./catalog { Refusal }

fn selected(filter: Filter) -> List<List<Size>> {
  var sample = Catalog.new(["month", "region"])
  sample.grow(0, ["jan", "feb", "mar", "apr"])
  sample.grow(1, ["north", "south"])
  select(sample, filter).wanted.map(members => members.numbers)
}

test "a dimension with no condition is wanted whole" {
  expect selected(Filter {}) == [[0, 1, 2, 3], [0, 1]]
}

test "several labels of one dimension are alternatives, and each counts once" {
  only: List<(Text, Text)> = [
    ("month", "apr"),
    ("region", "south"),
    ("month", "jan"),
    ("month", "apr"),
  ]
  expect selected(Filter { only }) == [[0, 3], [1]]
}

test "a range includes both ends, and without numbers goes by the order of growth" {
  expect selected(Filter { from: [("month", "feb")], to: [("month", "mar")] }) == [[1, 2], [0, 1]]
  expect selected(Filter { from: [("month", "feb")], only: [("month", "jan")] }) == [[], [0, 1]]
  expect selected(Filter { from: [("month", "apr")], to: [("month", "feb")] }) fails Refusal {
    message: "the range of month ends before it starts",
  }
}

test "a misspelled name is refused, and doesn't give a total of zero" {
  expect selected(Filter { only: [("mnth", "jan")] }) fails Refusal { .. }
  expect selected(Filter { to: [("month", "may")] }) fails Refusal { .. }
}

// The members that a range keeps, or none if it's refused.
fn in_range(labels: [Text], from: [Text], to: [Text]) -> List<Text>? {
  var cube = Catalog.new(["week"])
  cube.grow(0, labels)
  filter = Filter { from: from.map(label => ("week", label)), to: to.map(label => ("week", label)) }

  found = select(cube, filter) catch Refusal(_) { return none }
  found.wanted[0].numbers.map(member => cube.dimensions[0].labels[member])
}

type Year = Int where 2026 <= it <= 2028
type WeekNumber = Int where 1 <= it <= 53
type Week = (Year, WeekNumber)

fn label_of(week: Week) -> Text { "{week.0}-W{week.1}" }

test "whenever weeks were loaded, a range has just those from its start to its end" (
  weeks: List<Week>,
  picks: (u8, u8),
) {
  if weeks.is_empty() { return }

  (first, last) = (weeks[Int(picks.0) % weeks.size], weeks[Int(picks.1) % weeks.size])
  found = in_range(weeks.map(label_of), [label_of(first)], [label_of(last)])
  between = Set.of(weeks).keys().filter(week => first <= week <= last)
  expect found == if last < first { none } else { between.map(label_of) }
}

// A huge number has 30 more zeros at its end, which is more than 64 bits hold.
type Digits = Int where 1 <= it <= 11
type Number = zero | small(Digits) | huge(Digits)
type Padding = Int where 0 <= it <= 2

// The text around a label's numbers, of which there's one fewer. U+0663 is an Arabic digit.
const forms: List<List<Text>> = [
  ["W"],
  ["W", ""],
  ["w", ""],
  ["", "W"],
  ["W", "-"],
  ["W", "-", ""],
  ["W", ".", ""],
  ["W", "\u{663}"],
  ["W", "\u{664}"],
]

type Form = Int where 0 <= it <= 8

data Label { form: Form, numbers: [(Number, Padding); 2] }

fn Number.value(self) -> i128 {
  match self {
    :zero => 0
    :small(digits) => i128(digits)
    :huge(digits) => i128(digits) * 1_000_000_000_000_000 * 1_000_000_000_000_000
  }
}

fn Label.values(self) -> List<i128> {
  @numbers[..forms[@form].size - 1].map(((number, _)) => number.value())
}

fn Label.spelling(self) -> Text {
  var text = forms[@form][0]
  for nth, value in @values() {
    text.add("{"0".repeat(@numbers[nth].1)}{value}{forms[@form][nth + 1]}")
  }

  text
}

fn comes_before(labels: [Label], a: Int, b: Int) -> Bool {
  (left, right) = (labels[a], labels[b])
  if left.form != right.form or left.values() == right.values() { return a < b }
  left.values() < right.values()
}

type Picks = List<u8> where it.size <= 2

test "a range goes by numbers where only they differ, and otherwise by the order of growth" (
  drawn: List<Label>,
  from_picks: Picks,
  to_picks: Picks,
) {
  labels = Map.of(drawn, label => (label.spelling(), label)).values()
  if labels.is_empty() { return }

  from = from_picks.map(pick => Int(pick) % labels.size)
  to = to_picks.map(pick => Int(pick) % labels.size)
  kept = List.filled_by(labels.size, member => member).filter(member => {
    not from.any(first => comes_before(labels, member, first))
      and not to.any(last => comes_before(labels, last, member))
  })

  spellings = labels.map(label => label.spelling())
  found = in_range(spellings, from.map(at => spellings[at]), to.map(at => spellings[at]))
  is_backward = from.any(first => to.any(last => comes_before(labels, last, first)))
  expect found == if is_backward { none } else { kept.map(at => spellings[at]) }
}
