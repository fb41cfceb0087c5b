import ./batch { sample }

// Each label as it's written, and as it's read.
const spellings: List<(Text, Text)> = [
  ("north", "north"),
  ("west", "west"),
  (`"west"`, "west"),
  ("region", "region"),
  ("\u{feff}west", "\u{feff}west"),
  (`"a,""b"""`, `a,"b"`),
]

type Spelling = Int where 0 <= it <= 5
type BlankCount = Int where 0 <= it <= 60

test "a batch's new labels are found wherever it's split" (
  rows: List<(Spelling, BlankCount)>,
  first_blanks: BlankCount,
) {
  (mark, line_end) = (each("", "\u{feff}"), each("\n", "\r\n"))
  var input = "{mark}{line_end.repeat(first_blanks)}region,week,count{line_end}"
  for (nth, blanks) in rows {
    input.add("{spellings[nth].0},w0,1{line_end.repeat(blanks + 1)}")
  }

  labels = Set.of(rows.map(((nth, _)) => spellings[nth].1)).keys().sorted()
  var expected = sample()
  expected.grow(1, labels)
  expect grown_for(sample(), ["week", "region"], input) == expected
}

test "no label is taken from past a line that isn't CSV" {
  rows = "w2,north,1\n" + each("w3,north\n", "w3,no\"rth,1\n") + ",north,1\n".repeat(20)
  expect grown_for(sample(), ["week"], "week,region,count\n" + rows).dimensions[0].labels
    == ["w0", "w1", "w2"]
}
