import ./key_file
import ./samples { key_of, measured, replies_of, spores }

fn field_of(rows: [Str], letters: Str) -> Field { Field.of(key_of(rows), replies_of(letters)) }

test "every species matches until something is answered" {
  expect field_of(["a a", "b c"], each("..", "ss")) == Field { matches: [0, 1], near_misses: [] }
}

test "one disagreement is named, and two rule a species out" {
  field = field_of(["b b", "a b", "a a", "b a"], "aa")
  expect field.matches == [2]
  expect field.near_misses == [NearMiss { row: 1, column: 1 }, NearMiss { row: 3, column: 0 }]
  expect field.rows() == [2, 1, 3]
}

test "a blank agrees with any answer" {
  expect field_of(["- -"], each("aa", "bc", "cb")).matches == [0]
  expect field_of(["- a"], "cc").near_misses == [NearMiss { row: 0, column: 1 }]
}

test "a variable species agrees with each of its values, and no other" {
  expect field_of(["ac"], each("a", "c")).matches == [0]
  expect field_of(["ac"], "b").matches.is_empty()
}

test "ruling a choice out counts against the species that have only that value" {
  field = field_of(["a", "b", "-", "bc", "ab", "abc"], "A")
  expect field == Field { matches: [1, 2, 3, 4, 5], near_misses: [NearMiss { row: 0, column: 0 }] }
}

// The specimen shows b, b and a, so only the last answer is wrong.
test "ruling out a value that a species only sometimes has doesn't spend the one wrong answer" {
  expect field_of(["ab ab a"], each("A.b", "AAb", "AAA")).near_misses
    == [NearMiss { row: 0, column: 2 }]
}

test "a measurement agrees with each range that it touches, and with a blank" {
  cases: List<(Text, List<Size>)> = [
    ("14", [0, 1, 2, 4]),
    ("19-30", [2, 3, 4]),
    ("22", [2, 4]),
    ("22.01-29.99", [4]),
    ("0-10", [0, 4]),
    ("0-9999.99", [0, 1, 2, 3, 4]),
  ]

  for (answer, rows) in cases {
    field = Field.of(key_file.parse(spores), [:open, measured(answer), :open])
    expect field.matches == rows and field.rows().size == 5
  }
}
