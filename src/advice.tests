import ./samples { key_of, replies_of }

fn advice_for(rows: [Str], letters: Str) -> Advice {
  key = key_of(rows)
  replies = replies_of(letters)
  Advice.of(key, replies, Field.of(key, replies))
}

test "an even split beats a lopsided one, and a tie goes to the earlier trait" {
  expect advice_for(["a a a", "a a b", "a b a", "b b b"], "...") == :narrow(1)
}

test "blanks and variable species make a question worth less" {
  expect advice_for(["a a", "b b", "{each("-", "abc", "bc")} c"], "..") == :narrow(1)
}

test "a skipped question isn't suggested" {
  expect advice_for(["a a", "b a", "c b"], "s.") == :narrow(1)
  expect advice_for(["a a", "b a"], "s.") == :exhausted
}

test "a question with a choice ruled out counts as answered" {
  expect advice_for(["a a", "b a", "c a", "c b"], "A.") == :narrow(1)
  expect advice_for(["a a", "b a", "c a"], "A.") == :exhausted
}

test "the matches are narrowed before the near misses" {
  expect advice_for(["a a a", "a a b", "b b a", "b c a", "b b a"], "a..") == :narrow(2)
}

test "a lone match is checked against the near misses" {
  expect advice_for(["a a a", "b a b"], "a..") == :double_check(2)
}

test "the near misses are narrowed when nothing matches" {
  expect advice_for(["a a a", "b a b"], "c..") == :double_check(2)
}

test "nothing is suggested for twins, for one species or for none" {
  expect advice_for(["a bc -", "a bc abc"], "...") == :exhausted
  expect advice_for(["a a"], "..") == :exhausted
  expect advice_for(["a a a", "a a b"], "bb.") == :exhausted
}

test "an answer may separate a recorded species from a blank one" {
  expect advice_for(["a", "-"], ".") == :narrow(0)
}

table Sample | word: Str {
  blank      | "-"
  a          | "a"
  b          | "b"
  c          | "c"
  ab         | "ab"
  bc         | "bc"
  abc        | "abc"
}

fn Sample.answers(self) -> Str {
  if self is :blank { "abc" } else { @word }
}

// A plain model, which plays out every specimen and every answer that it could give. It counts in
// sixths, since a cell allows one, two or three answers.
fn sixths_left(cells: [Sample]) -> Int {
  var total = 0
  for specimen in cells {
    for answer in specimen.answers().bytes {
      total += cells.count(other => other.answers().bytes.has(answer)) * 6 / specimen.answers().size
    }
  }

  total
}

test "the suggestion and its estimate agree with a plain model" (rows: List<[Sample; 3]>) {
  if rows.is_empty() { return }
  lines = rows.map(row => "{row[0].word} {row[1].word} {row[2].word}")
  key = key_of(lines.map(line => line[..]))
  field = Field.of(key, replies_of("..."))
  model = List.filled_by(3, column => sixths_left(rows.map(row => row[column])))
  for column, sixths in model {
    expect (
      scoring.expected_left(key, field.matches, column) - F64(sixths) / F64(6 * rows.size)
    ).abs() < 1e-9
  }

  best = model.find_min_by(sixths => sixths) else panic("there are three traits")
  narrows = model[best] < 6 * rows.size * rows.size
  expect Advice.of(key, replies_of("..."), field).column()
    == if narrows { Size(best) } else { none }
}
