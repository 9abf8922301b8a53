import ./samples { key_of, replies_of }

fn inquiry_of(rows: [Str], letters: Str) -> Inquiry {
  var inquiry = Inquiry.new(key_of(rows))
  for column, given in replies_of(letters) { inquiry.reply(column, given) }
  inquiry
}

fn summary_of(rows: [Str], letters: Str) -> Text { summary(inquiry_of(rows, letters)) }

test "a disagreement names the trait, the table's values and the answer" {
  inquiry = inquiry_of(["a a", "a bc"], "aa")
  expect disagreement(inquiry, inquiry.field.near_misses[0]) == "trait 1: b or c (you said a)"
}

test "a suggestion says what it's for" {
  expect summary_of(["a", "a", "b"], ".")
    == "Suggested: trait 0. It should leave about 1.7 of 3 matches."
  expect summary_of(["a a", "b b"], "a.")
    == "One match: species 0. Suggested: trait 1, in case an answer is wrong."
  expect summary_of(["a a", "b b"], "c.")
    == "No species matches every answer. Suggested: trait 1, to narrow the near misses."
}

test "it says when nothing left can separate the candidates" {
  expect summary_of(["a a", "a a"], "..") == "Nothing left can separate these 2 matches."
  expect summary_of(["a a", "a a", "b b"], "a.")
    == "Nothing left can separate these 2 matches. Suggested: trait 1, in case an answer is wrong."
  expect summary_of(["a a", "b a"], "a.")
    == "One match: species 0. Nothing left can separate it from the 1 near miss."
  expect summary_of(["a a", "b a"], "c.")
    == "No species matches every answer. Nothing left can separate the 2 near misses."
}

test "it says when one species is left, or none" {
  expect summary_of(["a a", "b b"], "aa") == "One match: species 0. No other species remains."
  expect summary_of(["a a", "b b"], "ac")
    == "No species matches every answer. One near miss remains."
  expect summary_of(["a a", "b b"], "cc")
    == "No species matches every answer. Take one back, or the lichen may not be in this table."
}

test "a skipped question is mentioned only if it could help" {
  expect summary_of(["a a a", "a b a"], "ss.")
    == "Nothing left can separate these 2 matches. What you skipped could help: trait 1."
}

test "a long list of skipped questions is cut short" {
  expect summary_of(["a a a a a", "b b b b b"], "sssss").ends_with("trait 1, trait 2 and 2 more.")
}
