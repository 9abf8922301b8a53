import random
import extra/tui
import ./key_file
import ./model { Said, Sheet }
import ./samples { key_of, measured, replies_of, spores }

fn inquiry_of(rows: [Str], letters: Str) -> Inquiry {
  var inquiry = Inquiry.new(key_of(rows))
  for column, given in replies_of(letters) { inquiry.reply(column, given) }
  inquiry
}

fn summary_of(rows: [Str], letters: Str) -> Text { summary(inquiry_of(rows, letters)) }

test "a disagreement names the trait, the table's values and the answer" {
  inquiry = inquiry_of(["a a", "a bc"], "aa")
  expect disagreement(inquiry, inquiry.field.near_misses[0]) == "trait 1: b or c (you said a)"

  excluded = inquiry_of(["a a", "a bc"], "aA")
  expect disagreement(excluded, excluded.field.near_misses[0]) == "trait 1: a (you said not a)"
}

test "a suggestion says what it's for" {
  expect summary_of(["a", "a", "b"], ".")
    == "Suggested: trait 0. It should leave about 1.7 of 3 matches."
  expect summary_of(["a a", "b b"], "a.")
    == "One match: species 0. Suggested: trait 1, in case an answer is wrong."
  expect summary_of(["a a", "b b"], "c.")
    == "No species matches every answer. Suggested: trait 1, to narrow the near misses."
}

test "it says when nothing left can separate the candidates" {
  expect summary_of(["a a", "a a"], "..") == "Nothing left can separate these 2 matches."
  expect summary_of(["a a", "a a", "b b"], "a.")
    == "Nothing left can separate these 2 matches. Suggested: trait 1, in case an answer is wrong."
  expect summary_of(["a a", "b a"], "a.")
    == "One match: species 0. Nothing left can separate it from the 1 near miss."
  expect summary_of(["a a", "b a"], "c.")
    == "No species matches every answer. Nothing left can separate the 2 near misses."
}

test "it says when one species is left, or none" {
  expect summary_of(["a a", "b b"], "aa") == "One match: species 0. No other species remains."
  expect summary_of(["a a", "b b"], "ac")
    == "No species matches every answer. One near miss remains."
  expect summary_of(["a a", "b b"], "cc")
    == "No species matches every answer. Take one back, or the lichen may not be in this table."
}

test "a skipped question is mentioned only if it could help" {
  expect summary_of(["a a a", "a b a"], "ss.")
    == "Nothing left can separate these 2 matches. What you skipped could help: trait 1."
}

test "the first \"not\" that could be made plain is named, and the rest follows as usual" {
  expect summary_of(["b b b a a", "ab c c b a", "b a b a b"], "AAAs.")
    == "A plain answer to trait 1 could separate these 2 matches. What you skipped could help: "
      + "trait 3. Suggested: trait 4, in case an answer is wrong."
}

test "a blank differs from a cell only if that lacks one of the other choices" {
  expect summary_of(["-", "ab"], "A") == "A plain answer to trait 0 could separate these 2 matches."
  expect summary_of(["-", "bc"], "A") == "Nothing left can separate these 2 matches."
}

test "the question that could use a plain answer is cut short at 30 columns" {
  (name, shown) = each(("x".repeat(30), "x".repeat(30)), ("x".repeat(31), "{"x".repeat(29)}…"))
  var inquiry = opened("Species,{name}\nExplanation,Look.\nA,a\nB,b\nC,c")
  inquiry.reply(0, :excluded(0))
  expect summary(inquiry) == "A plain answer to {shown} could separate these 2 matches."
}

test "a long list of skipped questions is cut short" {
  expect summary_of(["a a a a a", "b b b b b"], "sssss").ends_with("trait 1, trait 2 and 2 more.")
}

test "long names are cut short, so that every summary fits in five rows" {
  long = " of the lobes".repeat(each(4, 40))
  text = "Species,A{long},B{long},C{long},D{long},E{long},F{long}\nExplanation,x,x,x,x,x,x\n"
    + "One{long},a,a,a,a,a,a\nTwo{long},b,b,b,b,b,b"
  var inquiry = Inquiry.new(key_file.parse(text))
  for column, given in replies_of(each("......", "ssssa.", "sssssa", "ssssaa")) {
    inquiry.reply(column, given)
  }

  expect tui.wrap([tui.Run { text: summary(inquiry) }], 78).size <= 5
}

// Answers, skips or leaves each question of the table at random.
fn reply_at_random(edit rng: random.Rng, sheet: Sheet) -> (Inquiry, List<Said>) {
  var inquiry = Inquiry.new(key_file.parse(sheet.csv())), said = List<Said>()
  for column in 0..sheet.traits.size {
    choices = sheet.choices(column)
    match rng.below(7) {
      0 | 1 if not choices.is_empty() => {
        choice = rng.below(choices.size)
        inquiry.reply(
          column,
          if sheet.has_unit(column) { measured(choices[choice]) } else { :chose(choice) },
        )
        said.push(:value(choices[choice]))
      }
      2 => {
        inquiry.reply(column, :skipped)
        said.push(:skipped)
      }
      3 if choices.size >= 2 and not sheet.has_unit(column) => {
        choice = rng.below(choices.size)
        inquiry.reply(column, :excluded(choice))
        said.push(:anything_but(choices[choice]))
      }
      else => said.push(:nothing)
    }
  }

  (inquiry, said)
}

test "after any replies, the summary says what a plain model would" (seed: u64) {
  set_time_limit(120s)
  var rng = random.new(seed)

  // Few tables end with several matches and a question that could still help, so it tries many.
  for _ in 0..10 { expect_summary_agrees(edit rng) }
}

fn expect_summary_agrees(edit rng: random.Rng) {
  sheet = Sheet.random_with_measurements(edit rng)
  (inquiry, said) = reply_at_random(edit rng, sheet)
  text = summary(inquiry)
  found = sheet.rows_missing(said, 0)
  suggested = sheet.suggestion(said)
  expect text.cut_text("Suggested: ").1?.first_bytes("Trait 0".size)
    == suggested.map(column => sheet.traits[column][..])

  if sheet.best_question(said, found) is some(column) {
    left = sheet.expected_left(found, column)
    expect (scoring.expected_left(inquiry.key.value, found, column) - left).abs() < 1e-9

    // A tie may round either way.
    expect [left - 1e-9, left + 1e-9].any(
      near => text.ends_with("about {near.to_fixed(1)} of {found.size} matches.")
    )
  } else {
    helpful_not = sheet.helpful_not(said)
    expect text.starts_with(match found {
      [] => "No species matches every answer."
      [row] => "One match: {sheet.species[row]}."
      _ if helpful_not is some(column) =>
        "A plain answer to {sheet.traits[column]} could separate these {found.size} matches."
      else => "Nothing left can separate these {found.size} matches."
    })

    expect text.contains("Nothing left can separate")
      == if found.size > 1 {
        helpful_not is none
      } else {
        suggested is none and sheet.remaining(said).size > 1
      }

    skips = sheet.helpful_skips(said).map(column => sheet.traits[column])
    more = if skips.size > 3 { " and {skips.size - 3} more" } else { "" }
    named = text.cut_text("What you skipped could help: ").1 else ""
    expect named.cut('.').0 == "{skips.first_items(3).join(", ")}{more}"
  }
}

fn opened(table_text: Str) -> Inquiry { Inquiry.new(key_file.parse(table_text)) }

test "a measured trait competes with the others" {
  expect summary(opened(spores))
    == "Suggested: Spore length [µm]. It should leave about 2.5 of 5 matches."

  var inquiry = opened("""
    Species,Spore length [µm],Form
    Explanation,Ripe.,Its shape.
    A,10-20,leafy
    B,11-21,leafy
    C,12-22,crusty
    """)
  expect summary(inquiry) == "Suggested: Form. It should leave about 1.7 of 3 matches."
  inquiry.reply(1, :chose(0))
  expect summary(inquiry) == "Suggested: Spore length [µm]. It should leave about 1.9 of 2 matches."
}

test "a measured trait separates species if any answer that can be typed does" {
  top = "Species,Size [mm]\nExplanation,Across."
  for (a, b) in [("10-15", ""), ("0-9999.98", ""), ("0.01-9999.99", "0-9999.99")] {
    expect summary(opened("{top}\nA,{a}\nB,{b}"))
      == "Suggested: Size [mm]. It should leave about 2.0 of 2 matches."
  }

  for (a, b) in [("", "?"), ("0-9999.99", ""), ("8-18.0", "(8-)10-15(-18)")] {
    expect summary(opened("{top}\nA,{a}\nB,{b}")) == "Nothing left can separate these 2 matches."
  }
}
