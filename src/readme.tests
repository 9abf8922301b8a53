// Plays the identification in README.md, on the table that's printed there.
import ./keyboard { home }
import ./screens { app_for, closed_up, offered, panes, start, summary_on, title_on }

const readme: [u8] = embed "../README.md"

test "the example runs as shown" {
  page = readme.utf8() else panic("it isn't UTF-8")
  rows = page.split_text("\n\n").first_where(block => block.starts_with("    Species,"))
    else panic("it has no table")
  var run = start(app_for(rows))
  expect title_on(run.screen()) == "Color" and offered(run.screen()).starts_with("1 gray 2 green")
  expect summary_on(run.press("1"))
    == "One match: Alpha. Suggested: Form, in case an answer is wrong."

  leafy = run.press("2")
  expect leafy.contains("0 matches, 3 near misses") and not panes(leafy).1.contains("Delta")
  for line in run.press("2").replace("\u{a0}", " ").lines() {
    expect line.replace("│", "").is_blank() or page.lines().has(line)
  }

  expect summary_on(run.press("{home}2")) == "One match: Beta. No other species remains."
}
