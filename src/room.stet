// Shares the terminal's rows among the parts of the main screen.

const border_rows = 2
const min_list_rows = 3

// A longer explanation would crowd out the species, so the rest is on a page of its own.
const max_explanation_rows = 4

// How many rows each part takes. The choices and the explanation are inside the question's border.
pub data Rows { summary: Size, explanation: Size, choices: Size, footer: Size }

// `lists` is the number of rows inside each list.
pub data Room { lists: Size, parts: Rows }

// Shares out the `rows` below the title, or returns none if they're too few. The explanation gives
// way first, down to one row, and then the footer.
pub fn share(rows: Size, wanted: Rows) -> Room? {
  claim (result is none) == (rows < (3 + 2) + wanted.summary + (1 + wanted.choices + 2))
  claim if result is some(Room { lists, parts }) {
    lists >= 3
      and parts.explanation >= 1
      and parts.summary == wanted.summary
      and parts.choices == wanted.choices
      and (lists + 2) + parts.summary + (parts.explanation + parts.choices + 2) + parts.footer
        == rows
  }

  spare = rows - 2 * border_rows - min_list_rows - wanted.summary - 1 - wanted.choices
  if spare < 0 { return none }

  footer = min(wanted.footer, spare)
  more_explanation = min(wanted.explanation.clamp(1, max_explanation_rows) - 1, spare - footer)
  Room {
    lists: min_list_rows + spare - footer - more_explanation,
    parts: Rows { ..wanted, explanation: 1 + more_explanation, footer },
  }
}
