// What a measured question shows in place of choices, and the keys that answer it.
import unicode
import extra/term_ui as ui
import extra/tui { Run }
import ./app { App }
import ./look
import ./typing { Typing, max_characters }

pub const shortcuts: List<(Str, Str)> = [
  ("Enter", "answer"),
  ("Backspace", "erase"),
  ("Esc", "cancel"),
  ("q", "quit"),
]

// These always have room for the most that may be shown. Otherwise a key could make the terminal
// too small, and then there would be no way to erase it.
pub fn rows(typed: Typing, columns: Size) -> List<List<Run>> {
  most = Typing { text: "0".repeat(max_characters), is_refused: true }
  var shown = typed_rows(typed, columns)
  shown.grow_to(typed_rows(most, columns).size, [])
  tui.wrap([Run { text: "Type a number or a range, then Enter." }], columns) + shown
}

// Spaces and punctuation could wrap onto more rows than were kept. So the rows are laid out with a
// zero for each character, and then filled in.
fn typed_rows(typed: Typing, columns: Size) -> List<List<Run>> {
  characters = typed.text.char_list()
  var runs: List<Run> = [Run { text: ">\u{a0}{"0".repeat(characters.size)}  ", style: look.accent }]
  if typed.is_refused {
    runs.push(Run { text: "That isn't a number or a range.", style: look.warning })
  }

  var wrapped = tui.wrap(runs, columns), done = 0
  for edit row in wrapped {
    for edit run in row {
      zeros = run.text.count("0")
      if zeros == 0 { continue }
      shown = characters[done..done + zeros].map(c => in_one_column(c)).join("")
      run.text = run.text.replace("0".repeat(zeros), shown)
      done += zeros
    }
  }

  wrapped
}

// Returns a stand-in for a character that's wide or unseen, or would merge with its neighbor.
fn in_one_column(c: Char) -> Text {
  is_unseen = c.is_unsafe_to_print() or unicode.is_default_ignorable(c)
  merges = unicode.grapheme_count("{c}{c}") == 1
  if is_unseen or merges or tui.display_width("{c}") != 1 { "□" } else { "{c}" }
}

// These are intercepted, since the rest of the screen is locked once typing has started.
pub fn take_keys(edit app: App) {
  ui.intercept_keys(event => {
    match event {
      :key(:char(c), :plain) if c is '0'..='9' | '.' | ',' => app.type_character(c)
      _ if app.typing is none => return false
      // Some terminals report the Shift that's held with a space.
      :key(:char(c), :plain | :shift) if c != 'q' => app.type_character(c)
      :key(:backspace, :plain) => app.erase_character()
      :key(:escape, :plain) => app.drop_typing()
      :key(:enter, :plain) => app.enter_typing()
      else => return false
    }

    true
  })
}
