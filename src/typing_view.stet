// What a measured question shows in place of choices, and the keys that answer it.
import extra/term_ui as ui
import extra/tui { Run }
import ./app { App }
import ./look
import ./typing { Typing, max_characters }

pub const shortcuts: List<(Str, Str)> = [
  ("Enter", "answer"),
  ("Backspace", "erase"),
  ("Esc", "cancel"),
  ("q", "quit"),
]

// These always have room for the most that may be shown. Otherwise a key could make the terminal
// too small, and then there would be no way to erase it.
pub fn rows(typed: Typing, columns: Size) -> List<List<Run>> {
  most = Typing { text: "0".repeat(max_characters), is_refused: true }
  var shown = typed_rows(typed, columns)
  shown.grow_to(typed_rows(most, columns).size, [])
  tui.wrap([Run { text: "Type a number or a range, then Enter." }], columns) + shown
}

fn typed_rows(typed: Typing, columns: Size) -> List<List<Run>> {
  var runs: List<Run> = [Run { text: ">\u{a0}{typed.text}  ", style: look.accent }]
  if typed.is_refused {
    runs.push(Run { text: "That isn't a number or a range.", style: look.warning })
  }

  tui.wrap(runs, columns)
}

// These are intercepted, since the rest of the screen is locked once typing has started.
pub fn take_keys(edit app: App) {
  ui.intercept_keys(event => {
    :key(pressed, :plain) = event else return false
    match pressed {
      :char(c) if c is '0'..='9' | '.' | ',' => app.type_character(c)
      _ if app.typing is none => return false
      :char('-') => app.type_character('-')
      :backspace => app.erase_character()
      :escape => app.drop_typing()
      :enter => app.enter_typing()
      else => return false
    }

    true
  })
}
