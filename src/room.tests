// Checks what the main screen does when the terminal is short of room for it.
import extra/term_ui as ui
import ./look
import ./screens { app_for, closed_up, offered, panes, practice_app, screen_after, typed }

const message = "The terminal is too small. Make it larger, or press q to quit."

fn is_too_small(screen: Str) -> Bool { closed_up(screen).ends_with(message) }

test "at 40 by 12 the key asks for a larger terminal, and takes no answer" {
  var app = practice_app(), session = ui.Session.new((40, 12), look.theme)
  expect is_too_small(typed(edit session, edit app, ""))
  expect is_too_small(typed(edit session, edit app, "4s"))

  session.resize((80, 24))
  screen = typed(edit session, edit app, "")
  expect screen.contains("24 matches") and screen.contains("╭ Growth form ─")
  expect screen == screen_after(practice_app(), "")
}

test "the answers and the steps to undo outlast a terminal that's too small" {
  var app = practice_app(), session = ui.Session.new((80, 24), look.theme)
  expect typed(edit session, edit app, "1").contains("1\u{a0}purple")
  _ = typed(edit session, edit app, "1")
  session.resize((40, 12))
  expect is_too_small(typed(edit session, edit app, "u"))

  session.resize((60, 20))
  screen = typed(edit session, edit app, "")
  expect screen.contains("2 matches, 11 near misses") and screen.contains("╭ Color ─")
  expect offered(screen) == "1 orange 2 yellow 3 gray 4 green 5 brown"

  session.resize((80, 24))
  expect typed(edit session, edit app, "u") == screen_after(practice_app(), "1")
}

test "a choice of 1,000 columns is offered cut short, and compared in full" {
  app = app_for("Species,Form\nExplanation,Its shape.\nAlpha,{"lobe ".repeat(200)}\nBeta,crusty")
  screen = screen_after(app, "")
  expect offered(screen) == "1 {"lobe ".repeat(59)}lobe… 2 crusty"
  expect panes(screen).1 == "Alpha Beta"

  answered = screen_after(app, "1")
  expect answered.contains("1 match, 1 near miss") and answered.contains("One match: Alpha.")
  expect panes(answered).1.contains("Beta Form: crusty (you said lobe lobe")

  var compared = copy app, session = ui.Session.new((80, 60), look.theme)
  expect typed(edit session, edit compared, "c").count("lobe") == 200
}
