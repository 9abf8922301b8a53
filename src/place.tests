// Checks that the user's place on the main screen is kept while something else is shown.
import extra/term_ui as ui
import ./look
import ./screens { closed_up, down, practice_app, screen_after, typed }

fn is_comparing(screen: Str, name: Str) -> Bool {
  closed_up(screen).contains("these two apart. │ │ {name}")
}

test "after a comparison, the arrows go on to the next species" {
  var app = practice_app(), session = ui.Session.new((80, 24), look.theme)
  expect is_comparing(typed(edit session, edit app, "\t{down}c"), "Dragon's doormat")
  expect is_comparing(typed(edit session, edit app, "c{down}c"), "Phoenix dandruff")
  expect typed(edit session, edit app, "c").contains("╭ Growth form ─")
}

test "after the help or an explanation, the arrows belong to the list that had them" {
  expect is_comparing(screen_after(practice_app(), "\t{down}??ee{down}c"), "Phoenix dandruff")
  expect screen_after(practice_app(), "??{down}").contains("╭ Color ─")
}
