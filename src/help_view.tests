import ./keyboard { end }
import ./screens { app_for, practice_app, screen_after }

test "help fits an ordinary terminal, and closes without changing anything" {
  screen = screen_after(practice_app(), "?")
  expect screen.contains("Start with whatever") and screen.contains("To use your own table")
  expect screen.contains("For a measurement, type a number or a range")
  expect screen.contains("10-15(18)") and screen.contains("but q is typed")
  expect screen.contains("Rule out: a digit then answers \"not\" its choice. Esc cancels")
  expect screen_after(practice_app(), each("?1?", "?\r", "e1e")) == screen_after(practice_app(), "")
}

test "a long explanation leaves room for the choices, and can be read to its end" {
  app = app_for("Species,Color\nExplanation,{"Look closely. ".repeat(300)}The end.\nA,gray\nB,pink")
  screen = screen_after(app, "")
  expect screen.contains("2\u{a0}pink")
    and screen.contains("e\u{a0}explain")
    and screen.contains("│ B")
  expect screen_after(app, "e{end}").contains("end.")
}
