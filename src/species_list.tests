// Checks what happens to the list of species when the replies change.
import extra/term_ui as ui
import ./look
import ./screens { app_for, down, frame_after, panes, screen_after, typed, up }

const sizes = """
  Species,Length [mm],Width [mm],Height [mm]
  Explanation,Measure it.,Measure it.,Measure it.
  Alpha,1,1,1
  Beta,2,2,2
  """

test "the species get the arrows back when an undo brings them back" {
  var app = app_for(sizes)
  frame = frame_after(edit app, "\t9\r9\ru{down}")
  expect ui.highlighted_text(frame).trim().starts_with("Beta")
  expect frame.text().contains("╭ Width [mm] ─")
  expect panes(screen_after(app, "2\r")).0 == "✓ Length [mm] 9 ✓ Width [mm] 2 Height [mm]"
}

test "the traits keep the arrows if the user moved through them meanwhile" {
  var app = app_for(sizes), session = ui.Session.new((80, 24), look.theme)
  expect typed(edit session, edit app, "\t9\r9\r{up}u").contains("╭ Width [mm] ─")
  expect typed(edit session, edit app, down).contains("╭ Height [mm] ─")
}
