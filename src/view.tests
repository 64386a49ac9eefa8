// Returns the text on the screen after these keys are typed.
fn screen_after(keys: Str) -> Text {
  var line = Line.new(), session = ui.Session.new((80, 24))
  session.send_keys(keys)
  frame = session.render((edit provider) => with ui.View = edit provider { show(edit line) })
  frame.text()
}

test "the keys pan and zoom" {
  expect screen_after("2\x1b[C3").contains("Selected: 3/6 to 4/6")
  expect screen_after("510\x1b[A").contains("Selected: 0/5 to 1/5")
}
