test "the screen shows the spots by hour" {
  var session = ui.Session.new((80, 24))
  screen = session.render((edit provider) => with ui.View = edit provider { show(:clear) }).text()
  expect screen.contains("16:00") and screen.contains("Window     ☼")
}
