// A Session runs the view with no terminal.
import ./chart { Chart }

// Returns the text on the screen after these keys are typed.
fn screen_after(keys: Str) -> Text {
  var app = App.new(Chart.new()), session = ui.Session.new((40, 10))
  session.send_keys(keys)
  frame = session.render((edit provider) => with ui.View = edit provider { show(edit app) })
  frame.text()
}

test "p adds a process" { expect screen_after("pp").starts_with("P1    P2") }
