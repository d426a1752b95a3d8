// What the screen shows, and what each key does.
import extra/term_ui as ui
import ./app { App }

// This runs again after every key, so it changes the state only inside a handler.
pub fn show(edit app: App) {
  ui.row(height: :fill, gap: 4, () => {
    for process in app.chart.processes { ui.label(process.name) }
  })

  if ui.is_pressed(:char('p'), help: "process") { app.add_process() }
  if ui.is_pressed(:char('q'), help: "quit") { ui.quit() }
  ui.key_help()
}
