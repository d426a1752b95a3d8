// Runs the editor on the terminal, until the user quits or something interrupts it.
import cores
import screen_io { ScreenIo }
import tasks
import terminal
import extra/term_ui as ui
import ./app { App }
import ./export
import ./failure { Failure }
import ./keys
import ./saving { autosave, save_at_end }
import ./screen { Screen }
import ./storage { Storage }
import ./view

// How long the program has to finish after a signal such as SIGTERM.
const time_to_stop = 5s

const terminal_check_period = 1s

// All that lasts from one event to the next.
type Editor { screen: Screen, storage: Storage }

pub fn edit_chart(path: Path, take storage: Storage) -> ui.Ending {
  claim never uses Storage.save except [autosave, save_at_end]

  var editor = Editor { screen: Screen { app: App.new(storage.chart()) }, storage }
  outcome = terminal.full_screen(time_to_stop, display => with ScreenIo = display.io() {
    tasks.cancel_when(
      () => ui.run(
        edit editor,
        ui.Options { uses_alt: false },
        (edit draft, edit provider) => draft.show_and_save(path, edit provider),
      ),
      wait_for_terminal_to_close,
    )
  }) catch e {
    save_at_end(path, edit editor.storage, editor.screen.app)
    fail Failure { message: "can't use the terminal: {e}" }
  }

  // If a signal stopped the program, it exits by that signal once main has returned.
  (ending, received) = outcome
  if received is some(signal) { Signals.exit_with_signal(signal) }
  save_at_end(path, edit editor.storage, editor.screen.app)
  ending
}

// The terminal library calls this several times for each key or timer.
//
// A key can take minutes, so the view works on a copy, where a signal can interrupt it. That drops
// the whole key and every later one, and leaves the editor as it was for the last save. No file can
// be written from there, so saving and exporting come afterward.
fn Editor.show_and_save(edit self, path: Path, edit provider: ui.ViewProvider) {
  (@screen, provider) = cores.compute(() => show_on_copy(@screen, provider)) else return
  with ui.View = edit provider {
    autosave(path, edit @storage, edit @screen)
    if keys.is_export_pressed(@screen.app) { export_chart(edit @screen.app) }
  }
}

fn show_on_copy(take screen: Screen, take provider: ui.ViewProvider) -> (Screen, ui.ViewProvider) {
  with ui.View = edit provider { view.show(edit screen) }
  (screen, provider)
}

fn export_chart(edit app: App) {
  page = cores.compute(() => export.page(app.sheet, app.finding())) else return
  name = export.save(page) catch e { return app.tell("Not exported: {e}") }
  app.tell("Exported to {name}")
}

// Closing the terminal doesn't always send a signal, and a busy editor isn't reading from it.
fn wait_for_terminal_to_close() {
  while tasks.sleep(terminal_check_period) is :woke and Terminal.is_terminal(:output) {}
}
