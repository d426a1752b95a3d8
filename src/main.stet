// sketchbook [FILE] [--print [--race N]]
//
// Edits a sequence chart on the terminal, and saves it in FILE as it changes.
import cli
import cores
import io
import screen_io { ScreenIo }
import sockets
import tasks
import terminal
import extra/term_ui as ui
import ./app { App }
import ./chart { Chart }
import ./export
import ./rescue
import ./screen { Screen }
import ./sheet { Finding, Sheet }
import ./storage { Storage }
import ./view

// A file is only ever written by saving, rescuing or exporting the chart.
claim never uses files except [files.read, Storage.save, rescue.save, export.save]

// Draws a sequence chart, and finds the arrivals that could swap.
data Options {
  file: cli.File?,  // where the chart is kept, by default chart.json
  print: Bool,      // print the chart and its findings, and don't edit it
  race: Int?,       // also print this race the other way
} where print or race is none, "--race needs --print"

Options is cli.Cli { file as "FILE", race as "--race N" }

// How long the program has to finish after a signal such as SIGTERM.
const time_to_stop = 5s

// How long the last save waits for another program's. It leaves time for a rescue.
const last_save_wait = 2s

const save_delay = 250ms

const terminal_check_period = 1s

type Failure { message: LogLine }
type State { screen: Screen, storage: Storage }

// Drawing goes on after a failure, and the save is tried again.
fn autosave(path: Path, edit state: State) {
  claim before Storage.save(_, saved) { saved == path }

  drawn = state.screen.app.settled_chart()
  if not state.storage.has_saved(drawn) and ui.every("save", save_delay) {
    state.screen.warning = {
      state.storage.save(path, drawn)
      Text()
    } catch e {
      "Not saved: {e}. Quitting writes a rescue file."
    }
  }
}

fn export_on_request(edit app: App) {
  if app.mode is :browsing and ui.is_pressed(:char('e')) {
    page = cores.compute(() => export.page(app.sheet, app.finding())) else return
    name = export.save(page) catch e { return app.tell("Not exported: {e}") }
    app.tell("Exported to {name}")
  }
}

fn shown(take screen: Screen, take provider: ui.ViewProvider) -> (Screen, ui.ViewProvider) {
  with ui.View = edit provider { view.show(edit screen) }
  (screen, provider)
}

// A key can take minutes, so the view works on a copy, where a signal can interrupt it. That drops
// the whole key and every later one, and leaves the state for the last save.
fn run_pass(path: Path, edit state: State, edit provider: ui.ViewProvider) {
  (state.screen, provider) = cores.compute(() => shown(state.screen, provider)) else return
  with ui.View = edit provider {
    autosave(path, edit state)
    export_on_request(edit state.screen.app)
  }
}

// Closing the terminal doesn't always send a signal, and a busy editor isn't reading from it.
fn wait_for_terminal_to_close() {
  while tasks.sleep(terminal_check_period) is :woke and Terminal.is_terminal(:output) {}
}

fn edit_chart(path: Path, take storage: Storage) -> ui.Ending {
  claim never uses Storage.save except [autosave, save_at_end]

  var state = State { screen: Screen { app: App.new(storage.chart()) }, storage }
  outcome = terminal.full_screen(time_to_stop, display => with ScreenIo = display.io() {
    tasks.cancel_when(
      () => ui.run(
        edit state,
        ui.Options { uses_alt: false },
        (edit draft, edit provider) => run_pass(path, edit draft, edit provider),
      ),
      wait_for_terminal_to_close,
    )
  }) catch e {
    save_at_end(path, edit state)
    fail Failure { message: "can't use the terminal: {e}" }
  }

  // If a signal stopped the program, it exits by that signal once main has returned.
  (ending, received) = outcome
  if received is some(signal) { Signals.exit_with_signal(signal) }
  save_at_end(path, edit state)
  ending
}

fn save_at_end(path: Path, edit state: State) {
  claim before Storage.save(_, saved) { saved == path }

  // An edited chart is only taken to be safe if it's found in its file now, or is saved there now.
  spec editor = (old state).screen.app
  claim if editor.is_edited() and succeeds {
    Storage.is_on_disk(_, path, editor.settled_chart()) returned true
      or Storage.save(_, path, editor.settled_chart()) returned _
  }

  claim if not editor.is_edited() {
    succeeds and Storage.save never called and rescue.save never called
  }

  if not state.screen.app.is_edited() { return }
  drawn = state.screen.app.settled_chart()

  // A second Ctrl-C, or closing the terminal after q, mustn't end the program before this does.
  sockets.ignore_signals([:int, :term, :hup], () => {
    if not state.storage.is_on_disk(path, drawn) { save_or_rescue(path, edit state.storage, drawn) }
  })
}

fn save_or_rescue(path: Path, edit stored: Storage, drawn: Chart) {
  // Only a chart that's in its own file is a success, and only one that's in no file is printed.
  claim succeeds == (Storage.save(_, path, drawn) returned _)
  claim if fails {
    rescue.save(path, storage.encode(drawn).bytes, (old stored).is_private) called
  }

  claim rescue.save.calls.size == Int(fails)
  claim before Console.print { rescue.save failed }

  stored.save(path, drawn, wait: last_save_wait) catch e {
    contents = storage.encode(drawn)
    rescued = rescue.save(path, contents, stored.is_private) catch _ {
      Console.print(contents)
      fail Failure { message: "can't save the chart, so it's printed above: {e}" }
    }

    fail Failure { message: "can't save the chart, so it's in {rescued}: {e}" }
  }
}

fn print_chart(sheet: Sheet, race_number: Int?) {
  var selected: Finding? = none
  if race_number is some(number) {
    selected = sheet.race(number) else fail Failure { message: "there's no race {number}" }
  }

  io.write_stdout(export.page(sheet, selected)) catch e {
    fail Failure { message: "output was lost: {e}" }
  }
}

fn run(options: Options) -> u8 {
  // The chart's own file is the one that it was opened from.
  claim before edit_chart(edited) { Storage.open(edited) returned _ }
  claim never uses files except [files.read, edit_chart]

  path: Path = if options.file is some(file) { file.path() } else { "chart.json" }
  opened = Storage.open(path) catch e { fail Failure { message: "can't open the chart: {e}" } }
  if options.print {
    storage = opened
      else fail Failure { message: "can't open the chart: {io.error(path, :missing)}" }
    print_chart(Sheet.of(storage.chart()), options.race)
    return 0
  }

  match edit_chart(path, opened else Storage.new()) {
    :quit => 0
    :interrupted => 130  // as a shell reports Ctrl-C
  }
}

fn main() -> u8 {
  options = cli.read<Options>("sketchbook") catch e { return cli.report(e) }
  run(options) catch failure { io.report(1, "sketchbook: {failure.message}") }
}
