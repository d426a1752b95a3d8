// These tests run the real main on a fake terminal. Time is simulated, so waiting takes no time.
import sockets { FakeSignals }
import system { FakeDisk, FakeEnv, FakeLog, FakeStdin, FakeStdout }
import tasks
import unix { FakeTerminal }
import extra/tui
import ./sketches { sketch, written }

with Env = FakeEnv.new(),
  Fs, Disk, FileInfo, FileControl = FakeDisk.new(),
  Log = FakeLog.new(),
  Signals = FakeSignals.new(),
  Stdin = FakeStdin { input: [], stays_open: true },
  Stdout, Console = FakeStdout.new(),
  Terminal = FakeTerminal.new()

fn put_chart(rows: Str) {
  Fs.files["chart.json"] = storage.encode(sketch(rows)).into_bytes()
}

fn saved_chart() -> Text {
  written((Storage.open("chart.json") else panic("it wasn't saved")).chart())
}

test "a chart is saved, and the next run carries on with it" {
  run_as_written()  // If the q were lost, the program would rightly keep running.
  Stdin.after(1s, "pA\rpB\rj h q")
  expect main() == 0 and Terminal.mode is :normal
  expect saved_chart() == "m1 B -> A"

  Stdin.after(1s, "jbq")
  expect main() == 0 and saved_chart() == "m1 B => A"
}

test "a call and its reply are there when the chart is opened again" {
  run_as_written()
  Stdin.after(1s, "pA\rpS\rjh l cj h j l uq")
  expect main() == 0 and saved_chart() == "m1 A calls S; m2 S answers A"
}

test "a chart that's closed up is saved, and has nothing to close up when it's opened again" {
  run_as_written()
  put_chart("x A -> S; x; ; y B -> S; y")
  Stdin.after(1s, "zq")
  expect main() == 0 and saved_chart() == "x A -> S; y B -> S"

  (typed, said) = each(("z", "There's nothing to close up."), ("zu", "There's nothing to undo."))
  Stdout.out.clear()
  Stdin.after(1s, typed)
  Stdin.after(2s, "q")
  expect main() == 0 and Stdout.out.contains(said)
}

test "opening, exporting and printing don't close a chart up" {
  run_as_written()
  rows = "x A -> S; x; ; y B -> S; y"
  put_chart(rows)
  Stdin.after(1s, "e")
  Stdin.after(2s, "q")
  expect main() == 0 and last_screen().contains("╰─►")
  expect io.read_text("sketch-1.txt").contains("╰─►")

  Stdout.out.clear()
  Env.arguments = ["--print"]
  expect main() == 0 and Stdout.out.contains("╰─►") and saved_chart() == rows
}

test "a change is saved without waiting for the end" {
  run_as_written()
  put_chart("x A -> B")
  Stdin.after(1s, "jb")
  Stdin.after(3s, "q")
  (code, meanwhile) = tasks.all(
    () => main(),
    () => {
      _ = tasks.sleep(2s)
      saved_chart()
    },
  )
  expect code == 0 and meanwhile == "x A => B"
}

test "Ctrl-C isn't a success, and saves all but an unfinished drag" {
  run_as_written()
  put_chart("x A -> B")
  Stdin.after(1s, "jbj l\x03")
  expect main() == 130 and saved_chart() == "x A => B"
}

test "after SIGTERM, the chart is saved and the terminal is put back" {
  run_as_written()  // If the signal were lost, the program would rightly keep running.
  put_chart("x A -> B")
  Stdin.after(990ms, "jb")
  Signals.after(1s, :term)
  _ = main()
  expect Terminal.mode is :normal and Signals.exit_signal == :term and saved_chart() == "x A => B"
}

test "a chart that can't be saved or rescued is printed at the end" {
  run_as_written()
  Fs.free_bytes = 0
  Stdin.after(1s, "pA\r")
  Stdin.after(2s, "q")
  expect main() == 1
  expect Stdout.out.contains("Not saved") and Stdout.out.contains(`"name": "A"`)
}

// Returns the screen as it was just before the program left it.
fn last_screen() -> Text {
  (shown, _) = Stdout.out.cut_bytes("\x1b[?1049l")
  var pane = tui.Pane.new(80, 24, 0)
  _ = pane.push(shown)
  pane.frame(0).text()
}

test "the warning goes away once a change that couldn't be saved is undone" {
  run_as_written()
  Fs.files["chart.json"] = storage.encode(sketch("x A -> B"))
    .replace(`"arrival_row": 0`, `"arrival_row": 1000000000`)
    .into_bytes()
  Stdin.after(1s, "o")
  Stdin.after(2s, "u")
  Stdin.after(3s, "q")
  expect main() == 0 and Stdout.out.contains("Not saved")
  expect last_screen().contains("0 races") and not last_screen().contains("Not saved")
}

test "a file that isn't a chart is left alone" {
  run_as_written()
  Fs.files["chart.json"] = copy "shopping list".bytes
  expect main() == 1 and Fs.files["chart.json"] == "shopping list"
}

test "it says so if there's no terminal" {
  Terminal.attached = false
  expect main() == 1 and Log.lines.any(line => line.contains("can't use the terminal"))
}

test "e exports the selected race, and never overwrites an earlier export" {
  run_as_written()
  put_chart("x A -> S; y B -> S; z C -> S")
  Stdin.after(1s, "e\tve")
  Stdin.after(2s, "q")
  expect main() == 0 and Stdout.out.contains("Exported to sketch-2.txt")
  expect io.read_text("sketch-1.txt").contains("Race 1, the other way: y reaches S before x")
  expect io.read_text("sketch-2.txt").contains("Race 2, the other way: z reaches S before x")
}

test "e and q work while a circle's waits are shown" {
  run_as_written()
  put_chart("x A => B; y B => A; x")
  Stdin.after(1s, "eve")
  Stdin.after(2s, "q")
  expect main() == 0
  expect last_screen().contains("v back") and last_screen().contains("Exported to sketch-2.txt")
  expect io.read_text("sketch-2.txt") == io.read_text("sketch-1.txt")
}

test "an export that fails says so" {
  run_as_written()
  put_chart("x A -> S")
  Fs.free_bytes = 0
  Stdin.after(1s, "e")
  Stdin.after(2s, "q")
  expect main() == 0 and Stdout.out.contains("Not exported")
}

test "--print needs no terminal" {
  run_as_written()
  put_chart("x A -> S; y B -> S")
  Terminal.attached = false
  Env.arguments = ["--print", "--race", "1"]
  expect main() == 0 and Stdout.out.contains("Race 1, the other way: y reaches S before x")
}

test "--print refuses a missing chart or race" {
  run_as_written()
  put_chart("x A -> S; y B -> S")
  Env.arguments =
    each(["--print", "--race", "2"], ["--print", "--race", "0"], ["--print", "other.json"])
  expect main() == 1 and Stdout.out.is_empty()
}

test "--race without --print is refused, and opens no editor" {
  run_as_written()
  put_chart("x A -> S; y B -> S")
  Env.arguments = ["--race", "1"]
  expect main() == 2 and Stdout.out.is_empty()
  expect Log.lines.any(line => line.contains("--race needs --print"))
}
