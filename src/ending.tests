// What's on the disk once the program has ended. These run the real main, under its limits, on a
// simulated machine where the test plays the other program.
import file_details
import io
import sim
import system
import tasks
import extra/tui
import server/scenarios {
  HostProcess, becomes_true, main_host, read_file, remove_file, run_command, set_disk_fault,
  start_command, wait, write_file,
}
import ./main
import ./sketches { sketch }
import ./storage

with scenarios

const add_z = "pZ\r"

fn first_chart() -> Text { storage.encode(sketch("x A -> S; y B -> S")) }

fn with_process(name: Str) -> Text {
  var drawn = sketch("x A -> S; y B -> S")
  drawn.add_process(1, "{name}")
  storage.encode(drawn)
}

// What another program replaces the file with.
const theirs = `{"processes": [], "messages": []}`

fn with_chart_in(path: Str, scene: fn()) {
  scenarios.run(main.main, autostart: false, () => {
    write_file(path, first_chart())
    scene()
  })
}

fn shows(editor: HostProcess, text: Str) -> Bool {
  var pane = tui.Pane.new(80, 24, 0)
  _ = pane.push(editor.terminal_output().bytes)
  pane.frame(0).text().words().list().join(" ").contains(text)
}

fn open(path: Str) -> HostProcess {
  editor = start_command(path, has_terminal: true)
  expect becomes_true(1s, () => shows(editor, "q quit"))
  editor
}

// Types the keys, and leaves time for a save.
fn press(editor: HostProcess, keys: Str) {
  editor.type_text(keys)
  wait(1s)
}

// The ways to end the program, with its exit status if the chart is in its own file, and if not.
table Exit | usual: Int | unsaved: Int {
  quit     | 0          | 1
  ctrl_c   | 130        | 1
  sigterm  | 143        | 143
  hangup   | 129        | 129
}

fn end(editor: HostProcess, exit: Exit) -> Int? {
  match exit {
    :quit => editor.type_text("q")
    :ctrl_c => editor.type_text("\x03")
    :sigterm => editor.signal(:term)
    :hangup => editor.signal(:hup)
  }

  editor.wait_for_exit(10s)
}

// Expects the disk to have these files and no others.
fn expect_files(expected: [(Text, Text)]) {
  found = main_host().edit_disk(
    (edit disk) => disk.files.map((path, contents) => (copy path, contents.utf8_lossy()))
  )
  expect found.sorted() == expected.sorted()
}

test "a chart that can't be saved is rescued under the first free name, however the program ends" {
  exit = each(Exit.all)
  with_chart_in("c.json", () => {
    for number in [1, 3] { write_file("c.json.rescue-{number}", "earlier") }
    editor = open("c.json")
    write_file("c.json", theirs)
    press(editor, add_z)
    expect shows(editor, "Not saved")
    expect end(editor, exit) == exit.unsaved
    expect_files([
      ("c.json", theirs),
      ("c.json.rescue-1", "earlier"),
      ("c.json.rescue-2", with_process("Z")),
      ("c.json.rescue-3", "earlier"),
    ])
  })
}

test "the warning says that quitting writes a rescue file, however long the reason is" {
  path = "{"folder/".repeat(12)}c.json"
  with_chart_in(path, () => {
    editor = open(path)
    set_disk_fault(:full)
    press(editor, add_z)
    expect shows(editor, "Not saved") and shows(editor, "Quitting writes a rescue file.")

    set_disk_fault(:ok)
    write_file(path, theirs)
    wait(1s)
    expect shows(
      editor,
      "Not saved: another program has changed the file. Quitting writes a rescue file.",
    )
  })
}

test "the rescue goes beside the chart's file, wherever that is" {
  path = each("sub/c.json", "/tmp/c.json")
  with_chart_in(path, () => {
    editor = open(path)
    write_file(path, theirs)
    press(editor, add_z)
    expect end(editor, :quit) == 1
    expect_files([(path, theirs), ("{path}.rescue-1", with_process("Z"))])
    expect editor.terminal_output()
      .contains("{path}.rescue-1: another program has changed the file")
  })
}

test "a rescue that can't go beside the file goes in the working folder" {
  with_chart_in("sub/c.json", () => {
    editor = open("sub/c.json")
    main_host().run_function(() => io.remove_tree("sub") catch e { panic("{e}") })
    write_file("sub", "plain")
    press(editor, add_z)
    expect end(editor, :quit) == 1
    expect_files([("sub", "plain"), ("c.json.rescue-1", with_process("Z"))])
  })
}

test "a chart that's past a billion is rescued as it is" {
  with_chart_in("c.json", () => {
    at_the_limit =
      storage.encode(sketch("x A -> B")).replace(`"arrival_row": 0`, `"arrival_row": 1000000000`)
    write_file("c.json", at_the_limit)
    editor = open("c.json")
    press(editor, "jjo")
    expect end(editor, :quit) == 1
    expect_files([
      ("c.json", at_the_limit),
      ("c.json.rescue-1", at_the_limit.replace("1000000000", "1000000001")),
    ])
  })
}

test "a chart that's saved needs no rescue" {
  with_chart_in("c.json", () => {
    editor = open("c.json")
    editor.type_text(add_z)
    wait(each(1ms, 1s))
    expect end(editor, :quit) == 0
    expect_files([("c.json", with_process("Z"))])
  })
}

test "a chart whose file is replaced after the last save is rescued" {
  with_chart_in("c.json", () => {
    editor = open("c.json")
    press(editor, add_z)

    // A checkout may bring back the very file that I opened.
    replacement: Text = each(theirs, first_chart(), "not a chart", "")
    write_file("c.json", replacement)
    expect end(editor, :quit) == 1
    expect shows(editor, "c.json.rescue-1") and not editor.terminal_output().contains(`"name"`)
    expect_files([("c.json", replacement), ("c.json.rescue-1", with_process("Z"))])
    printed = run_command("c.json.rescue-1 --print").stdout
    expect printed.contains(" Z ") and printed.contains("Findings: 1 race,")
  })
}

test "a file that's removed after the last save is written again" {
  with_chart_in("c.json", () => {
    editor = open("c.json")
    press(editor, add_z)
    remove_file("c.json")
    expect end(editor, :quit) == 0
    expect_files([("c.json", with_process("Z"))])
  })
}

test "a file that holds my chart in another layout is left alone, with no rescue" {
  with_chart_in("c.json", () => {
    editor = open("c.json")
    press(editor, add_z)
    on_one_line = with_process("Z").replace("\n", "")
    write_file("c.json", on_one_line)
    expect end(editor, :quit) == 0
    expect_files([("c.json", on_one_line)])
  })
}

test "a chart that I only looked at writes nothing, whatever became of its file" {
  is_replaced = each(true, false)
  with_chart_in("c.json", () => {
    editor = open("c.json")
    press(editor, "jl\t")
    if is_replaced { write_file("c.json", theirs) } else { remove_file("c.json") }
    expect end(editor, :quit) == 0
    if is_replaced { expect_files([("c.json", theirs)]) } else { expect_files([]) }
  })
}

fn set_mode(path: Path, mode: Int) {
  main_host().run_function(() => file_details.chmod(path, mode) catch e { panic("{e}") })
}

fn mode_of(path: Path) -> Int? {
  main_host().run_function(() => (file_details.metadata(path, true) catch e { panic("{e}") })?.mode)
}

test "a rescue, or a file that's written again, is as private as the chart was, but not an export" {
  mode = each(0o600, 0o644)
  is_replaced = each(true, false)
  with_chart_in("c.json", () => {
    set_mode("c.json", mode)
    editor = open("c.json")
    press(editor, "{add_z}e")
    if is_replaced { write_file("c.json", theirs) } else { remove_file("c.json") }
    expect end(editor, :quit) == Int(is_replaced)
    expect mode_of(if is_replaced { "c.json.rescue-1" } else { "c.json" }) == mode
    expect mode_of("sketch-1.txt") == 0o644
  })
}

test "a save keeps a mode that I've changed, but a rescue is still as private as the chart was" {
  with_chart_in("c.json", () => {
    set_mode("c.json", 0o600)
    editor = open("c.json")
    set_mode("c.json", 0o644)
    press(editor, add_z)
    expect read_file("c.json") == with_process("Z") and mode_of("c.json") == 0o644

    write_file("c.json", theirs)
    expect end(editor, :quit) == 1
    expect_files([("c.json", theirs), ("c.json.rescue-1", with_process("Z"))])
    expect mode_of("c.json.rescue-1") == 0o600
  })
}

// The modes of the files that have my edit, including any that are only half saved.
fn modes_of_my_chart() -> List<Int> {
  paths = main_host().edit_disk((edit disk) => {
    disk.files.filter_map((path, contents) => if contents.contains(`"Z"`) {
      copy path
    } else {
      none
    })
  })

  paths.filter_map(path => mode_of(system.any_path(path)))
}

type Mishap = nothing | replaced | removed | removed_after_a_save | folder_gone

test "nobody who couldn't read my chart can read any file that it's put in, even briefly" {
  mode = each(0o600, 0o700, 0o622, 0o640, 0o604)
  mishap = each(Mishap.all)
  exit = each(Exit.quit, Exit.hangup)
  is_private = (mode & 0o044) == 0
  with_chart_in("sub/c.json", () => {
    set_mode("sub/c.json", mode)
    editor = open("sub/c.json")
    if mishap is :removed_after_a_save { press(editor, "pY\r") }
    match mishap {
      :nothing => {}
      :replaced => {
        remove_file("sub/c.json")
        write_file("sub/c.json", theirs)
      }
      :removed | :removed_after_a_save => remove_file("sub/c.json")
      :folder_gone => main_host().run_function(() => io.remove_tree("sub") catch e { panic("{e}") })
    }

    expected = if mishap is :nothing { mode } else if is_private { 0o600 } else { 0o644 }
    set_disk_fault(:slow(20ms))
    editor.type_text(add_z)
    wait(each(1ms, 240ms))
    var seen = List<Int>()
    _ = tasks.cancel_when(
      () => while tasks.sleep(5ms) is :woke { seen.append(modes_of_my_chart()) },
      () => { _ = end(editor, exit) },
    )
    expect not seen.is_empty() and (not is_private or seen.all(it => (it & 0o044) == 0))
    expect modes_of_my_chart() == [expected]
  })
}

type Step = add_row | undo | look | cancel_drag | pause | replace | remove

// What has become of the chart and its file, going by the steps alone.
type Story { rows_added: Size = 0, is_edited: Bool = false, file: Fate = :untouched }
type Fate = untouched | replaced | removed

// Most steps take less time than a save waits for.
fn Story.play(edit self, editor: HostProcess, step: Step) {
  home = "\x1b[H"
  match step {
    :add_row => {
      editor.type_text("{home}o")
      @rows_added += 1
      @is_edited = true
    }
    :undo => {
      editor.type_text("u")
      @rows_added = max(@rows_added - 1, 0)
    }
    :look => editor.type_text("jl\tvv")
    :cancel_drag => {
      press(editor, "\t jjj")
      editor.type_text("\x1b")
    }
    :pause => wait(1s)
    :replace => {
      write_file("c.json", theirs)
      @file = :replaced
    }
    :remove => {
      remove_file("c.json")
      @file = :removed
    }
  }

  wait(70ms)
}

fn Story.files(self) -> List<(Text, Text)> {
  mine = storage.encode(sketch("{";".repeat(@rows_added)}x A -> S; y B -> S"))
  match @file {
    :replaced if @is_edited => [("c.json", theirs), ("c.json.rescue-1", mine)]
    :replaced => [("c.json", theirs)]
    :removed if not @is_edited => []
    :untouched | :removed => [("c.json", mine)]
  }
}

test "my chart ends up in a file, and nobody else's file is changed" (
  steps: List<Step>,
  exit: Exit,
) {
  with_chart_in("c.json", () => {
    editor = open("c.json")
    var story = Story {}
    for step in steps.first_items(8) { story.play(editor, step) }
    is_unsaved = story.is_edited and story.file is :replaced
    expect end(editor, exit) == if is_unsaved { exit.unsaved } else { exit.usual }
    expect_files(story.files())
  })
}

test "my chart ends up in a file, whichever write of the last save fails" {
  with_chart_in("c.json", () => {
    editor = open("c.json")
    passed = each(0..10)
    main_host().edit_disk((edit disk) => { disk.failing_changes = [passed] })
    editor.type_text(add_z)
    kept_in = if end(editor, :quit) == 0 { "c.json" } else { "c.json.rescue-1" }
    main_host().power_loss()
    expect read_file(kept_in) == with_process("Z")
  })
}

test "editors that end at the same time each keep their chart" {
  with_chart_in("c.json", () => {
    names = ["X", "Y", "Z"]
    editors = names.map(_ => open("c.json"))
    simulate(only: [], () => {
      for at, editor in editors { editor.type_text("p{names[at]}\rq") }
      for editor in editors { expect editor.wait_for_exit(1m) is not none }
    })

    kept = ["c.json", "c.json.rescue-1", "c.json.rescue-2"].filter_map(path => read_file(path))
    expect kept.sorted() == names.map(name => with_process(name))
  })
}

test "a signal doesn't cut the last save or the rescue short" {
  with_chart_in("c.json", () => {
    editor = open("c.json")
    write_file("c.json", theirs)
    set_disk_fault(:slow(500ms))
    editor.type_text("{add_z}q")
    wait(100ms)
    editor.signal(each(:int, :term, :hup))
    expect editor.wait_for_exit(10s) == 1
    expect_files([("c.json", theirs), ("c.json.rescue-1", with_process("Z"))])
  })
}

test "a chart is rescued if another program is stuck in a save of its file" {
  with_chart_in("c.json", () => {
    editor = open("c.json")
    _ = tasks.all(
      () => main_host()
        .run_function(
          () => io.update("c.json", _ => {
            _ = tasks.sleep(20s)
            copy theirs.bytes
          }) catch e {
            panic("{e}")
          }
        ),
      () => {
        press(editor, add_z)
        end(editor, :hangup)
      },
    )
    expect_files([("c.json", theirs), ("c.json.rescue-1", with_process("Z"))])
  })
}
