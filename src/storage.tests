import file_details
import sim
import system { FakeDisk }
import tasks
import ./sketches { Stroke, scribble, sketch }

with Fs, Disk, FileInfo, FileControl = FakeDisk.new()

fn reopened() -> Storage { Storage.open("chart.json") else panic("it's missing") }

fn start_with(rows: Str) -> Storage {
  var storage = Storage.new()
  storage.save("chart.json", sketch(rows))
  storage
}

test "a chart reads back as it was saved" (strokes: List<Stroke>) {
  drawn = scribble(strokes, 10)
  expect json.decode_saved<Chart>(encode(drawn)) == drawn
}

test "a kind is saved by its name" {
  (arrow, name) =
    each(("->", "queued"), ("=>", "blocking"), ("calls", "call"), ("answers", "reply"))
  expect encode(sketch("x A {arrow} B")).contains("\"kind\": \"{name}\"")
}

test "a file that breaks a chart's rules is refused" {
  (from, to) = each(
    (`"to": 1`, `"to": 0`),
    (`"to": 1`, `"to": 7`),
    (`"send_row": 0`, `"send_row": 5`),
    (`"arrival_row": 0`, `"arrival_row": 1`),
    (`"arrival_row": 1`, `"arrival_row": 72057594037927936`),
    (`"name": "B"`, `"name": "A"`),
    (`"name": "B"`, `"name": "\u001b[2J"`),
    (`"messages"`, `"groceries"`),
  )
  Fs.files["chart.json"] = encode(sketch("x A -> B; y B -> A")).replace(from, to).into_bytes()
  expect Storage.open("chart.json") fails _
}

test "of two editors that save at once, one is told, and the other's chart is kept" {
  run_as_written()
  shared_start = start_with("x A -> B")
  charts = [sketch("y A -> B"), sketch("z A -> B")]
  saved = tasks.map(charts, drawn => {
    var storage = copy shared_start
    storage.save("chart.json", drawn) catch Problem(_) { return false }
    true
  })

  expect saved.count(is_saved => is_saved) == 1
  expect reopened().chart() == charts[Int(saved[1])]
}

test "a file isn't taken for mine because I once tried to save the same chart" {
  var storage = start_with("x A -> B")
  io.save("chart.json", "something else")
  expect storage.save("chart.json", sketch("y A -> B")) fails :changed_elsewhere

  io.save("chart.json", encode(sketch("y A -> B")))
  expect storage.save("chart.json", sketch("z A -> B")) fails :changed_elsewhere
  expect reopened().chart() == sketch("y A -> B")
}

test "a private file that's removed during a save is still written privately" {
  _ = start_with("x A -> B")
  file_details.chmod("chart.json", 0o600)
  opened = reopened()
  simulate(only: [], () => {
    _ = tasks.all(
      () => {
        var storage = copy opened
        storage.save("chart.json", sketch("y A -> B"))
      },
      () => io.remove("chart.json"),
    )
  })

  expect (file_details.metadata("chart.json", true)?.mode else 0o600) == 0o600
}

test "a failing disk leaves a whole chart, and doesn't stop a later save" {
  var storage = start_with("x A -> B")
  simulate(() => storage.save("chart.json", sketch("y A -> B")) catch _ {})
  expect [sketch("x A -> B"), sketch("y A -> B")].has(reopened().chart())
  expect not storage.has_saved(sketch("x A -> B")) or reopened().chart() == sketch("x A -> B")

  storage.save("chart.json", sketch("z A -> B"))
  expect reopened().chart() == sketch("z A -> B")
}

test "a chart that couldn't be opened again isn't saved over one that can" {
  (from, to) = each((`"arrival_row": 0`, `"arrival_row": 1000000000`), (`: 1,`, `: 1000000000,`))
  Fs.files["chart.json"] = encode(sketch("x A -> B")).replace(from, to).into_bytes()
  var storage = reopened()
  before = copy storage.chart()
  var drawn = copy before
  drawn.add_space(0)
  drawn.add_process(0, "C")
  expect storage.save("chart.json", drawn) fails :number_too_large
  expect reopened().chart() == before and not storage.has_saved(drawn)
}

test "a crash or a power cut leaves a whole chart, and keeps one that was saved" {
  _ = start_with("x A -> B")
  was_saved = simulate(() => sim.with_crashes(() => {
    var storage =
      (Storage.open("chart.json") catch io.Error(_) { return false }) else panic("it's missing")
    storage.save("chart.json", sketch("y A -> B")) catch io.Error(_) { return false }
    true
  }))

  Disk.restart(Sim.below(9))
  found = copy reopened().chart()
  expect found == sketch("y A -> B") or (not was_saved and found == sketch("x A -> B"))
}
