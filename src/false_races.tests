// The warning that some races may be false, in an export and on the screen.
import ./desk { Desk, end }
import ./export
import ./readings { caution, findings_of }
import ./sketches { Stroke, generated, numbered_ring, one_true_race, scribble, sketch, written }
import ./wording

test "a mistake elsewhere brings back a false race, with a warning until it's mended" {
  true_race = "◆ Race 1 at S: x from U could arrive before c from A"
  expect findings_of(sketch("{one_true_race}{each("", "; k V calls W; r W answers V")}"))
    == ["Findings: 1 race, 0 circles", true_race]
  expect findings_of(sketch("{one_true_race}; k V calls W")) == [
    "Findings: 2 races, 0 circles, 1 broken call",
    caution,
    "? Unanswered call: W never answers k from V",
    true_race,
    "◆ Race 2 at S: y from T could arrive before x from U",
  ]
}

test "a chart with no race or no call has no warning" {
  (rows, summary) = each(
    ("k V calls W", "0 races, 0 circles, 1 broken call"),
    ("a A -> S; b B -> S; v V => W; w W => V; v", "1 race, 1 circle"),
    ("a A -> S; b B -> S; r W answers V", "1 race, 0 circles, 1 broken call"),
  )
  expect findings_of(sketch(rows))[0] == "Findings: {summary}"
    and not findings_of(sketch(rows)).has(caution)
}

test "a mistake among other processes never changes the races without a warning" (
  strokes: List<Stroke>,
) {
  sound = "{written(generated(:no_mistakes, strokes, 12))}; {one_true_race.replace("A", "Y")}"
  mistake = each("k V calls W", "r W answers V", "v V => W; w W => V; v", "v V -> W; w V -> W; v")
  found = findings_of(sketch("{sound}; {mistake}"))
  expect not findings_of(sketch(sound)).has(caution)
  expect found[1] == caution
    or found.filter(line => line.starts_with("◆")) == findings_of(sketch(sound))[1..]
}

test "the warning about false races is by the findings and a race's other ordering, until it's mended" {
  var desk = Desk.new("{one_true_race}; k V calls W")
  expect desk.shows("2 races, 0 circles, 1 broken call") and desk.panel_rows()[0] == caution
  desk.type("\t\tv")
  expect desk.shows("y reaches S before x") and desk.shows(caution)
  desk.type("v{end}lllll h ")
  expect desk.shows("1 race, 0 circles") and not desk.shows(caution)
  desk.type("v")
  expect desk.shows("x reaches S before c") and not desk.shows(caution)
}

test "the screen warns just when an export does, whichever finding is selected or viewed" (
  strokes: List<Stroke>,
) {
  rows = each("", "c X calls Y; r Y answers X; a X -> Z; b Y -> Z; {numbered_ring("p", 9)}")
  var desk = Desk.new("{written(scribble(strokes, 7))}; {rows}")
  desk.screen.save_warning =
    "Not saved: another program has changed the file. Quitting writes a rescue file."
  is_warned = export.page(desk.screen.app.sheet, none).contains(caution)
  for _ in 0..desk.screen.app.sheet.finding_count() {
    desk.type("\t")
    finding = desk.screen.app.finding() else panic("there are some")
    expect desk.shows(caution) == is_warned
    expect desk.shows("v shows the rest")
      != desk.panel_has(wording.describe(desk.screen.app.sheet, finding))
    if finding is :race(_, _) {
      desk.type("v")
      expect desk.shows(caution) == is_warned
      desk.type("v")
    }
  }
}
