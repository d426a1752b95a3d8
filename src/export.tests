import ./chart { Chart }
import ./sketches { sketch }

test "a page has the chart, its findings and the selected race the other way" {
  sheet = Sheet.of(sketch("x A -> S; y B => S"))
  expect page(sheet, sheet.finding(0)).lines() == [
    "  A               S               B",
    " ─┬─             ─┬─             ─┬─",
    "  ●────── x ─────►◆               ╎",
    "  ╎               ◆◄═════ y ══════●",
    "",
    "──► queued   ══► blocking   ◆ racing   × stuck   ! jumps the queue",
    "",
    "Findings: 1 race, 0 circles",
    "◆ Race 1 at S: y from B could arrive before x from A",
    "",
    "Race 1, the other way: y reaches S before x",
    "",
    "  A               S               B",
    " ─┬─             ─┬─             ─┬─",
    "  ●───── x ────╮  ╎               ╎",
    "  ╎            │  ◆◄═════ y ══════●",
    "  ╎            ╰─►◆               ╎",
  ]
}

test "a circle has no other ordering" {
  sheet = Sheet.of(sketch("x A => B; y B => A; x"))
  expect page(sheet, sheet.finding(0)) == page(sheet, none)
}

test "an empty chart can be exported" {
  expect page(Sheet.of(Chart.new()), none).ends_with("Findings: 0 races, 0 circles\n")
}
