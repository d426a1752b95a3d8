import ./desk {
  Desk, after, chart_after, delete, end, escape, home, mouse_path, names_after, page_down, page_up,
}
import ./sketches { sketch, written }

test "a process goes to the right of the cursor" {
  expect names_after("", "pclient\rp\rhpq server \r") == "client, q server, P2"
  expect names_after("", "pclient{escape}") == ""
}

test "a name that's taken stays in the prompt" {
  desk = after("x A -> B", "pB\r")
  expect desk.shows("Another process has that name.") and desk.shows("Process name: B")
}

test "any kind of space is dropped from the ends of a name" {
  space = each(" ", "\u{a0}", "\u{3000}")
  expect after("x A -> B", "pB{space}\r").shows("Another process has that name.")
  expect names_after("x A -> B", "p{space}\r") == "A, P3, B"
  expect chart_after("x A -> B", "jr{space}y{space}\r") == "y A -> B"
}

test "keys act on the name, the message or the space under the cursor" {
  expect chart_after("x A -> B", "rdisk\rjrread\rb") == "read disk => B"
  expect chart_after("x A -> B; y B -> C", "jx") == "; y B -> C"
  expect chart_after("x A -> B; y B -> C", "jxx") == "y B -> C"
  expect chart_after("x A -> B; y B -> C", "llx") == "x A -> B"
  expect chart_after("x A -> B; y B -> C", "jjo") == "x A -> B; ; y B -> C"
  expect names_after("x A -> B; y B -> C", ">>>") == "B, C, A"
}

test "changes can be undone and redone" {
  expect chart_after("x A -> B", "jbkxuu") == "x A -> B"
  expect chart_after("x A -> B", "jbxuuU") == "x A => B"
  expect after("x A -> B", "jbuoU").shows("There's nothing to redo.")
}

const ten_rows_apart = "x A -> B; ; ; ; ; ; ; ; ; ; y A -> B"

test "Page Up and Page Down move ten rows, Home goes to the first, and End below the last" {
  var desk = Desk.new(ten_rows_apart)
  for (typed, status) in [
    ("j", "Send of x"),
    (page_down, "Send of y"),
    (page_up, "Send of x"),
    (end, "Press space to start a message here."),
    ("k", "Send of y"),
    (home, "Send of x"),
  ] {
    desk.type(typed)
    expect desk.status_line().starts_with(status)
  }
}

test "a blank row has nothing to rename or switch" {
  expect after(ten_rows_apart, "jjr").status_line() == "There's nothing on this row to rename."
  expect after(ten_rows_apart, each("jjb", "jjc")).status_line()
    == "There's no message on this row."
}

test "Delete closes a blank row, but leaves a message's row blank" {
  var desk = after(ten_rows_apart, "jj{delete}")
  expect written(desk.screen.app.chart()) == "x A -> B; {"; ".repeat(8)}y A -> B"
  desk.type("{home}{delete}")
  expect written(desk.screen.app.chart()) == "{"; ".repeat(9)}y A -> B"
  desk.type("uu")
  expect desk.screen.app.chart() == sketch(ten_rows_apart)
}

test "an arrow is dragged from one line to another" {
  expect chart_after("", "pA\rpB\rj h ") == "m1 B -> A"
  expect chart_after("x A -> B", "jj ljb\r") == "x A -> B; m2 A => B; m2"
}

test "a new arrow is of the kind that was last chosen" {
  expect chart_after("x A -> B", "jbj l ") == "x A => B; m2 A => B"
}

test "c makes a call or a reply, and b makes either one queued, in a drag too" {
  (was, key, now) = each(
    ("->", "c", "calls"),
    ("=>", "c", "calls"),
    ("calls", "c", "answers"),
    ("answers", "c", "calls"),
    ("calls", "b", "->"),
    ("answers", "b", "->"),
  )
  typed = each("j{key}", "j {key} ")
  expect chart_after("x A {was} B", typed) == "x A {now} B"
  expect chart_after("x A {was} B", "{typed}u") == "x A {was} B"
}

test "the arrow that answers a call is a reply, and the next is a call again" {
  var desk = after("", "pA\rpS\rjh l c")
  expect desk.shows("? Unanswered call: S never answers m1 from A")
  desk.type(each("j h ", mouse_path([(18, 3), (2, 3)])))
  expect desk.screen.app.sheet.finding_count() == 0
  desk.type("j l ")
  expect written(desk.screen.app.chart()) == "m1 A calls S; m2 S answers A; m3 A calls S"
}

test "a new arrow isn't a reply if it would be stray, or take another reply's call" {
  expect chart_after("; x A calls S", "jl h ") == "m2 S -> A; x A calls S"
  expect chart_after("x A calls S; y B -> S", "jjjl hll ").ends_with("m3 S -> B")
  expect chart_after("x A calls S; ; ok S answers A", each("jjl h ", "jjjjl h "))
    .contains("m3 S -> A")
  expect chart_after("x A calls S; y A calls S; ok S answers A", "jjjjl h ").ends_with("m4 S -> A")
}

test "b and c switch a new arrow from the kind that's shown, and that choice stays" {
  expect chart_after("x A calls S", "jjl hbj ") == "x A calls S; m2 S -> A; m2"
  expect chart_after("x A -> S", "jcjl hc ") == "x A calls S; m2 S calls A"
}

test "choosing a reply doesn't make the next arrow one" {
  expect chart_after("x A calls B", each("jcj l ", "j c j l ")) == "x A answers B; m2 A -> B"
}

test "a drag shows its result at once, and Escape or one undo takes it all back" {
  expect after("x A -> B; y C -> B", "jl jj").shows("╰─►")
  expect chart_after("x A -> B; y C -> B", "jl jjb{each(escape, " u")}") == "x A -> B; y C -> B"
}

test "a drag that's taken back leaves the same race selected" {
  desk = after("x A -> S; y B -> S; z C -> S", "\t\t ll{each(escape, " u", "hh ")}v")
  expect desk.shows("z reaches S before y")
}

test "an arrow can't be dropped on its own process, but can pass over it" {
  expect after("x A -> B", "jl h ").shows("A message has to go to another process.")
  expect chart_after("x A -> B; y C -> B", "j l l ") == "x C -> B; y C -> B"
}

test "a column is dragged by its name" {
  expect names_after("x A -> B; y B -> C", " ljl ") == "B, C, A"
}

test "Tab goes around the findings, and takes the cursor along" {
  rows = "x A -> S; y B -> S; z C -> S"
  expect after(rows, "\t\t").shows("Arrival of y")
  expect ui.highlighted_text(after(rows, "\x1b[Z").frame).contains("Race 3 at S: z from C")
  expect after(rows, "\t\t\t").screen.app.selected == 0
  expect after(rows, "\t\tx").screen.app.selected == 0
}

test "a key that can't act says why" {
  expect after("x A -> B", "\t").shows("There are no races or circles.")
  expect after("", "p\rj ").shows("A message needs two processes.")
}

test "a default label isn't one that's in use" {
  expect chart_after("m2 A -> B", "jj l ") == "m2 A -> B; m3 A -> B"
}

test "? lists the keys, and any key closes that" {
  expect after("x A -> B", "?").shows("undo, redo")
  expect chart_after("x A -> B", "?xjb") == "x A => B"
}
