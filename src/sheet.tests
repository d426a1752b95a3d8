import ./sketches { sketch }

fn described(rows: Str) -> List<Text> {
  sheet = Sheet.of(sketch(rows))
  expect sheet.finding(sheet.finding_count()) is none
  List.filled_by(
    sheet.finding_count(),
    at => sheet.describe(sheet.finding(at) else panic("it's counted")),
  )
}

test "mistakes in the drawing are listed before the races" {
  expect described("p C -> S; q C -> S; p; r D -> S; x A => B; y B => A; x") == [
    "Circle of blocked senders: A is blocked sending x to B; B is blocked sending y to A",
    "Jumped queue at S: q from C can't arrive before p, which was queued first",
    "Race 1 at S: r from D could arrive before p from C",
    "Race 2 at S: r from D could arrive before q from C",
  ]
}

test "a circle with a receiver in it isn't called one of senders" {
  expect described("x A => B; y A -> B; x")
    == ["Circle of waits: A is blocked sending x to B; B is waiting for y from A"]
}

test "findings are marked on their events" {
  expect Sheet.of(sketch("x A => B; y B => A; x")).picture.marks
    == [:stuck, :arrived, :stuck, :arrived]
  expect Sheet.of(sketch("x A -> B; y A -> B; x")).picture.marks
    == [:sent, :arrived, :sent, :overtaking]
}

test "an event in several findings has the most serious one's mark" {
  expect Sheet.of(sketch("x A -> S; y A -> S; x; z B -> S")).picture.marks
    == [:sent, :racing, :sent, :overtaking, :sent, :racing]
  expect Sheet.of(sketch("w A => B; x A -> B; y A -> B; x; w")).picture.marks
    == [:stuck, :arrived, :sent, :arrived, :sent, :stuck]
}
