import ./sketches { sketch }

fn described(rows: Str) -> List<Text> {
  sheet = Sheet.of(sketch(rows))
  expect sheet.finding(sheet.finding_count()) is none
  List.filled_by(
    sheet.finding_count(),
    at => describe(sheet, sheet.finding(at) else panic("it's counted")),
  )
}

test "mistakes in the drawing are listed before the races" {
  expect described("p C -> S; q C -> S; p; r D -> S; x A => B; y B => A; x") == [
    "Circle of blocked senders: A is blocked sending x to B; B is blocked sending y to A",
    "Jumped queue at S: q from C can't arrive before p, which was queued first",
    "Race 1 at S: r from D could arrive before p from C",
    "Race 2 at S: r from D could arrive before q from C",
  ]
}

test "a circle with a receiver in it isn't called one of senders" {
  expect described("x A => B; y A -> B; x")
    == ["Circle of waits: A is blocked sending x to B; B is waiting for y from A"]
}

test "a caller that's drawn taking a message before its reply is busy" {
  expect described("c A calls S; note S -> A; ok S answers A")
    == ["Busy caller: A can't take note until c is answered"]
}

test "only the first event that's in a call's way is named and marked" {
  rows = "c A calls S; x A -> B; y A -> C; ok S answers A"
  expect described(rows) == ["Busy caller: A can't send x until c is answered"]
  expect Sheet.of(sketch(rows)).picture.marks
    == [:sent, :arrived, :broken, :arrived, :sent, :arrived, :sent, :arrived]
}

test "a call can't be answered by another process" {
  rows = "c A calls S; fwd S => T; ok T answers A"
  expect described(rows) == [
    "Unanswered call: S never answers c from A",
    "Stray reply: ok from T answers no call from A",
  ]

  sheet = Sheet.of(sketch(rows))
  expect sheet.picture.marks == [:sent, :broken, :sent, :arrived, :broken, :arrived]
  expect summary(sheet) == "0 races, 0 circles, 2 broken calls"
}

test "a server may answer out of turn, but only once" {
  rows = "a A calls S; b B calls S; rb S answers B; ra S answers A"
  race = "Race 1 at S: b from B could arrive before a from A"
  expect described(rows) == [race]
  expect described("{rows}; again S answers A")
    == ["Stray reply: again from S answers no call from A", race]
}

test "a server that calls its caller back is in a circle with it" {
  calls = "lookup vfs calls fs; stat fs calls vfs"
  answered = "{calls}; info vfs answers fs; found fs answers vfs"
  circle = "Circle of blocked senders: vfs is waiting for fs to answer lookup;"
    + " fs is waiting for vfs to answer stat"
  expect summary(Sheet.of(sketch(answered))) == "0 races, 1 circle, 1 broken call"
  expect described(answered)
    == [circle, "Busy caller: vfs can't take stat until lookup is answered"]
  expect described(calls) == [
    circle,
    "Unanswered call: fs never answers lookup from vfs",
    "Unanswered call: vfs never answers stat from fs",
  ]
}

test "a server can send its caller a note for later, but only a queued one" {
  expect described("c A calls S; note S -> A; ok S answers A; note").is_empty()
  expect described("c A calls S; note S => A; ok S answers A; note")
    == ["Circle of blocked senders: A is waiting for S to answer c; S is blocked sending note to A"]
}

test "a server can't wait for more from its caller" {
  expect described("c A calls S; more A -> S; ok S answers A") == [
    "Circle of waits: A is waiting for S to answer c; S is waiting for more from A",
    "Busy caller: A can't send more until c is answered",
  ]
}

test "two clients of a server that calls another have just one race" {
  rows = "open A calls vfs; look1 vfs calls fs; got1 fs answers vfs; fd vfs answers A;"
    + "stat B calls vfs; look2 vfs calls fs; got2 fs answers vfs; info vfs answers B"
  expect described(rows) == ["Race 1 at vfs: stat from B could arrive before open from A"]
}
