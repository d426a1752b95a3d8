import ./sketches { sketch }
import ./wording

test "a broken call comes after a jumped queue and before a race" {
  sheet = Sheet.of(sketch("c A calls S; x B -> A; y B -> A; x; ok S answers A; d B calls S"))
  expect wording.summary(sheet) == "1 race, 0 circles, 1 jumped queue, 2 broken calls"
  expect List.filled_by(4, at => sheet.finding(at)?.mark())
    == [:jumped_queue, :broken, :broken, :racing]
  expect sheet.picture.marks[arrival_of(2)] == :jumped_queue
  expect sheet.picture.marks[arrival_of(4)] == :broken
}
