import ./sheet { Sheet }
import ./sketches { sketch }

test "findings are marked on their events" {
  expect Sheet.of(sketch("x A => B; y B => A; x")).picture.marks
    == [:stuck, :arrived, :stuck, :arrived]
  expect Sheet.of(sketch("x A -> B; y A -> B; x")).picture.marks
    == [:sent, :arrived, :sent, :jumped_queue]
}

test "an event in several findings has the most serious one's mark" {
  expect Sheet.of(sketch("x A -> S; y A -> S; x; z B -> S")).picture.marks
    == [:sent, :racing, :sent, :jumped_queue, :sent, :racing]
  expect Sheet.of(sketch("w A => B; x A -> B; y A -> B; x; w")).picture.marks
    == [:stuck, :arrived, :sent, :arrived, :sent, :stuck]
}
