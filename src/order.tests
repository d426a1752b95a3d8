import ./chart { Chart }
import ./findings { analyze }
import ./model
import ./outline { Outline, arrival_of, send_of }
import ./sketches { Stroke, Traffic, generated, sketch }

fn order_of(rows: Str) -> Order { analyze(Outline.of(sketch(rows))).order }

test "what follows from a call reaches the caller after the reply" {
  order = order_of("c A calls S; note S -> A; ok S answers A; note")
  expect order.must_precede(each(send_of(2), arrival_of(2)), arrival_of(1))
}

test "anything else can reach the caller before the call" {
  order = order_of("c A calls S; ok S answers A; x B -> A")
  expect not order.must_precede(each(0..4), arrival_of(2))
}

// A's call leads to y, which B takes, and B's call leads to x, which A takes. So x and y can't both
// be taken before the calls, and `last` needs one reply or the other. Both need `p` to be sent.
const either_reply = "a A calls S; b B calls T; s S -> Y; t T -> X; p Z -> S; q Z -> T;"
  + "ra S answers A; rb T answers B; x X => A; y Y => B; done X -> Y; last Y -> W"

test "an order can be forced without either reply being forced" {
  order = order_of(either_reply)
  expect order.must_precede(send_of(4), send_of(11))
  expect not order.must_precede(each(send_of(6), send_of(7), arrival_of(4)), send_of(11))
  expect_same_order_as_model(sketch(either_reply))
}

test "an event must precede another exactly if it does in every run" (strokes: List<Stroke>) {
  expect_same_order_as_model(generated(each(Traffic.all), strokes, 8))
}

fn expect_same_order_as_model(drawn: Chart) {
  order = analyze(Outline.of(drawn)).order
  states = model.states_of(drawn.messages)
  for a in 0..2 * drawn.messages.size {
    for b in 0..2 * drawn.messages.size {
      expect order.must_precede(a, b) == (a != b and not model.can_come_first(states, b, a))
    }
  }
}
