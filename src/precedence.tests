import ./model
import ./outline { arrival_of, send_of }
import ./sketches { Stroke, Traffic, generated, sketch }

fn order_of(rows: Str) -> Precedence { Precedence.of(Outline.of(sketch(rows))) }

test "being higher on the page orders nothing" {
  order = order_of("x A -> B; y C -> D")
  expect not order.must_precede(each(send_of(0), arrival_of(0)), each(send_of(1), arrival_of(1)))
}

test "a chain of messages orders its ends" {
  expect order_of("x A -> B; y B -> C; z C -> D").must_precede(send_of(0), arrival_of(2))
}

test "only a blocking sender waits for its message to arrive" {
  expect order_of("x A => B; y A -> C; x").must_precede(arrival_of(0), send_of(1))
  expect not order_of("x A -> B; y A -> C").must_precede(arrival_of(0), send_of(1))
}

test "an event must precede another exactly if it does in every run" (strokes: List<Stroke>) {
  drawn = generated(each(Traffic.all), strokes, 7)
  order = Precedence.of(Outline.of(drawn))
  states = model.states_with(drawn.messages, [])
  for a in 0..2 * drawn.messages.size {
    for b in 0..2 * drawn.messages.size {
      expect order.must_precede(a, b) == (a != b and not model.can_come_first(states, b, a))
    }
  }
}
