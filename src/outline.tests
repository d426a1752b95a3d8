import ./sketches { sketch }

test "an outline counts places down each line" {
  links = Outline.of(sketch("x A -> B; ; y C => B; z A -> C; x")).links
  expect links.map(link => (link.send_place, link.arrival_place)) == [(0, 1), (0, 0), (1, 1)]
}

test "height on different lines isn't in an outline" {
  expect Outline.of(sketch("x A -> B; y C -> D")) == Outline.of(sketch("x A -> B; y C -> D; ; x"))
}
