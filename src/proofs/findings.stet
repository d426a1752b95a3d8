// Why a chart with no mistake can happen just as it's drawn.
part of findings

proof fn whole_walk_is_possible(outline: Outline, times: [Int]) {
  require follows_lines(outline.links, times), are_the_jumped_queues(outline.links, [])
  require every time in times { time != unreached }
  require is_one_at_a_time(times)
  require are_the_broken_calls(outline.links, [])
  claim is_run(:six, outline.links, times) and callers_are_silent(outline.links)

  spec links = outline.links
  prove every i in 0..links.size {
    every j in 0..links.size {
      not is_jumped_queue(links, j, i)
        and (if is_above(links, 2 * i, 2 * j) { time_past(links, times, 2 * i) < times[2 * j] })
        and (if is_above(links, 2 * i + 1, 2 * j) { times[2 * i + 1] < times[2 * j] })
        and (if is_above(links, 2 * i, 2 * j + 1) {
          time_past(links, times, 2 * i) < times[2 * j + 1]
        })
        and (if is_above(links, 2 * i + 1, 2 * j + 1) { times[2 * i + 1] < times[2 * j + 1] })
    }
  }
}
