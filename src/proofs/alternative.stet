// Why an alternative is a run when it's read down the page, and its replies answer the same calls.
part of alternative

// A caller makes one call at a time, so no other call of its own, or reply to one, can come between
// a call and its reply.
proof fn run_keeps_answers(links: [Link], moved: [Message]) {
  require is_run(:six, links, down_the_page(moved)), moved.size == links.size
  require replies_fit(links), are_the_broken_calls(links, [])
  require every at, link in links {
    moved[at].kind == link.kind and moved[at].from == link.from and moved[at].to == link.to
  }

  claim keeps_answers(links, moved)

  spec page = down_the_page(moved)

  prove every at, call in links {
    if call.reply is some(reply) {
      page[2 * at] < page[2 * at + 1] < page[2 * reply] < page[2 * reply + 1]
    }
  }

  // One of any two calls from a process is over before the other starts.
  prove every i, a in links {
    every j, b in links {
      if i != j and a.from == b.from and a.reply is some(r) and b.reply is some(s) {
        page[2 * r + 1] < page[2 * j] or page[2 * s + 1] < page[2 * i]
      }
    }
  }

  prove every i, call in links {
    every j, other in moved {
      if call.reply is some(reply) {
        (if could_answer(moved[reply], other) { other.arrival_row <= moved[i].arrival_row })
          and (if could_answer(other, moved[i]) { moved[reply].send_row <= other.send_row })
      }
    }
  } by {
    prove is_unbroken(links, j)
  }
}

proof fn page_keeps_run(rules: Rules, links: [Link], times: [Int], rows: [Row], moved: [Message]) {
  require is_run(rules, links, times), keeps_times(times, rows), moved.size == links.size
  require every at, message in moved {
    message.send_row == rows[2 * at] and message.arrival_row == rows[2 * at + 1]
  }

  claim is_run(rules, links, down_the_page(moved))

  spec page = down_the_page(moved)
  prove every a, s in times {
    every b, t in times { (s < t) == (page[a] < page[b]) }
  }
}

spec fn have_own_rows(messages: [Message]) -> Bool {
  every i, a in messages {
    every j, b in messages {
      i == j or not (a.uses_row(b.send_row) or a.uses_row(b.arrival_row))
    }
  }
}

spec fn keeps_times(times: [Int], rows: [Row]) -> Bool {
  rows.size == times.size and every a, s in times {
    every b, t in times {
      if s < t { is_no_lower(rows, a, b) }
    }
  }
}

// Whether event a is above b, or is level with it and part of the same message.
spec fn is_no_lower(rows: [Row], a: Int, b: Int) -> Bool {
  0 <= a < rows.size
    and 0 <= b < rows.size
    and (rows[a] < rows[b] or (rows[a] == rows[b] and a / 2 == b / 2))
}
