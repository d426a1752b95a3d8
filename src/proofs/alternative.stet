// Why each reply of an alternative answers the same call as before.
part of alternative

pub spec fn keeps_answers(links: [Link], moved: [Message]) -> Bool {
  moved.size == links.size and every at, call in links {
    if call.reply is some(reply) {
      reply < moved.size and answers(moved, moved[reply], moved[at])
    }
  }
}

// A caller makes one call at a time, so no other call of its own, or reply to one, can come between
// a call and its reply.
proof fn run_keeps_answers(links: [Link], moved: [Message]) {
  require is_run(:six, links, down_the_page(moved)), moved.size == links.size
  require replies_fit(links), are_the_broken_calls(links, [])
  require every at, link in links {
    moved[at].kind == link.kind and moved[at].from == link.from and moved[at].to == link.to
  }

  claim keeps_answers(links, moved)

  spec page = down_the_page(moved)

  prove every at, call in links {
    if call.reply is some(reply) {
      page[2 * at] < page[2 * at + 1] < page[2 * reply] < page[2 * reply + 1]
    }
  }

  // One of any two calls from a process is over before the other starts.
  prove every i, a in links {
    every j, b in links {
      if i != j and a.from == b.from and a.reply is some(r) and b.reply is some(s) {
        page[2 * r + 1] < page[2 * j] or page[2 * s + 1] < page[2 * i]
      }
    }
  }

  prove every i, call in links {
    every j, other in moved {
      if call.reply is some(reply) {
        (if could_answer(moved[reply], other) { other.arrival_row <= moved[i].arrival_row })
          and (if could_answer(other, moved[i]) { moved[reply].send_row <= other.send_row })
      }
    }
  } by {
    prove is_unbroken(links, j)
  }
}
