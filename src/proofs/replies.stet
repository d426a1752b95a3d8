// Why layout never changes which call a reply answers.
part of replies

pub proof fn answers_ignore_layout(a: Chart, b: Chart) {
  require differ_only_in_layout(a, b)
  claim every at, call in a.messages {
    reply_to(a.messages, call) == reply_to(b.messages, b.messages[at])
  }

  prove every i, x in a.messages {
    every j, y in a.messages {
      could_answer(x, y) == could_answer(b.messages[i], b.messages[j])
        and (x.to != y.to
          or (x.arrival_row < y.arrival_row)
            == (b.messages[i].arrival_row < b.messages[j].arrival_row))
    }
  }
}
