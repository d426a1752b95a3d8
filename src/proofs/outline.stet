// Why an outline keeps the order down each line, and nothing else of the layout.
part of outline

// Since the findings come from the outline alone, layout can't change them.
pub proof fn layout_is_ignored(a: Chart, b: Chart) {
  require differ_only_in_layout(a, b)
  claim Outline.of(a) == Outline.of(b)

  answers_ignore_layout(a, b)
  prove every at, message in a.messages {
    link_for(a.messages, message) == link_for(b.messages, b.messages[at])
  }
}

proof fn links_agree(messages: [Message], a: Message, b: Message) {
  require messages.size <= 1 << 48, messages.has(a), a.from != a.to
  claim agree(a, b, link_for(messages, a), link_for(messages, b))

  // A place is a count of the ends above, so it grows down the line.
  place_grows(messages, a.to, b.send_row, a.arrival_row)
}

proof fn place_grows(messages: [Message], process: ProcessId, upper: Size, lower: Size) {
  require messages.size <= 1 << 48
  claim if upper <= lower {
    place(messages, process, upper) <= place(messages, process, lower)
  }

  claim every message in messages {
    if upper <= lower
        and message.has_end_above(process, lower)
        and not message.has_end_above(process, upper) {
      place(messages, process, upper) < place(messages, process, lower)
    }
  }

  if messages.size > 0 {
    place_grows(messages[..messages.size - 1], process, upper, lower)
  }
}
