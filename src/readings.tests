// Reads back what the program makes of a chart, for tests to compare.
import ./chart { Chart }
import ./export
import ./model
import ./outline { Outline }
import ./sheet { Sheet }

// This is written out again, so that a slip in the program's own words would show.
pub const caution = "Some races may be false until the other findings are mended."

// The lines of the chart's export, from the summary of its findings to the end.
pub fn findings_of(drawn: Chart) -> List<Text> {
  lines = export.page(Sheet.of(drawn), none).lines().map(line => "{line}")
  copy lines[(lines.find_where(line => line.starts_with("Findings: ")) else panic("no summary"))..]
}

// Writes each answered call with its reply, as in "x:ok", in the order of their labels. The program
// and the model have to agree on them.
pub fn answers_in(drawn: Chart) -> Text {
  var pairs = List<Text>()
  for at, link in Outline.of(drawn).links {
    expect link.reply == model.reply_of(drawn.messages, at)
    reply = link.reply else continue
    pairs.push("{drawn.messages[at].label}:{drawn.messages[reply].label}")
  }

  pairs.sorted().join(" ")
}
