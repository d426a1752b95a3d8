// A chart as a page of text, to paste into a message or a document.
import io
import ./alternative { Alternative }
import ./drawing { legend_for }
import ./new_file
import ./sheet { Finding, Sheet }
import ./wording

// If the selected finding is a race, the page ends with its other ordering.
pub fn page(sheet: Sheet, selected: Finding?) -> Text {
  legend = legend_for(sheet.picture.chart)
  var text = "{sheet.picture.text()}\n\n{legend}\n\nFindings: {wording.summary(sheet)}\n"
  if sheet.may_have_false_races() { text.add("{wording.false_race_warning}\n") }
  for at in 0..sheet.finding_count() {
    finding = sheet.finding(at) else panic("it's below the count")
    text.add("{finding.mark().glyph} {wording.describe(sheet, finding)}\n")
  }

  if selected is some(:race(number, pair)) {
    text.add("\nRace {number}, the other way: {wording.alternative_title(sheet, pair)}\n\n")
    text.add("{Alternative.of(sheet, pair).picture.text()}\n")
  }

  text
}

// Saves the page in the working folder, under the first name that's free, and returns that name.
pub fn save(text: Str) -> Text {
  // No file that's already there is replaced.
  claim never uses files except [io.save_new, io.save_new_private]
  claim io.save_new_private never called

  path = new_file.save(text, is_private: false, number => "sketch-{number}.txt")
  "{path.name() else panic("it's a file")}"
}
