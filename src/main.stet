// sketchbook [FILE] [--print [--race N]]
//
// Edits a sequence chart on the terminal, and saves it in FILE as it changes.
import cli
import io
import ./editor { edit_chart }
import ./export
import ./failure { Failure }
import ./saving
import ./sheet { Finding, Sheet }
import ./storage { Storage }

// A file is only ever written by saving, rescuing or exporting the chart.
claim never uses files except [files.read, Storage.save, saving.rescue, export.save]

// Draws a sequence chart, and finds the arrivals that could swap.
data Options {
  file: cli.File?,  // where the chart is kept, by default chart.json
  print: Bool,      // print the chart and its findings, and don't edit it
  race: Int?,       // also print this race the other way
} where print or race is none, "--race needs --print"

Options is cli.Cli { file as "FILE", race as "--race N" }

fn print_chart(sheet: Sheet, race_number: Int?) {
  var selected: Finding? = none
  if race_number is some(number) {
    selected = sheet.race(number) else fail Failure { message: "there's no race {number}" }
  }

  io.write_stdout(export.page(sheet, selected)) catch e {
    fail Failure { message: "output was lost: {e}" }
  }
}

fn run(options: Options) -> u8 {
  // The chart's own file is the one that it was opened from.
  claim before edit_chart(edited) { Storage.open(edited) returned _ }
  claim never uses files except [files.read, edit_chart]

  path: Path = if options.file is some(file) { file.path() } else { "chart.json" }
  opened = Storage.open(path) catch e { fail Failure { message: "can't open the chart: {e}" } }
  if options.print {
    storage = opened
      else fail Failure { message: "can't open the chart: {io.error(path, :missing)}" }
    print_chart(Sheet.of(storage.chart()), options.race)
    return 0
  }

  match edit_chart(path, opened else Storage.new()) {
    :quit => 0
    :interrupted => 130  // as a shell reports Ctrl-C
  }
}

fn main() -> u8 {
  options = cli.read<Options>("sketchbook") catch e { return cli.report(e) }
  run(options) catch failure { io.report(1, "sketchbook: {failure.message}") }
}
