// Keeps a chart in its file.
import file_details
import io
import json
import ./chart { Chart }

// `ours` has all that the file may hold if nobody else has written it. There can be several, since
// a save that fails may still have replaced the file.
pub type Storage {
  saved: Frozen<Chart>,
  ours: List<List<u8>>,
  has_failed: Bool = false,
  // Whether nobody else could read the file when it was opened.
  pub readonly is_private: Bool = false,
}

pub type Problem = number_too_large | changed_elsewhere

pub Problem is Shown {
  fn text(self) -> LogLine {
    match self {
      :number_too_large => "a row or an id is over {largest_number}"
      :changed_elsewhere => "another program has changed the file"
    }
  }
}

// Nobody draws this far. It leaves room for rows and ids to go on growing without overflow.
const largest_number = 1_000_000_000

fn check_numbers(drawn: Chart) {
  if drawn.messages.any(message => message.arrival_row > largest_number)
      or drawn.processes.any(process => process.id > largest_number) {
    fail Problem.number_too_large
  }
}

// The bits of a mode that let the group or anyone else read.
const others_may_read = 0o044

// Returns none if there's no such file.
pub fn Storage.open(path: Path) -> Storage? {
  contents = io.read(path) catch io.Error { reason: :missing, .. } { return none }
  drawn = json.decode_saved<Chart>(contents)
  check_numbers(drawn)

  // If the file has gone in the meantime, it isn't known that anyone else could read it.
  is_shared =
    file_details.metadata(path, true) is some(found) and (found.mode & others_may_read) != 0
  Storage { saved: Frozen.of(drawn), ours: [contents], is_private: not is_shared }
}

// For a file that isn't there yet. It's made once there's something to save.
pub fn Storage.new() -> Storage { Storage { saved: Frozen.of(Chart.new()), ours: [] } }

pub fn Storage.chart(self) -> read Chart { @saved.value }

pub fn encode(drawn: Chart) -> Text { "{json.pretty(json.encode(drawn))}\n" }

// Whether this is the chart that was last opened or saved, going by memory and not by the disk.
// After a save has failed, no chart is until one succeeds.
pub fn Storage.has_saved(self, drawn: Chart) -> Bool { not @has_failed and drawn == @chart() }

// Reads the file to see that the saved chart is still there, since it may have been replaced or
// removed. A file that can't be opened, for any reason, isn't known to hold anything.
pub fn Storage.is_on_disk(self, path: Path, drawn: Chart) -> Bool {
  claim if result {
    any Storage.open(opened) returned some(found) { opened == path and found.chart() == drawn }
  }

  // Opening a named pipe would wait for ever.
  is_plain_file = (io.stat(path) catch _ { return false })?.kind == :file
  if not is_plain_file or not @has_saved(drawn) { return false }
  (Storage.open(path) catch _ { return false }) is some(found) and found.has_saved(drawn)
}

// `wait` is how long to wait if another program is saving the same file.
pub fn Storage.save(edit self, path: Path, drawn: Chart, wait: Duration = forever) {
  claim never uses files except [files.read, io.update, io.update_private]
  claim before io.update(replaced) { replaced == path }
  claim before io.update_private(replaced) { replaced == path and (old self).is_private }
  claim @is_private == old @is_private

  // A chart isn't written if its numbers would stop it from being opened again.
  claim before io.update { check_numbers(drawn) returned _ }
  claim before io.update_private { check_numbers(drawn) returned _ }

  // However a save fails, another is due, whatever the chart is by then.
  claim if succeeds {
    @has_saved(drawn)
  } else {
    every later: Chart { not @has_saved(later) }
  }

  // A save that's refused has written nothing, so it makes no other contents count as ours.
  claim if fails Problem { @ours == old @ours }

  @has_failed = true
  check_numbers(drawn)
  contents = encode(drawn).into_bytes()
  ours_before = copy @ours
  @ours.push_unique(contents)
  @write(path, contents, wait) catch Problem(problem) {
    @ours = ours_before
    fail problem
  }

  self = Storage { saved: Frozen.of(drawn), ours: [contents], is_private: @is_private }
}

// A file that's still there keeps its mode, and a private one that's gone is made private again.
fn Storage.write(self, path: Path, contents: [u8], wait: Duration) {
  if not @is_private {
    io.update(path, wait: wait, found => @in_place_of(found, contents))
  } else if not @replace_if_there(path, contents, wait) {
    io.update_private(path, wait: wait, found => @in_place_of(found, contents))
  }
}

type Gone {}

// Returns false, and writes nothing, if there's no file.
fn Storage.replace_if_there(self, path: Path, contents: [u8], wait: Duration) -> Bool {
  if io.stat(path) is none { return false }

  // The file may go after that look, and failing is the only way to call off an update.
  io.update(path, wait: wait, found => {
    if found is none { fail Gone {} }
    @in_place_of(found, contents)
  }) catch Gone(_) {
    return false
  }

  true
}

fn Storage.in_place_of(self, found: [u8]?, contents: [u8]) -> List<u8> {
  if found is some(bytes) and not @ours.any(known => known == bytes) {
    fail Problem.changed_elsewhere
  }

  copy contents
}
