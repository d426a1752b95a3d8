// A sequence chart as it's drawn. This module knows nothing about the screen.

// A process keeps its id when it's renamed or its column moves.
pub type ProcessId = Size

pub type Name = Text where is_name(it), "must be one line of text, with no space at its ends"

fn is_name(text: Str) -> Bool {
  not text.is_empty()
    and text == text.trim()
    and text.char_list().all(c => not c.is_unsafe_to_print())
}

pub data Process { id: ProcessId, name: Name }

// Why an edit wasn't made.
pub table Refusal | message: Str {
  name_taken      | "Another process has that name."
}

// The processes are in the order of their columns.
pub type Chart { pub readonly processes: List<Process> = [] }

pub fn Chart.new() -> Chart { Chart {} }

pub fn Chart.add_process(edit self, column: Size, take name: Name) {
  require column <= @processes.size

  if @processes.any(process => process.name == name) { fail Refusal.name_taken }
  id = if @processes.map(process => process.id).max() is some(highest) { highest + 1 } else { 0 }
  @processes.insert(column, Process { id, name })
}
