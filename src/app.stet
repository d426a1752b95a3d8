// The state of the editor, and what the user can do to it.
import ./chart { Chart }

pub type App { pub readonly chart: Chart }

pub fn App.new(take chart: Chart) -> App { App { chart } }

// Adds a process on the right, named by the first number that's free.
pub fn App.add_process(edit self) {
  @chart.add_process(@chart.processes.size, "P{@chart.processes.size + 1}") catch _ {
    panic("the names are numbered in order")
  }
}
