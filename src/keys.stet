// What each key does, apart from those that the name prompt and the lists have by themselves.
//
// `handle` takes most keys, and can only change the Screen. Three jobs need more than that, so they
// are shortcuts, at the end of this file, which are each called from where the job can be done.
import extra/term_ui as ui
import extra/tui { Event, Key }
import ./app { App }
import ./chart { switch_blocking, switch_call }
import ./screen { Screen }

const page_rows = 10

pub const help = [
  ("arrows, hjkl", "move the cursor, as do Page Up, Page Down, Home and End"),
  ("p", "add a process to the right of the cursor"),
  ("space, enter", "start an arrow, or pick up an end or a name; again to drop"),
  ("mouse", "drag from line to line, or drag an end or a name"),
  ("b", "switch a message between queued and blocking"),
  ("c", "make a message a call, or a call a reply"),
  ("r", "rename the process or the message"),
  ("x", "remove the process, the message or the blank row"),
  ("o", "add a blank row"),
  ("z", "close up the chart: straighten arrows, remove blank rows"),
  ("<  >", "move the column"),
  ("u  U", "undo, redo"),
  ("tab, n  N", "select the next finding, or the previous one"),
  ("v", "view the selected race the other way, or a circle's waits"),
  ("e", "export as text, with the selected race the other way"),
  ("q", "quit"),
]

// Returns false if the event isn't a key that does something just now.
pub fn handle(edit screen: Screen, event: Event) -> Bool {
  key = match event {
    :key(plain, :plain) => plain
    :key(:tab, :shift) => Key.char('N')
    else => return false
  }

  screen.app.notice.clear()
  match screen.cover {
    :help => screen.cover = :nothing
    :comparison(_) | :waits(_) => return while_viewing(edit screen, key)
    :nothing => match screen.app.mode {
      :browsing => return move_cursor(edit screen.app, key) or browse(edit screen, key)
      :dragging(_, _) => return move_cursor(edit screen.app, key) or drag(edit screen.app, key)
      :naming(_) => if key is :escape { screen.app.cancel() } else { return false }
    }
  }

  true
}

// The columns and rows that a key moves by.
table step_for(key: Key) -> (Int, Int)? {
  :left or :char('h')  => (-1, 0)
  :right or :char('l') => (1, 0)
  :up or :char('k')    => (0, -1)
  :down or :char('j')  => (0, 1)
  :page_up             => (0, -page_rows)
  :page_down           => (0, page_rows)
  else                 => none
}

table finding_step_for(key: Key) -> Int? {
  :tab or :char('n') => 1
  :char('N')         => -1
  else               => none
}

fn move_cursor(edit app: App, key: Key) -> Bool {
  match key {
    :home => app.move_to(app.cursor.column, 0)
    :end => app.move_to(app.cursor.column, app.chart().height())
    else => {
      (columns, rows) = step_for(key) else return false
      app.move_by(columns, rows)
    }
  }

  true
}

fn browse(edit screen: Screen, key: Key) -> Bool {
  edit app = screen.app
  match key {
    :char(' ') | :enter => app.grab()
    :char('p') => app.start_new_process()
    :char('r') => app.start_renaming()
    :char('b') => app.switch_kind(switch_blocking)
    :char('c') => app.switch_kind(switch_call)
    :char('x') | :delete => app.remove()
    :char('o') => app.add_space()
    :char('z') => screen.close_up()
    :char('<') => app.shift_column(-1)
    :char('>') => app.shift_column(1)
    :char('u') => app.undo()
    :char('U') => app.redo()
    :char('v') => screen.view_finding()
    :char('?') => screen.cover = :help
    else => app.select(app.selected + (finding_step_for(key) else return false))
  }

  true
}

fn drag(edit app: App, key: Key) -> Bool {
  match key {
    :char(' ') | :enter => app.drop()
    :char('b') => app.switch_kind(switch_blocking)
    :char('c') => app.switch_kind(switch_call)
    :escape => app.cancel()
    else => return false
  }

  true
}

// A circle's waits are in a list that has its own keys for scrolling, and `scroll_shortcut`'s.
fn while_viewing(edit screen: Screen, key: Key) -> Bool {
  if key is :escape | :char('v') {
    screen.cover = :nothing
  } else if finding_step_for(key) is some(step) {
    screen.app.select(screen.app.selected + step)
    screen.view_finding()
  } else if edit screen.cover is :comparison(comparison) {
    (columns, rows) = step_for(key) else return false
    comparison.scroll(columns, rows)
  } else {
    return false
  }

  true
}

// Quitting ends the terminal library's loop, and changes nothing in the Screen.
pub fn quit_shortcut(app: App) {
  if app.mode is :browsing and ui.is_pressed(:char('q')) { ui.quit() }
}

// An export writes a file, which the view can't do, so the editor asks this after the view has run.
pub fn is_export_pressed(app: App) -> Bool { app.mode is :browsing and ui.is_pressed(:char('e')) }

// The terminal library keeps a list's position, and knows its name only where the list is drawn.
pub fn scroll_shortcut(list_name: Str) {
  if ui.is_pressed(:char('j')) { ui.scroll_by(list_name, 1) }
  if ui.is_pressed(:char('k')) { ui.scroll_by(list_name, -1) }
}
