// What each key does.
import extra/tui { Event, Key }
import ./app { App }

const page_rows = 10

// Shift-Tab stands for N, and any other key that's held with a modifier is left alone.
pub fn key_of(event: Event) -> Key? {
  match event {
    :key(key, :plain) => key
    :key(:tab, :shift) => Key.char('N')
    else => none
  }
}

// Returns false for a key that does nothing in this mode.
pub fn press(edit app: App, key: Key) -> Bool {
  match app.mode {
    :browsing => move_cursor(edit app, key) or browse(edit app, key)
    :dragging(_, _) => move_cursor(edit app, key) or drag(edit app, key)
    :naming(_) => {
      if key is :escape { app.cancel() }
      key is :escape
    }
  }
}

fn move_cursor(edit app: App, key: Key) -> Bool {
  match key {
    :left | :char('h') => app.move_by(-1, 0)
    :right | :char('l') => app.move_by(1, 0)
    :up | :char('k') => app.move_by(0, -1)
    :down | :char('j') => app.move_by(0, 1)
    :page_up => app.move_by(0, -page_rows)
    :page_down => app.move_by(0, page_rows)
    :home => app.move_to(app.cursor.column, 0)
    :end => app.move_to(app.cursor.column, app.chart().height())
    else => return false
  }

  true
}

fn browse(edit app: App, key: Key) -> Bool {
  match key {
    :char(' ') | :enter => app.grab()
    :tab | :char('n') => app.select(app.selected + 1)
    :char('N') => app.select(app.selected - 1)
    :char('p') => app.start_new_process()
    :char('r') => app.start_renaming()
    :char('b') => app.toggle_kind()
    :char('x') | :delete => app.remove()
    :char('o') => app.add_space()
    :char('<') => app.shift_column(-1)
    :char('>') => app.shift_column(1)
    :char('u') => app.undo()
    :char('U') => app.redo()
    else => return false
  }

  true
}

fn drag(edit app: App, key: Key) -> Bool {
  match key {
    :char(' ') | :enter => app.drop()
    :char('b') => app.toggle_kind()
    :escape => app.cancel()
    else => return false
  }

  true
}
