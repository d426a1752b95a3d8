// When the chart is saved, and where it goes if its own file can't take it. It's saved as it's
// drawn, and checked once more at the end. Only that last save falls back on a rescue file, and
// then on printing the chart.
import io
import sockets
import extra/term_ui as ui
import ./app { App }
import ./chart { Chart }
import ./failure { Failure }
import ./new_file
import ./screen { Screen }
import ./storage { Storage }

const save_delay = 250ms

// How long the last save waits for another program's. It leaves time for a rescue.
const last_save_wait = 2s

// Saves a chart that has changed, a moment later. Drawing goes on after a failure, and the save is
// tried again.
pub fn autosave(path: Path, edit stored: Storage, edit screen: Screen) {
  claim before Storage.save(_, saved) { saved == path }

  drawn = screen.app.settled_chart()
  if not stored.has_saved(drawn) and ui.every("save", save_delay) {
    screen.save_warning = {
      stored.save(path, drawn)
      Text()
    } catch e {
      "Not saved: {e}. Quitting writes a rescue file."
    }
  }
}

// Makes sure that an edited chart is in some file, or fails with what became of it.
pub fn save_at_end(path: Path, edit stored: Storage, app: App) {
  claim before Storage.save(_, saved) { saved == path }

  // An edited chart is only taken to be safe if it's found in its file now, or is saved there now.
  claim if app.is_edited() and succeeds {
    Storage.is_on_disk(_, path, app.settled_chart()) returned true
      or Storage.save(_, path, app.settled_chart()) returned _
  }

  claim if not app.is_edited() {
    succeeds and Storage.save never called and rescue never called
  }

  if not app.is_edited() { return }
  drawn = app.settled_chart()

  // A second Ctrl-C, or closing the terminal after q, mustn't end the program before this does.
  sockets.ignore_signals([:int, :term, :hup], () => {
    if not stored.is_on_disk(path, drawn) { save_or_rescue(path, edit stored, drawn) }
  })
}

fn save_or_rescue(path: Path, edit stored: Storage, drawn: Chart) {
  // Only a chart that's in its own file is a success, and only one that's in no file is printed.
  claim succeeds == (Storage.save(_, path, drawn) returned _)
  claim if fails {
    rescue(path, storage.encode(drawn).bytes, (old stored).is_private) called
  }

  claim rescue.calls.size == Int(fails)
  claim before Console.print { rescue failed }

  stored.save(path, drawn, wait: last_save_wait) catch e {
    contents = storage.encode(drawn)
    rescued = rescue(path, contents, stored.is_private) catch _ {
      Console.print(contents)
      fail Failure { message: "can't save the chart, so it's printed above: {e}" }
    }

    fail Failure { message: "can't save the chart, so it's in {rescued}: {e}" }
  }
}

// Writes a rescue file beside `path`, or else in the working folder, and returns where it is.
pub fn rescue(path: Path, contents: [u8], is_private: Bool) -> Path {
  // No file that's already there is replaced.
  claim never uses files except [io.save_new, io.save_new_private]

  // A private chart is only ever written privately, and no other chart is.
  claim if is_private { io.save_new never called } else { io.save_new_private never called }

  // The rescue is where it's said to be, and no other is written after it.
  claim if succeeds {
    io.save_new(result, contents) returned _ or io.save_new_private(result, contents) returned _
  }

  claim before io.save_new { io.save_new never returned _ }
  claim before io.save_new_private { io.save_new_private never returned _ }

  rescue_beside(path, contents, is_private) catch e {
    name = path.name() else fail e
    rescue_beside("./{name}", contents, is_private)
  }
}

fn rescue_beside(path: Path, contents: [u8], is_private: Bool) -> Path {
  new_file.save(contents, is_private, number => "{path}.rescue-{number}")
}
