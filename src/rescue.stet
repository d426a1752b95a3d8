// Keeps a chart that its own file can't hold.
import io
import ./new_file

// Writes a rescue file beside `path`, or else in the working folder, and returns where it is.
pub fn save(path: Path, contents: [u8], is_private: Bool) -> Path {
  // No file that's already there is replaced.
  claim never uses files except [io.save_new, io.save_new_private]

  // A private chart is only ever written privately, and no other chart is.
  claim if is_private { io.save_new never called } else { io.save_new_private never called }

  // The rescue is where it's said to be, and no other is written after it.
  claim if succeeds {
    io.save_new(result, contents) returned _ or io.save_new_private(result, contents) returned _
  }

  claim before io.save_new { io.save_new never returned _ }
  claim before io.save_new_private { io.save_new_private never returned _ }

  save_beside(path, contents, is_private) catch e {
    name = path.name() else fail e
    save_beside("./{name}", contents, is_private)
  }
}

fn save_beside(path: Path, contents: [u8], is_private: Bool) -> Path {
  new_file.save(contents, is_private, number => "{path}.rescue-{number}")
}
