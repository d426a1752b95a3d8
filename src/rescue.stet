// Keeps a chart that its own file can't hold.
import io

// Writes a rescue file beside `path`, or else in the working folder, and returns where it is.
pub fn save(path: Path, contents: [u8]) -> Path {
  // No file that's already there is replaced.
  claim never uses files except [io.save_new]

  // The rescue is where it's said to be, and no other is written after it.
  claim if succeeds { io.save_new(result, contents) returned _ }
  claim before io.save_new { io.save_new never returned _ }

  save_beside(path, contents) catch e {
    name = path.name() else fail e
    save_beside("./{name}", contents)
  }
}

fn save_beside(path: Path, contents: [u8]) -> Path {
  var number = 0
  loop {
    number += 1
    rescue: Path = "{path}.rescue-{number}"
    io.save_new(rescue, contents) catch io.Error { reason: :exists, .. } { continue }
    return rescue
  }
}
