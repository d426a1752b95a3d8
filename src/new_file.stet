// Writes a numbered file, such as a rescue or an export, without replacing an earlier one.
import io

// Tries the names for 1, 2 and so on, and returns the first that was free.
pub fn save(contents: [u8], is_private: Bool, name_for: fn(Int) -> Path) -> Path {
  // No file that's already there is replaced.
  claim never uses files except [io.save_new, io.save_new_private]

  var number = 0
  loop {
    number += 1
    path = name_for(number)
    {
      if is_private { io.save_new_private(path, contents) } else { io.save_new(path, contents) }
    } catch io.Error { reason: :exists, .. } {
      continue
    }

    return path
  }
}
