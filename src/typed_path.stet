// The paths that the user types. No other module may make a path from text.
import io
import system

pub const hint = "Type the path of a CSV file."

// Refuses all but an ordinary file, or a name that's free. A pipe or a device may never end, and
// the screen would wait for it.
pub fn resolve(typed: Str) -> Path {
  path = system.any_path(typed.trim())
  if io.stat(path) is some(found) and found.kind is not :file {
    fail io.error(path, if found.kind is :folder { :is_folder } else { :not_file })
  }

  path
}
