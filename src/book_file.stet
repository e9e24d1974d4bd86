// Gets a field book from the disk. No other module may use a path that the user types.
import io
import system
import ./field_book { BadBook }

pub fn read(typed: Str) -> List<u8> {
  if typed.is_blank() { fail BadBook { message: "Type the path of a CSV file." } }
  read_ordinary_file(system.any_path(typed.trim())) catch e {
    fail BadBook { message: "Can't read the book: {e.reason.no_effect_error().reason}." }
  }
}

// A pipe or a device may never end, and the screen would wait for it.
fn read_ordinary_file(path: Path) -> List<u8> {
  if io.stat(path) is some(found) and found.kind is not (:file | :folder) {
    fail io.error(path, :not_file)
  }

  io.read(path)
}
