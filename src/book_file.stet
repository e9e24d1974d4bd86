// Gets a field book from the disk.
import io
import ./field_book { BadBook }
import ./typed_path

pub fn read(typed: Str) -> List<u8> {
  if typed.is_blank() { fail BadBook { message: typed_path.hint } }
  io.read(typed_path.resolve(typed)) catch e {
    fail BadBook { message: "Can't read the book: {e.reason.no_effect_error().reason}." }
  }
}
