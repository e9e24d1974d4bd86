// Puts the heights on the disk, and never over other work.
import file_details
import io
import ./heights_csv
import ./typed_path

// `message` is a whole sentence for the user.
pub data NotWritten { message: Text }

// `survey_path` is none if the survey has no file.
pub type HeightsWriter { survey_path: Path? }

pub fn HeightsWriter.new(take survey_path: Path?) -> HeightsWriter { HeightsWriter { survey_path } }

pub fn HeightsWriter.write(self, typed: Str, contents: Str) {
  // **Whole or not at all.** An update replaces a file in one step, and makes no folder.
  claim never uses files except [files.read, io.update]

  if typed.is_blank() { fail NotWritten { message: typed_path.hint } }
  @replace(typed_path.resolve(typed), contents) catch io.Error(e) {
    fail NotWritten { message: "Can't write the heights: {e.reason.no_effect_error().reason}." }
  }
}

fn HeightsWriter.replace(self, path: Path, contents: Str) {
  // A new survey has no file yet, and couldn't be saved if the heights took its place.
  if @survey_path is some(reserved) and leads_to(path, reserved) {
    fail NotWritten { message: "That's where the survey is kept. Type another path." }
  }

  io.update(path, wait: 1s, found => {
    if found is some(existing) and not heights_csv.has_only_heights(existing) {
      fail NotWritten { message: "That file has something besides heights, so it isn't replaced." }
    }

    copy contents.bytes
  })
}

// Neither has to exist yet. `is_within` alone wouldn't follow a link to a file that doesn't.
fn leads_to(path: Path, other: Path) -> Bool {
  io.is_within(file_details.resolve_link(path), file_details.resolve_link(other))
}
