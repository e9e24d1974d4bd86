// Puts the heights on the disk, and never over other work.
import file_details
import io
import sha256
import ./heights_csv
import ./typed_path

// `message` is a whole sentence for the user.
pub data NotWritten { message: Text }

pub type HeightsWriter {
  survey_path: Path,
  written: Set<Text> = Set(),   // the real paths that this session has written
  ours: Set<[u8; 32]> = Set(),  // the digests of what it wrote, or a failed write may have left
}

pub fn HeightsWriter.new(take survey_path: Path) -> HeightsWriter { HeightsWriter { survey_path } }

pub fn HeightsWriter.write(edit self, typed: Str, contents: Str) {
  // **Whole or not at all.** An update replaces a file in one step, and makes no folder.
  claim never uses files except [files.read, io.update]
  claim io.update.calls.size <= 1 and (if succeeds { io.update returned _ })

  if typed.is_blank() { fail NotWritten { message: typed_path.hint } }
  @replace(typed_path.resolve(typed), contents) catch io.Error(e) {
    fail NotWritten { message: "Can't write there: {e.reason.no_effect_error().reason}." }
  }
}

fn HeightsWriter.replace(edit self, path: Path, contents: Str) {
  // A new survey has no file yet, and couldn't be saved if the heights took its place.
  if leads_to(path, @survey_path) {
    fail NotWritten { message: "That's where the survey is kept. Type another path." }
  }

  @ours.add(sha256.sha256(contents))
  io.update(path, wait: 1s, found => {
    if found is some(existing) { @check_replaceable(path, existing) }
    copy contents.bytes
  })

  @written.add(io.real_path(path))
}

fn HeightsWriter.check_replaceable(self, path: Path, existing: [u8]) {
  if not heights_csv.has_only_heights(existing) {
    fail NotWritten { message: "That file has something besides heights, so it isn't replaced." }
  }

  if @written.has(io.real_path(path)) and not @ours.has(sha256.sha256(existing)) {
    fail NotWritten { message: "That file has changed since you wrote it, so it isn't replaced." }
  }
}

// Neither has to exist yet. `is_within` alone wouldn't follow a link to a file that doesn't.
fn leads_to(path: Path, other: Path) -> Bool {
  io.is_within(file_details.resolve_link(path), file_details.resolve_link(other))
}
