// Keeps a part in a JSON file.
import io
import json
import ./part { Part }

// The screen is frozen while a save waits for another program's.
const max_wait = 1s

pub type PartFile {
  // The part that the file is known to hold.
  pub readonly saved: Part? = none,
  // What the file held when it was last read or written, apart from anyone else's changes.
  seen: List<u8>? = none,
  // A write that failed may still have reached the disk. The next look at the file settles it.
  unconfirmed: List<u8>? = none,
}

pub data ChangedElsewhere {}

ChangedElsewhere is Shown {
  fn text(self) -> LogLine { "someone else has changed the file" }
}

pub fn to_json(part: Part) -> Text { "{json.pretty(json.encode(part))}\n" }

pub fn PartFile.empty() -> PartFile { PartFile {} }

// A file that's missing has no part yet. A misspelled field is refused, since its default would
// quietly change the part.
pub fn PartFile.load(path: Path) -> PartFile {
  bytes = io.read(path) catch io.Error { reason: :missing, .. } { return PartFile.empty() }
  PartFile { saved: json.decode_strict<Part>(bytes), seen: bytes }
}

// The shop is shared, so this never replaces a version that it hasn't seen.
pub fn PartFile.save(edit self, path: Path, part: Part) {
  if @saved == part { return }

  bytes = to_json(part).into_bytes()
  @saved = none
  io.update(path, wait: max_wait, had => {
    unconfirmed = @unconfirmed.take()
    if had is some(found) {
      if @seen != found and unconfirmed != found and bytes != found { fail ChangedElsewhere {} }
      @seen = copy found
    }

    @unconfirmed = bytes
    bytes
  })

  (@saved, @seen, @unconfirmed) = (part, bytes, none)
}
