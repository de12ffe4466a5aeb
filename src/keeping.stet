// Saves a file, and keeps the one that it replaces under another name.
import file_changes
import file_details
import io

// Saves what `fill` adds at `out`. Returns true if a file was there, which is now at `keep`.
pub fn save(out: Path, keep: Path, fill: fn(fn([u8]) fails io.Error) fails io.Error) -> Bool {
  var has_kept = false
  file_changes.save_by_writer(out, (edit draft) => {
    fill(bytes => draft.add(bytes))

    // This comes first so that a full or failing disk is found while `keep` is still as it was.
    draft.sync()

    // It's copied and not renamed, so that `out` has a whole file wherever this is cut short.
    has_kept = io.stat(out) is not none
    if has_kept { file_details.copy_with_times(out, keep) }
  })

  has_kept
}
