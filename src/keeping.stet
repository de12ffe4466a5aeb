// Saves a file, and keeps the one that it replaces under another name.
import file_details
import io
import ./saving { Place }

pub data Refused { message: Text }

// Refuses two names that can't be used together, whether or not there's a file to keep yet.
pub fn check_names(out: Path, keep: Path) {
  claim never uses files except [files.read]

  out_target = file_target(out)
  is_same = {
    keep_target = file_target(keep)
    io.is_same_file(out, keep)
      or (io.is_within(out_target, keep_target) and io.is_within(keep_target, out_target))
  } catch io.Error { reason: :not_folder, .. } {
    false  // No file can have this name, which only matters if one has to be saved there.
  }

  if is_same {
    fail Refused { message: "{keep.display()}: it's the same file as the output" }
  }
}

// Returns where a save to this path would put its file. Refuses a stream.
fn file_target(path: Path) -> Path {
  if saving.is_stream(path) {
    fail Refused { message: "{path.display()}: --keep needs a file, and this is a stream" }
  }

  saving.target_of(path)
}

// Saves what `fill` adds at `out`. Returns true if a file was there, which is now at `keep`.
// That never replaces `zones`.
pub fn save(
  zones: Path,
  out: Place,
  keep: Path,
  fill: fn(fn([u8]) fails io.Error) fails io.Error,
) -> Bool {
  claim if succeeds { Place.replace_output(out, _) returned _ }
  claim if succeeds and result { file_details.copy_with_times(out.path, keep) returned _ }
  claim if succeeds and not result { file_details.copy_with_times never called }

  // This comes first so that a full or failing disk is found while `keep` is still as it was.
  draft = out.write_draft(fill)

  // Its lock lasts until the new file has taken its place.
  kept = keep_old_file(zones, out.path, keep)
  out.replace_output(draft)
  kept is not none
}

// Returns the file that it kept, with a lock that makes other compiles wait to keep it.
fn keep_old_file(zones: Path, out: Path, keep: Path) -> io.File? {
  claim if succeeds and result is not none { file_details.copy_with_times(out, keep) returned _ }
  claim if succeeds and result is none {
    file_details.copy_with_times never called and give_permissions never called
  }

  claim before file_details.copy_with_times(_, to) { io.is_same_file(zones, to) returned false }
  claim never uses files except [
    files.read,
    io.open_to_write,
    io.File.lock,
    file_details.copy_with_times,
    give_permissions,
  ]

  if io.stat(out) is none { return none }
  if io.is_same_file(zones, keep) {
    fail Refused { message: "{keep.display()}: the old file would replace the zones" }
  }

  loop {
    // Nothing is written to it, but a lock needs the right to.
    file = io.open_to_write(out, create: false, durable: false)
    file.lock() catch io.Error { reason: :unsupported, .. } {}  // The disk has no locks.
    if not is_at(file, out) { continue }  // The compile that had the lock has replaced it.

    // It's copied and not renamed, so that `out` has a whole file wherever this is cut short.
    file_details.copy_with_times(out, keep)
    give_permissions(file, keep)

    // A compile without --keep takes no lock, so one may have replaced it during the copy.
    if is_at(file, out) { return file }
  }
}

// A copy has the permissions of the file that it replaced, but a file that's moved brings its own.
fn give_permissions(original: io.File, keep: Path) {
  {
    copied = io.open_to_write(keep, create: false, durable: false)
    _ = file_details.copy_permissions(original, copied)
  } catch io.Error { reason: :denied | :unsupported, .. } {
    // Some disks, such as FAT, can't hold them. The bytes are kept all the same.
  }
}

fn is_at(file: io.File, path: Path) -> Bool {
  io.stat(path) is some(stat) and stat.is_same_file(file.stat())
}
