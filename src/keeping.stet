// Saves a file, and keeps the one that it replaces under another name.
import io
import unix { FileControl }
import ./copying { copy_of }
import ./saving { Place, Refused }

// Refuses two names that can't be used together, whether or not there's a file to keep yet.
pub fn check_names(out: Path, keep: Path) {
  claim never uses files except [files.read]

  out_target = file_target(out)
  is_same = {
    keep_target = file_target(keep)
    io.is_same_file(out, keep) or is_same_place(out_target, keep_target)
  } catch io.Error { reason: :not_folder, .. } {
    false  // No file can have this name, which only matters if one has to be saved there.
  }

  if is_same {
    fail Refused { message: "{keep.display()}: it's the same file as the output" }
  }
}

// Unlike `io.is_same_file`, this works where there's no file yet. A path counts as within itself,
// so two that are each within the other lead to one place.
fn is_same_place(one: Path, other: Path) -> Bool {
  io.is_within(one, other) and io.is_within(other, one)
}

// Returns where a save to this path would put its file. Refuses a stream.
fn file_target(path: Path) -> Path {
  if saving.is_stream(path) {
    fail Refused { message: "{path.display()}: --keep needs a file, and this is a stream" }
  }

  saving.target_of(path)
}

// Saves what `fill` adds at `out`. Returns true if a file was there, which is now at `keep`.
// That never replaces `zones`.
pub fn save(
  zones: Path,
  out: Place,
  keep: Path,
  fill: fn(fn([u8]) fails io.Error) fails io.Error,
) -> Bool {
  claim if succeeds { Place.replace_output(out, _) returned _ }
  claim if succeeds and result { has_saved_at(keep) }
  claim if succeeds and not result { copy_of never called }
  claim before copy_of(original, _) { Place.open_to_write(out) returned original }
  claim before Place.replace_output(_, _) { copy_of never called or last is_still_at returned true }

  // This comes first so that a full or failing disk is found while `keep` is still as it was.
  draft = out.write_draft(fill)

  // Its lock lasts until the new file has taken its place.
  kept = keep_old_file(zones, out, keep)
  out.replace_output(draft)
  kept is not none
}

spec fn has_saved_at(path: Path) -> Bool {
  any Place.replace(place, _) returned _ { place.path == path }
}

// Returns the file that it kept, with a lock that makes other compiles wait to keep it.
fn keep_old_file(zones: Path, out: Place, keep_path: Path) -> io.File? {
  claim if succeeds and result is not none {
    has_saved_at(keep_path) and last is_still_at returned true
  }

  claim if succeeds and result is none { copy_of never called }
  claim before copy_of(_, to) { Place.has_file_of(to, zones) returned false }
  claim before copy_of(original, _) { Place.open_to_write(out) returned original }
  claim before Place.replace(_, copied) {
    copy_of returned copied and last is_still_at returned true
  }

  claim never uses files except [
    files.read,
    Place.find,
    Place.open_to_write,
    io.File.lock,
    wait_for_emptying,
    copy_of,
    Place.replace,
    Disk.unlink,  // This removes a draft that's dropped.
  ]

  if out.metadata() is none { return none }

  keep = Place.find(keep_path)
  if keep.has_file_of(zones) {
    fail Refused { message: "{keep_path.display()}: the old file would replace the zones" }
  }

  // A compile without --keep takes no lock, so it can replace the file at any time. Its file is
  // then the one to keep.
  loop {
    (file, before) = lock_file_at(out)

    // A link may have been switched since the names were checked.
    if keep.has(before) {
      fail Refused { message: "{file.name}: it's the same file as {keep_path.display()}" }
    }

    if try_to_keep(out, file, before, keep) { return file }
  }
}

// Waits for this compile's turn. Returns the file that's then in the place, and how it looked.
fn lock_file_at(out: Place) -> (io.File, io.Stat) {
  loop {
    // Nothing is written to it, but a lock needs the right to.
    file = out.open_to_write()
    file.lock() catch io.Error { reason: :unsupported, .. } {}  // The disk has no locks.
    stat = file.stat()

    // Otherwise the compile that had the lock has replaced it.
    if out.has(stat) { return (file, stat) }
  }
}

// Returns false if the file has been replaced meanwhile.
fn try_to_keep(out: Place, file: io.File, before: io.Stat, keep: Place) -> Bool {
  if before.size == 0 { wait_for_emptying(file) }

  // It's copied and not renamed, so that `out` has a whole file wherever this is cut short.
  draft = copy_of(file, keep)

  // This look protects the earlier file at `keep` from a copy that's torn or out of date.
  if not is_still_at(out, file, before) { return false }
  keep.replace(draft)

  // That waited for the disk, so this one protects whatever has reached `out` since.
  is_still_at(out, file, before)
}

// `cp` begins by emptying a file. For a large one that can take longer than keeping it does, and
// its size and time stand still meanwhile. Setting no owner changes neither, but waits for the end.
fn wait_for_emptying(file: io.File) {
  _ = FileControl.chown_in(file.handle, "", user: none, group: none)
}

// Returns false if the file has been replaced, and fails if it has been written to.
fn is_still_at(out: Place, file: io.File, before: io.Stat) -> Bool {
  claim if succeeds { io.File.stat(file) returned before }
  claim if succeeds and result { Place.has(out, before) returned true }

  if file.stat() != before { fail file.error(:changed) }
  out.has(before)
}
