// Copies a file with its times and permissions, so that the copy is never more open than it is.
import file_details
import io
import unix { Metadata }
import ./saving { Draft, Place, Refused }

// Returns a draft that's safely on disk. It's private until it has all of the bytes.
pub fn copy_of(original: io.File, place: Place) -> Draft {
  claim before copy_bytes(_, _, _) { is_more_open returned false }

  details = file_details.metadata_of(original)
  draft = place.blank_draft(details.mode & 0o600)

  // Some disks, such as FAT, give every file the same permissions.
  if is_more_open(file_details.metadata_of(draft.file), details) {
    fail Refused { message: "{draft.file.name}: a file there would be more open than the old one" }
  }

  copy_bytes(original, draft.file, details.size)
  file_details.set_metadata(draft.file, modified: details.modified, accessed: details.accessed)
  draft.file.sync()

  // That sync can be slow, so the permissions are only read now, in case they were narrowed.
  give_permissions(original, draft.file)
  draft.file.sync()
  draft
}

// Whether anyone but its owner may read or write the copy, and not the original.
fn is_more_open(copied: Metadata, original: Metadata) -> Bool {
  // A user may be in either file's group, or in both or neither.
  claim every in_copy_group: Bool, in_original_group: Bool {
    if not result and (in_copy_group == in_original_group or copied.group != original.group) {
      rights(copied, in_copy_group) & ~rights(original, in_original_group) == 0
    }
  }

  for_all = (original.mode >> 3) & original.mode & 0o7
  allowed = if copied.group == original.group { original.mode } else { for_all * 0o11 }
  copied.mode & ~allowed & 0o066 != 0
}

spec fn rights(file: Metadata, is_in_group: Bool) -> Int {
  (if is_in_group { file.mode >> 3 } else { file.mode }) & 0o6
}

const piece_size = 1 << 20

fn copy_bytes(from: io.File, to: io.File, size: Int) {
  var at = 0
  while at < size {
    count = min(size - at, piece_size)
    :ok(copied) = Disk.copy_range(from.handle, at, to.handle, at, count) else break
    if copied == 0 { break }
    at += copied
  }

  // This works between any two disks, and its failure names the file that's at fault.
  var piece = List.filled(min(size - at, 128 * 1024), u8(0))
  while at < size {
    count = from.read_at(at, edit piece)
    if count == 0 { fail from.error(:changed) }
    to.write_at(at, piece[..count])
    at += count
  }
}

// The copy stays private if this user can't give it the original's group.
fn give_permissions(original: io.File, copied: io.File) {
  _ = file_details.copy_permissions(original, copied) catch io.Error {
    reason: :denied | :unsupported,
    ..,
  } {
    // Some disks, such as FAT, can't hold them. The bytes are kept all the same.
  }
}
