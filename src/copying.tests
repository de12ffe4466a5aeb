// src/command_tests tries the rest of this module, through the command.
import system { FakeDisk }
import unix { FileControl }

with Fs, Disk, FileInfo, FileControl = FakeDisk.new()

test "a disk may refuse the old file's permissions, but any other failure is reported" {
  io.save_private("cells", "the old file")
  io.save("old", "the old file")
  (original, copied) = (io.open("cells"), io.open_to_write("old"))

  FileControl.chmod_in.answer_next(:failed(each(:denied, :unsupported)))
  give_permissions(original, copied)

  FileControl.chmod_in.answer_next(:failed(:other))
  expect give_permissions(original, copied) fails io.Error { path: "old", reason: :other, .. }
}

test "a disk that would make the copy more open is refused, and any other is used" {
  (mode, forced_mode, is_refused) =
    each((0o600, 0o755, true), (0o644, 0o777, true), (0o644, 0o755, false), (0o666, 0o700, false))
  io.save("cells", "the old file")
  file_details.chmod("cells", mode)
  (original, keep) = (io.open("cells"), Place.find("old"))

  Fs.fixed_mode = forced_mode
  if is_refused {
    expect copy_of(original, keep) fails Refused {
      message: "old: a file there would be more open than the old one",
    }

    expect io.list_names(".") == ["cells"]
  } else {
    expect copy_of(original, keep).file.read_all() == "the old file".bytes
  }
}

test "a file of several pieces is copied whole, on one disk or to another" {
  contents = List.filled_by(2 * piece_size + 3, i => u8(i % 251))
  io.save("cells", contents)
  expect copy_of(io.open("cells"), Place.find(each("old", "/tmp/old"))).file.read_all() == contents
}
