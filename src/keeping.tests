// src/main.tests tries the rest of this module, through the command.
import system { FakeDisk }

with Fs, Disk, FileInfo, FileControl = FakeDisk.new()

test "a disk may refuse the old file's permissions, but any other failure is reported" {
  io.save_private("cells", "the old file")
  io.save("old", "the old file")
  original = io.open("cells")

  FileControl.chmod_in.answer_next(:failed(each(:denied, :unsupported)))
  give_permissions(original, "old")

  FileControl.chmod_in.answer_next(:failed(:other))
  expect give_permissions(original, "old") fails io.Error { path: "old", reason: :other, .. }
}
