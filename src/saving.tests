// src/command_tests tries the rest of this module, through the command.
import system { FakeDisk }

with Fs, Disk, FileInfo, FileControl = FakeDisk.new()

test "a rename that fails counts as done if the draft has the name, or if that can't be seen" {
  outcome = each("not renamed", "renamed", "unknown")
  io.save("cells", "the old file")
  out = Place.find("cells")
  draft = out.write_draft(add => add("the new file"))
  if outcome == "renamed" { io.rename("./{io.list_names(".")[0]}", "cells") }
  if outcome == "unknown" { FileInfo.stat.answer_next(:failed(:other)) }

  Disk.publish.answer_next(:failed(:other))
  if outcome == "not renamed" {
    expect out.replace_output(draft) fails io.Error { path: "cells", reason: :other, .. }
  } else {
    expect out.replace_output(draft) fails NotDurable { name: "cells" }
  }
}

test "a file is saved on a disk that can't sync a folder, and in a folder that can't be read" {
  io.make_folders("drop")
  if each(true, false) { Fs.can_sync_folders = false } else { file_details.chmod("drop", 0o300) }

  out = Place.find("drop/cells")
  out.replace_output(out.write_draft(add => add("the new file")))
  expect io.read_text("drop/cells") == "the new file"
}

test "a name that can only be a folder's is refused" {
  io.save("cells", "the old file")
  path: Path = each("cells/", "first/", ".")
  expect Place.find(path) fails io.Error { reason: :invalid, .. }
}
