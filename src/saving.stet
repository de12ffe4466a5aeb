// Saves a file in steps: its place is found, a hidden draft is written there, and that's renamed.
// `io.save` takes the same ones, but doesn't say which file it replaced, or which step failed.
import file_changes
import file_details
import io
import system { FileId, FileName, FsError, OpenFile, Overwrite }
import unix { FileInfo, Metadata }

// The system would allow it, but it could lose a file or give one away.
pub data Refused { message: Text }

// The output was replaced, or may have been, and then something failed.
pub data NotDurable { name: Text }

// A name in an open folder. It stays the same place if the links that led to it are switched.
// It has a cleanup, since just dropping a folder whose sync failed would print a warning.
pub unique type Place { pub readonly path: Path, name: FileName, folder: OpenFile, id: FileId }
  cleanup Disk.close(id)

// It's removed if it's dropped before it has been published.
pub unique type Draft { pub readonly file: io.File, id: FileId } cleanup discard(id)

fn discard(draft: FileId) {
  _ = Disk.unlink(draft)
  _ = Disk.close(draft)
}

// Returns where a save to this path would put its file.
pub fn target_of(path: Path) -> Path {
  // Each name comes whole from the command line, and a save would follow the same links.
  file_details.resolve_link(path)
}

pub fn is_stream(path: Path) -> Bool {
  // The links that are left are those in /dev, which are streams even if they lead to a file.
  io.stat_no_follow(target_of(path)) is some(stat) and stat.kind is not :file | :folder
}

pub fn Place.find(path: Path) -> Place {
  claim if succeeds { result.path == path }

  target = target_of(path)
  name = target.name() else fail io.error(path, :invalid)
  if target.display().ends_with("/") { fail io.error(path, :invalid) }

  match take Disk.open_to_change(:path(target)) {
    :ok(folder) => Place { path, name, id: folder.id(), folder }
    :failed(reason) => fail io.error(path, reason)
  }
}

fn Place.error(self, reason: FsError) -> io.Error { io.error(@path, reason) }

pub fn Place.metadata(self) -> Metadata? {
  match FileInfo.stat(@folder.entry(@name.bytes), false) {
    :ok(found) => found
    :failed(:missing) => none
    :failed(reason) => fail @error(reason)
  }
}

pub fn Place.has(self, file: io.Stat) -> Bool {
  @metadata() is some(found) and (found.device, found.inode) == (file.device, file.inode)
}

pub fn Place.has_file_of(self, path: Path) -> Bool { io.stat(path) is some(file) and @has(file) }

pub fn Place.open_to_write(self) -> io.File {
  match take Disk.open(@folder.entry(@name.bytes), :write, :default) {
    :ok(handle) => io.File.of(handle, @path.display())
    :failed(reason) => fail @error(reason)
  }
}

// Returns a draft that's safely on disk, with the permissions of the file that it will replace.
pub fn Place.write_draft(self, fill: fn(fn([u8]) fails io.Error) fails io.Error) -> Draft {
  draft = @new_draft(:writable, none)
  file_changes.write_from(draft.file, 0, (edit writer) => fill(bytes => writer.add(bytes)))
  draft.file.sync()
  draft
}

// Returns an empty draft with this mode, which takes nothing from the file that it will replace.
pub fn Place.blank_draft(self, mode: Int) -> Draft {
  // It still mustn't replace a file that this user may not write.
  @open_to_write().close() catch io.Error { reason: :missing, .. } {}
  @new_draft(:any_file, mode)
}

fn Place.new_draft(self, overwrite: Overwrite, mode: Int?) -> Draft {
  match take Disk.draft(@folder, @name.bytes, overwrite, mode) {
    :ok(handle) => Draft { id: handle.id(), file: io.File.of(handle, @path.display()) }
    :failed(reason) => fail @error(reason)
  }
}

// Gives a draft its name. After a failure with `other`, it may have the name all the same.
fn Draft.publish(take self) {
  match Disk.publish(@file.handle, even_if_canceled: false, stays_open: false) {
    :done => @cancel_cleanup()
    :failed(reason) => fail @file.error(reason)
    else => fail @file.error(:other)
  }
}

// Makes the name of a draft that was published durable.
fn Place.sync(self) {
  match Disk.sync(@folder, true) {
    :done => {}
    :failed(:invalid) => {}                           // This disk can't sync a folder.
    :failed(:unsupported) => @open_to_write().sync()  // This user may not read the folder.
    :failed(reason) => fail @error(reason)
  }
}

// Puts a draft here durably. A failure doesn't say whether it got here.
pub fn Place.replace(self, take draft: Draft) {
  draft.publish()
  @sync()
}

// Like `replace`, but it fails with an `io.Error` only if the draft didn't get here.
pub fn Place.replace_output(self, take draft: Draft) {
  claim if succeeds { Disk.publish returned :done }
  claim if fails io.Error { Disk.publish never returned :done }

  new_file = draft.file.stat()
  draft.publish() catch e {
    may_be_replaced = e.reason is :other and (@has(new_file) catch _ { true })
    if may_be_replaced { fail NotDurable { name: @path.display() } }
    fail e
  }

  @sync() catch _ { fail NotDurable { name: @path.display() } }
}
