// A cell file that's open for a lookup. Every read goes through here, to be counted.
import io
import ./buffer { between }

pub table Unreadable | message: LogLine {
  wrong_kind         | "this isn't a zone cell file"
  damaged            | "the file is damaged or incomplete"
}

pub type Source {
  file: io.File,
  pub readonly size: Size,
  pub readonly bytes_read: Int = 0,
  pub readonly stamp: u32? = none,  // The earlier formats have none.
}

pub fn Source.open(path: Path) -> Source {
  claim never uses files except [io.open, io.File.size]  // So it reads nothing.
  claim if succeeds { result.file.name == path.display() }
  claim every contents: List<u8> {
    if succeeds and io.holds(path.display(), contents) { result.size == contents.size }
  }

  file = io.open(path)
  size = file.size()
  Source { file, size }
}

// Adds some of the file's bytes to the end of a list.
pub fn Source.read(edit self, at: Int, size: Int, edit into: List<u8>) {
  claim if succeeds {
    into.size == (old into).size + size and @bytes_read == old @bytes_read + size
  }

  claim every contents: List<u8> {
    if succeeds and @holds(contents) { into == old into + between(contents, at, at + size) }
  }

  // This comes first so that a damaged size can't use up the memory.
  if at < 0 or size < 0 or size > @size - at { fail Unreadable.damaged }

  start = into.size
  into.grow_by(size, 0)
  if @file.read_at(at, edit into[start..]) < size { fail Unreadable.damaged }
  @bytes_read += size
}

pub const signature_size = 8

// Returns the first bytes of the file, which say what format it has.
pub fn Source.read_signature(edit self) -> List<u8> {
  claim every contents: List<u8> {
    if succeeds and @holds(contents) { result == between(contents, 0, signature_size) }
  }

  if @size < signature_size { fail Unreadable.wrong_kind }

  var signature = List<u8>()
  @read(0, signature_size, edit signature)
  signature
}

pub const stamp_size = 4

// Reads the stamp that follows the signature. Records are checked against it from then on.
pub fn Source.read_stamp(edit self) {
  var field = List<u8>()
  @read(signature_size, stamp_size, edit field)
  @stamp = field.load_le32(0)
}

pub spec fn Source.name(self) -> Str { @file.name }

// Every read so far has agreed with these contents.
pub spec fn Source.holds(self, contents: [u8]) -> Bool {
  @size == contents.size and io.holds(@file.name, contents)
}
