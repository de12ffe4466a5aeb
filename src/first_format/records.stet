// Reads a file of records that link to one another by offset. Each has its own checksum, so it can
// be trusted without reading the rest of the file. FORMAT.md has the layout.
import crc
import leb128
import /src/source { Source, Unreadable }

// The offset of a record in its file.
pub type Link = Size

pub const signature = "ZCELLS1\n"
const checksum_size = 4
pub const header_size = signature.size + 8 + checksum_size

// A reader learns a record's size from this many bytes, which even an empty record has.
pub const smallest_record = 1 + checksum_size

// Returns the link to the record to start from. The signature has been read already.
pub fn read_start(edit source: Source) -> Link {
  var header = copy signature.bytes
  source.read(signature.size, header_size - signature.size, edit header)
  start = checked(header).le64(signature.size) else fail Unreadable.damaged
  Link.of(start) else fail Unreadable.damaged
}

// Returns a record's body. It reads the record's own bytes, once, and no others.
pub fn read_record(edit source: Source, link: Link) -> List<u8> {
  var record = List<u8>(), body_start = 0
  source.read(link, smallest_record, edit record)
  body_size = leb128.read(record, edit body_start) else fail Unreadable.damaged
  record_size = body_start + Int(body_size) + checksum_size
  source.read(link + smallest_record, record_size - smallest_record, edit record)
  copy checked(record)[body_start..]
}

// Returns the bytes without the checksum at their end, if it's right.
fn checked(bytes: [u8]) -> [u8] {
  end = bytes.size - checksum_size
  checksum = bytes.le32(end) else fail Unreadable.damaged
  if checksum != crc.crc32(0, bytes[..end]) { fail Unreadable.damaged }

  bytes[..end]
}
