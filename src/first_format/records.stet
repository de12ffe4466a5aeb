// A file of records that link to one another by offset. Identical records are stored once, and each
// has its own checksum, so that a reader can trust a record without reading the rest of the file.
// FORMAT.md has the layout.
import crc
import leb128
import /src/source { Source, Unreadable }

// The offset of a record in its file.
pub type Link = Size

pub const signature = "ZCELLS1\n"
const checksum_size = 4
const header_size = signature.size + 8 + checksum_size

// A reader learns a record's size from this many bytes, which even an empty record has.
const smallest_record = 1 + checksum_size

pub type Writer {
  output: List<u8> = List.filled(header_size, u8(0)),
  links: Map<List<u8>, Link> = Map(),
}

pub fn Writer.new() -> Writer { Writer {} }

// Returns the link to a record with this body, which is only written if there isn't one yet.
pub fn Writer.add(edit self, body: [u8]) -> Link {
  require body.size < 1 << (7 * smallest_record)

  if @links.get(body) is some(link) { return link }

  link = @output.size
  leb128.put(edit @output, u64(body.size))
  @output.extend(body)
  @output.put_le32(crc.crc32(0, @output[link..]))
  @links[copy body] = link
  link
}

// Returns the file, with a header that links to the record that a reader should start from.
pub fn Writer.finish(take self, start: Link) -> List<u8> {
  var header = copy signature.bytes
  header.put_le64(u64(start))
  header.put_le32(crc.crc32(0, header))
  @output[..header_size].copy_from(header)
  take @output
}

// Returns the link that was passed to `Writer.finish`. The signature has been read already.
pub fn read_start(edit source: Source) -> Link {
  var header = copy signature.bytes
  source.read(signature.size, header_size - signature.size, edit header)
  start = checked(header).le64(signature.size) else fail Unreadable.damaged
  Link.of(start) else fail Unreadable.damaged
}

// Returns a record's body. It reads the record's own bytes, once, and no others.
pub fn read_record(edit source: Source, link: Link) -> List<u8> {
  var record = List<u8>(), body_start = 0
  source.read(link, smallest_record, edit record)
  body_size = leb128.read(record, edit body_start) else fail Unreadable.damaged
  record_size = body_start + Int(body_size) + checksum_size
  source.read(link + smallest_record, record_size - smallest_record, edit record)
  copy checked(record)[body_start..]
}

// Returns the bytes without the checksum at their end, if it's right.
fn checked(bytes: [u8]) -> [u8] {
  end = bytes.size - checksum_size
  checksum = bytes.le32(end) else fail Unreadable.damaged
  if checksum != crc.crc32(0, bytes[..end]) { fail Unreadable.damaged }

  bytes[..end]
}
