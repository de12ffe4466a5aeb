// Writes a file of checksummed records as a stream, storing identical ones once, and reads them.
import crc
import ./buffer { Buffer, read_number, word_size }
import ./index { Index }
import ./source { Source, Unreadable }

pub const checksum_size = 4

// Where a record starts, and the size of its body. An empty body has no record, and is at 0.
pub data Link { at: Size, size: Size }

pub const empty = Link { at: 0, size: 0 }

// A record's checksum is stored with the seal of its place. So a record that's sound, but belongs
// somewhere else or in another file, is refused like any other damage.
inline fn seal(stamp: u32, at: Int) -> u32 { stamp +% u32.wrap(at) +% u32.wrap(at >> 32) }

// A record is written by putting its body in `output`, and then calling one of the `end` methods.
//
// To tell exactly whether a record has been written before, its body has to be kept. That would be
// the whole file. But most records are *local*: the caller knows that they can't come up again
// after the next `flush`. So they're only looked for in `output`, and only the rest are kept.
pub type Writer {
  pub output: Buffer = Buffer {},
  stamp: u32,
  flushed: Size,
  local: Index = Index.new(),  // Its places are in `output`.
  global: Globals = Globals {},
}

// The signature and the stamp are handed over at once, so that no record is at offset 0.
pub fn Writer.start<E>(signature: [u8], stamp: u32, write: fn([u8]) fails E) -> Writer {
  header = concat([signature, stamp.le_bytes()[..]])
  write(header)
  Writer { stamp, flushed: header.size }
}

pub fn Writer.position(self) -> Size { @flushed + @output.size }

// Hands over the output so far.
pub fn Writer.flush<E>(edit self, write: fn([u8]) fails E) {
  write(@output.bytes())
  @flushed += @output.size
  @output.size = 0
  @local.clear()
}

// Returns what's stored after a body with this checksum, if it's at `start` in the output.
pub inline fn Writer.sealed(self, checksum: u32, start: Size) -> u32 {
  checksum ^ seal(@stamp, @flushed + start)
}

inline fn Writer.end_with(edit self, start: Size, checksum: u32) -> Link {
  link = Link { at: @flushed + start, size: @output.size - start }
  @output.make_room(checksum_size)
  @output.put_field(@sealed(checksum, start), checksum_size)
  link
}

// Ends the record whose body began at `start` in the output, without looking for another like it.
pub inline fn Writer.end_unique(edit self, start: Size) -> Link {
  @end_with(start, crc.crc32c(0, @output.room[start..@output.size]))
}

// The same, but if such a local record is in the output already, it takes this one back.
pub inline fn Writer.end_local(edit self, start: Size) -> Link {
  if @output.size == start { return empty }

  body = @output.room[start..@output.size]
  (size, checksum) = (body.size, crc.crc32c(0, body))
  same = @local.find_or_add(checksum, start, place => {
    earlier = @output.room[place..start]
    earlier.le32(size) == checksum ^ seal(@stamp, @flushed + place) and earlier.starts_with(body)
  })

  place = same else return @end_with(start, checksum)
  @output.size = start
  Link { at: @flushed + place, size }
}

// The same, for a record that may come up anywhere in the file.
pub inline fn Writer.end_global(edit self, start: Size) -> Link {
  if @output.size == start { return empty }

  body = @output.room[start..@output.size]
  (size, checksum) = (body.size, crc.crc32c(0, body))
  at = @global.find_or_keep(body, checksum, @flushed + start) else return @end_with(start, checksum)
  @output.size = start
  Link { at, size }
}

// Most of the time that a global record takes is spent waiting for memory. So if its body is known
// early, call this, do other work, and then pass the checksum that this returns to `add_global`.
pub inline fn Writer.expect_global(self, body: [u8]) -> u32 {
  checksum = crc.crc32c(0, body)
  @global.index.prefetch(checksum)
  checksum
}

pub inline fn Writer.add_global(edit self, body: [u8], checksum: u32) -> Link {
  if body.is_empty() { return empty }

  link = Link { at: @position(), size: body.size }
  if @global.find_or_keep(body, checksum, link.at) is some(at) { return Link { ..link, at } }

  start = @output.size
  @output.make_room(body.size)
  @output.put_bytes(body)
  @end_with(start, checksum)
}

// `kept` has each record's offset and size, as numbers, and then its body. The index's places are
// in that.
type Globals { index: Index = Index.new(), kept: Buffer = Buffer {} }

// Returns the offset of a record with this body. If there's none, it notes that one is at `at`.
inline fn Globals.find_or_keep(edit self, body: [u8], checksum: u32, at: Size) -> Size? {
  same = @index.find_or_add(checksum, @kept.size, place => kept_record(@kept, place).1 == body)
  if same is some(place) { return kept_record(@kept, place).0 }

  @kept.make_room(2 * word_size + body.size)
  @kept.put_number(at)
  @kept.put_number(body.size)
  @kept.put_bytes(body)
  none
}

inline fn kept_record(kept: Buffer, place: Size) -> (Size, [u8]) {
  var next = place
  (at, size) = (kept.number_at(edit next), kept.number_at(edit next))
  (at, kept.room[next..next + size])
}

// Makes `body` that of the record. It reads the record's own bytes, once, and no others.
pub fn read_record(edit source: Source, link: Link, edit body: List<u8>) {
  body.clear()
  if link.size == 0 { return }

  source.read(link.at, link.size + checksum_size, edit body)
  body.truncate(checked(body, source.stamp, link.at).size)
}

// Returns a record's body, if its checksum is right for that offset in a file with that stamp.
fn checked(record: [u8], stamp: u32?, at: Int) -> [u8] {
  end = record.size - checksum_size
  stored = record.le32(end) else fail Unreadable.damaged
  checksum = if stamp is some(known) { stored ^ seal(known, at) } else { stored }
  if checksum != crc.crc32c(0, record[..end]) { fail Unreadable.damaged }

  record[..end]
}

pub inline fn put_link(edit buffer: Buffer, link: Link) {
  buffer.put_number(link.size)
  if link.size > 0 { buffer.put_number(link.at) }
}

pub fn read_link(bytes: [u8], edit at: Size) -> Link {
  size = read_size(bytes, edit at)
  if size == 0 { empty } else { Link { at: read_size(bytes, edit at), size } }
}

pub fn read_size(bytes: [u8], edit at: Size) -> Size {
  Size.of(read_number(bytes, edit at)) else fail Unreadable.damaged
}

// Records of one size, one after another, so that each is found by its index.
pub data Table { first: Link, count: Size }

// Calls `visit` with the bodies of the records from `start` up to `end`, which take one read.
pub fn Table.read<E>(
  self,
  edit source: Source,
  start: Size,
  end: Int,
  edit scratch: List<u8>,
  visit: fn(edit Source, [u8]) fails E | Unreadable,
) {
  size = @first.size + checksum_size
  if not start <= end <= @count <= source.size / size { fail Unreadable.damaged }

  var at = @first.at + start * size
  scratch.clear()
  source.read(at, (end - start) * size, edit scratch)
  for record in scratch.chunks(size) {
    visit(edit source, checked(record, source.stamp, at))
    at += size
  }
}

// Returns where the run of consecutive ids that begins at `start` ends.
pub fn end_of_run(ids: [Size], start: Size) -> Size {
  var end = start + 1
  while end < ids.size and ids[end] == ids[end - 1] + 1 { end += 1 }
  end
}

// How much output is gathered before it's handed over, where there's a choice.
pub const flush_size = 256 * 1024
