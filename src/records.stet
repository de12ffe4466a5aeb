// Writes a file of checksummed records as a stream, storing identical ones once, and reads them.
part proofs/records

import crc
import ./buffer {
  Buffer, between, held, is_at, is_extended, number_bytes, number_end, number_in, read_number,
  word_size,
}
import ./index { Index }
import ./source { Source, Unreadable }

pub const checksum_size = 4

// Where a record starts, and the size of its body. An empty body has no record, and is at 0.
pub data Link { at: Size, size: Size }

pub const empty = Link { at: 0, size: 0 }

// A record's checksum is stored with the seal of its place. So a record that's sound, but belongs
// somewhere else or in another file, is refused like any other damage.
inline fn seal(stamp: u32, at: Int) -> u32 { stamp +% u32.wrap(at) +% u32.wrap(at >> 32) }

// A record is written by putting its body in `output`, and then calling one of the `end` methods.
//
// To tell exactly whether a record has been written before, its body has to be kept. That would be
// the whole file. But most records are *local*: the caller knows that they can't come up again
// after the next `flush`. So they're only looked for in `output`, and only the rest are kept.
pub type Writer {
  pub output: Buffer = Buffer {},
  stamp: u32,
  pub readonly flushed: Size,
  local: Index = Index.new(),  // Its places are in `output`.
  global: Globals = Globals {},
  pub readonly handed_over: ProofOnly<List<u8>>,
  pub readonly file: ProofOnly<List<u8>>,  // The same, and then the records that have been ended.
}
  claim @flushed == @handed_over.size

// The signature and the stamp are handed over at once, so that no record is at offset 0.
pub fn Writer.start<E>(signature: [u8], stamp: u32, write: fn([u8]) fails E) -> Writer {
  claim if succeeds { is_at_rest(result) and is_at(result.file, 0, signature) }

  header = concat([signature, stamp.le_bytes()[..]])
  write(header)
  Writer { stamp, flushed: header.size, handed_over: proof_only(header), file: proof_only(header) }
}

pub fn Writer.position(self) -> Size { @flushed + @output.size }

// Hands over the output so far.
pub fn Writer.flush<E>(edit self, write: fn([u8]) fails E) {
  proved require is_at_rest(self)
  claim if succeeds {
    is_at_rest(self) and @file == old @file and @handed_over == @file
  }

  write(@output.bytes())
  @handed_over = proof_only(@handed_over + held(@output))
  @flushed += @output.size
  @output.size = 0
  @local.clear()
}

// Hands over the rest of the file, and then one byte that's no part of a record.
pub fn Writer.finish<E>(edit self, last: u8, write: fn([u8]) fails E) {
  proved require is_at_rest(self)
  claim if succeeds { @file == old @file + [last] and @handed_over == @file }

  @output.make_room(1)
  @output.put_bytes([last])
  @file = proof_only(@file + [last])
  @flush(write)
}

// Returns what's stored after a body with this checksum, if it's at `start` in the output.
inline fn Writer.sealed(self, checksum: u32, start: Size) -> u32 {
  checksum ^ seal(@stamp, @flushed + start)
}

inline fn Writer.end_with(edit self, start: Size, checksum: u32) -> Link {
  spec body = body_from(old self, start)
  proved require is_lined_up(self, start)
  claim is_lined_up(self, @output.size) and (old @file).is_prefix_of(@file)
  claim result.at == (old @file).size and result.size == body.size and is_at(@file, result.at, body)
  claim @file.size == result.at + result.size + checksum_size

  link = Link { at: @flushed + start, size: @output.size - start }
  @output.make_room(checksum_size)
  @output.put_field(@sealed(checksum, start), checksum_size)
  @file = proof_only(@handed_over + held(@output))
  link
}

// Ends `count` records of one size. The caller has put each body, and left room for its checksum.
// Reading bytes just after they were stored in pieces is slow, so this is a second pass.
pub inline fn Writer.end_rows(edit self, start: Size, size: Size, count: Size) {
  spec first = (old @file).size
  spec rows = old @output.room
  proved require is_writing(self, start) and @output.size == start + count * (size + checksum_size)
  claim is_at_rest(self) and (old @file).is_prefix_of(@file)
  claim @file.size == first + count * (size + checksum_size)
  claim every i in 0..count {
    is_at(@file, first + i * (size + checksum_size), row_in(rows, start, size, i))
  } by {
    prove row_in(@output.room, start, size, i) == row_in(rows, start, size, i)
  }

  for i in 0..count {
    invariant @output.room.size == rows.size and @output.room[..start] == rows[..start]

    at = start + i * (size + checksum_size)
    checksum = @sealed(crc.crc32c(0, @output.room[at..at + size]), at)
    @output.room.store_le32(at + size, checksum)
  }

  @file = proof_only(@handed_over + held(@output))
}

// Ends the record whose body began at `start` in the output, without looking for another like it.
pub inline fn Writer.end_unique(edit self, start: Size) -> Link {
  spec body = body_from(old self, start)
  proved require is_writing(self, start)
  claim is_at_rest(self) and (old @file).is_prefix_of(@file)
  claim result.at == (old @file).size and result.size == body.size and is_at(@file, result.at, body)
  claim @file.size == result.at + result.size + checksum_size

  @end_with(start, crc.crc32c(0, @output.room[start..@output.size]))
}

// The same, but if such a local record is in the output already, it takes this one back.
pub inline fn Writer.end_local(edit self, start: Size) -> Link {
  proved require is_writing(self, start)
  claim has_added(self, old self, result, body_from(old self, start))

  if @output.size == start { return empty }

  body = @output.room[start..@output.size]
  (size, checksum) = (body.size, crc.crc32c(0, body))
  same = @local.find_or_add(checksum, start, place => {
    earlier = @output.room[place..start]
    earlier.le32(size) == checksum ^ seal(@stamp, @flushed + place) and earlier.starts_with(body)
  })

  place = same else return @end_with(start, checksum)
  @output.size = start
  Link { at: @flushed + place, size }
}

// The same, for a record that may come up anywhere in the file.
pub inline fn Writer.end_global(edit self, start: Size) -> Link {
  proved require is_writing(self, start)
  claim has_added(self, old self, result, body_from(old self, start))

  if @output.size == start { return empty }

  body = @output.room[start..@output.size]
  (size, checksum) = (body.size, crc.crc32c(0, body))
  at = @global.find_or_keep(body, checksum, @flushed + start) else return @end_with(start, checksum)
  @output.size = start
  Link { at, size }
}

// Most of the time that a global record takes is spent waiting for memory. So if its body is known
// early, call this, do other work, and then pass the checksum that this returns to `add_global`.
pub inline fn Writer.expect_global(self, body: [u8]) -> u32 {
  checksum = crc.crc32c(0, body)
  @global.index.prefetch(checksum)
  checksum
}

pub inline fn Writer.add_global(edit self, body: [u8], checksum: u32) -> Link {
  proved require is_at_rest(self)
  claim has_added(self, old self, result, body)

  if body.is_empty() { return empty }

  link = Link { at: @position(), size: body.size }
  if @global.find_or_keep(body, checksum, link.at) is some(at) { return Link { ..link, at } }

  start = @output.size
  @output.make_room(body.size)
  @output.put_bytes(body)
  @end_with(start, checksum)
}

// `kept` has each record's offset and size, as numbers, and then its body. The index's places are
// in that.
type Globals {
  index: Index = Index.new(),
  kept: Buffer = Buffer {},
  noted: ProofOnly<List<Noted>> = proof_only([]),
}

spec data Noted { place: Int, at: Size, body: List<u8> }

// Returns the offset of a record with this body. If there's none, it notes that one is at `at`.
inline fn Globals.find_or_keep(edit self, body: [u8], checksum: u32, at: Size) -> Size? {
  proved require are_noted(self)
  claim are_noted(self)
  claim if result is some(found) {
    @noted == old @noted and any record in @noted { record.at == found and record.body == body }
  } else {
    @noted == old @noted + [Noted { place: (old @kept).size, at, body }]
  }

  same = @index.find_or_add(checksum, @kept.size, place => kept_record(@kept, place).1 == body)
  if same is some(place) {
    prove every record in @noted {
      if record.place == place { kept_at(@kept.room, place) == (record.at, record.body) }
    } by {
      noted_reads_back(@kept, record)
    }

    return kept_record(@kept, place).0
  }

  spec (before, record) = (held(@kept), Noted { place: @kept.size, at, body })
  @kept.make_room(2 * word_size + body.size)
  @kept.put_number(at)
  @kept.put_number(body.size)
  @kept.put_bytes(body)
  @noted = proof_only(@noted + [record])
  none
}

inline fn kept_record(kept: Buffer, place: Size) -> (Size, [u8]) {
  claim result == kept_at(kept.room, place)

  var next = place
  (at, size) = (kept.number_at(edit next), kept.number_at(edit next))
  (at, kept.room[next..next + size])
}

// Makes `body` that of the record. It reads the record's own bytes, once, and no others.
pub fn read_record(edit source: Source, link: Link, edit body: List<u8>) {
  claim every contents: List<u8> {
    if succeeds and source.holds(contents) { body == body_at(contents, link) }
  }

  body.clear()
  if link.size == 0 { return }

  source.read(link.at, link.size + checksum_size, edit body)
  body.truncate(checked(body, source.stamp, link.at).size)
}

// Returns a record's body, if its checksum is right for that offset in a file with that stamp.
fn checked(record: [u8], stamp: u32?, at: Int) -> [u8] {
  claim succeeds == is_sealed(record, stamp, at)
  claim if succeeds { result == record[..record.size - checksum_size] }

  end = record.size - checksum_size
  stored = record.le32(end) else fail Unreadable.damaged
  own_seal = if stamp is some(known) { seal(known, at) } else { 0 }
  if stored != crc.crc32c(0, record[..end]) ^ own_seal { fail Unreadable.damaged }

  record[..end]
}

pub inline fn put_link(edit buffer: Buffer, link: Link) {
  claim is_extended(buffer, old buffer, link_bytes(link))

  buffer.put_number(link.size)
  if link.size > 0 { buffer.put_number(link.at) }
}

pub fn read_link(bytes: [u8], edit at: Size) -> Link {
  spec start = old at
  claim every link: Link {
    if succeeds and is_link(link) and is_at(bytes, start, link_bytes(link)) {
      result == link and at == start + link_bytes(link).size
    }
  } by {
    link_reads_back(bytes, start, link)
  }

  size = read_size(bytes, edit at)
  if size == 0 { empty } else { Link { at: read_size(bytes, edit at), size } }
}

pub fn read_size(bytes: [u8], edit at: Size) -> Size {
  claim if succeeds {
    result == number_in(bytes, old at) and at == number_end(bytes, old at) and at <= bytes.size
  }

  Size.of(read_number(bytes, edit at)) else fail Unreadable.damaged
}

// Records of one size, one after another, so that each is found by its index.
pub data Table { first: Link, count: Size }

// A table's sizes come from the file, so ask this before they decide how much memory to take.
pub fn Table.fits_in(self, source: Source) -> Bool {
  @count <= source.size / (@first.size + checksum_size)
}

// Makes `rows` the records from `start` up to `end`, which take one read. `row` gives their bodies.
pub fn Table.read(self, edit source: Source, start: Size, end: Int, edit rows: List<u8>) {
  claim every contents: List<u8> {
    if succeeds and source.holds(contents) {
      every i in start..end {
        row_in(rows, 0, @first.size, i - start) == row_at(contents, self, i)
      }
    }
  }

  if not (start <= end <= @count and @fits_in(source)) { fail Unreadable.damaged }

  size = @first.size + checksum_size
  var at = @first.at + start * size
  rows.clear()
  source.read(at, (end - start) * size, edit rows)
  for record in rows.chunks(size) {
    _ = checked(record, source.stamp, at)
    at += size
  }
}

pub inline fn Table.row(self, rows: [u8], i: Size) -> [u8] {
  claim result == row_in(rows, 0, @first.size, i)

  rows[i * (@first.size + checksum_size)..][..@first.size]
}

// Returns where the run of consecutive ids that begins at `start` ends.
pub fn end_of_run(ids: [Size], start: Size) -> Size {
  proved require start < ids.size
  claim start < result <= ids.size and every i in start..result { ids[i] == ids[start] + i - start }

  var end = start + 1
  while end < ids.size and ids[end] == ids[end - 1] + 1 { end += 1 }
  end
}

// How much output is gathered before it's handed over, where there's a choice.
pub const flush_size = 256 * 1024

// The rest are the terms that claims are stated in.

pub spec fn is_at_rest(writer: Writer) -> Bool { is_writing(writer, writer.output.size) }

// The output has whole records up to `start`, and the body of another after that.
pub spec fn is_writing(writer: Writer, start: Int) -> Bool {
  is_lined_up(writer, start)
    and are_noted(writer.global)
    and every record in writer.global.noted { is_at(writer.file, record.at, record.body) }
}

pub spec fn body_from(writer: Writer, start: Int) -> [u8] {
  between(writer.output.room, start, writer.output.size)
}

// The file has only grown, and the link leads to this body, whether or not it was there already.
pub spec fn has_added(writer: Writer, before: Writer, link: Link, body: [u8]) -> Bool {
  is_at_rest(writer)
    and before.file.is_prefix_of(writer.file)
    and is_link(link)
    and link.size == body.size
    and (link.size == 0 or is_at(writer.file, link.at, body))
}

pub spec fn is_link(link: Link) -> Bool { link.size > 0 or link == empty }

pub spec fn link_bytes(link: Link) -> [u8] {
  opaque
  if link.size > 0 { number_bytes(link.size) + number_bytes(link.at) } else { number_bytes(0) }
}

pub spec fn body_at(file: [u8], link: Link) -> [u8] { between(file, link.at, link.at + link.size) }

pub spec fn row_at(file: [u8], table: Table, i: Int) -> [u8] {
  row_in(file, table.first.at, table.first.size, i)
}

pub spec fn row_in(bytes: [u8], first: Int, size: Int, i: Int) -> [u8] {
  at = first + i * (size + checksum_size)
  between(bytes, at, at + size)
}

spec fn is_sealed(record: [u8], stamp: u32?, at: Int) -> Bool {
  end = record.size - checksum_size
  own_seal = if stamp is some(known) { seal(known, at) } else { 0 }
  end >= 0 and record.le32(end) == crc.crc32c(0, record[..end]) ^ own_seal
}

// A record that passes in one place is refused everywhere else in the first 4 GiB of its file, and
// in that same place of a file with another stamp.
pub proof fn record_passes_only_at_home(
  record: [u8],
  stamp: u32,
  at: Size,
  other_stamp: u32,
  other_at: Size,
) {
  require is_sealed(record, stamp, at)
  claim if other_at != at and max(at, other_at) < 1 << 32 { not is_sealed(record, stamp, other_at) }
  claim if other_stamp != stamp { not is_sealed(record, other_stamp, at) }

  seals_differ(
    crc.crc32c(0, record[..record.size - checksum_size]),
    stamp,
    at,
    other_stamp,
    other_at,
  )
}
