// Writes a file of checksummed records as a stream, storing identical ones once, and reads them.
import crc
import ./buffer { Buffer, read_number, word_size }
import ./source { Source, Unreadable }

pub const checksum_size = 4

// Where a record starts, and the size of its body. An empty body has no record, and is at 0.
pub data Link { at: Size, size: Size }

pub const empty = Link { at: 0, size: 0 }

// A record is written by putting its body in `output`, and then calling one of the `end` methods.
//
// To tell exactly whether a record has been written before, its body has to be kept. That would be
// the whole file. But most records are *local*: the caller knows that they can't come up again
// after the next `flush`. So they're only looked for in `output`, and the rest are also in `kept`.
pub type Writer {
  pub output: Buffer = Buffer {},
  flushed: Size,
  local: Index = Index {},   // Its places are offsets in the file.
  global: Index = Index {},  // Its places are in `kept`, counting from 1.
  kept: Buffer = Buffer {},  // Each record's offset and size, as numbers, and then its body.
}

// The signature is handed over at once, so that no record is at offset 0.
pub fn Writer.start<E>(signature: [u8], write: fn([u8]) fails E) -> Writer {
  require signature.size > 0

  write(signature)
  Writer { flushed: signature.size }
}

pub fn Writer.position(self) -> Size { @flushed + @output.size }

// Hands over the output so far.
pub fn Writer.flush<E>(edit self, write: fn([u8]) fails E) {
  write(@output.bytes())
  @flushed += @output.size
  @output.size = 0
  @local.count = 0
}

// Ends the record whose body began at `start` in the output, without looking for another like it.
pub inline fn Writer.end_unique(edit self, start: Size) -> Link {
  link = Link { at: @flushed + start, size: @output.size - start }
  checksum = crc.crc32c(0, @output.room[start..@output.size])
  @output.make_room(checksum_size)
  @output.put_field(checksum, checksum_size)
  link
}

// The same, but if such a local record is in the output already, it takes this one back.
pub inline fn Writer.end_local(edit self, start: Size) -> Link {
  if @output.size == start { return empty }

  link = @end_unique(start)
  record = @output.room[start..@output.size]
  checksum = record.load_le32(link.size)
  same = @local.find_or_add(checksum, link.at, oldest: @flushed, at => {
    @output.room[at - @flushed..start].starts_with(record)
  })

  at = same else return link
  @output.size = start
  Link { at, size: link.size }
}

// The same, for a record that may come up anywhere in the file.
pub inline fn Writer.end_global(edit self, start: Size) -> Link {
  if @output.size == start { return empty }

  link = @end_unique(start)
  body = @output.room[start..start + link.size]
  checksum = @output.room.load_le32(start + link.size)
  var at = link.at
  same = @global.find_or_add(checksum, @kept.size + 1, oldest: 1, place => {
    (kept_at, kept_body) = kept_record(@kept, place - 1)
    at = kept_at
    kept_body == body
  })

  if same is not none {
    @output.size = start
    return Link { at, size: link.size }
  }

  @kept.make_room(2 * word_size + body.size)
  @kept.put_number(link.at)
  @kept.put_number(link.size)
  @kept.put_bytes(body)
  link
}

inline fn kept_record(kept: Buffer, place: Size) -> (Size, [u8]) {
  var next = place
  (at, size) = (kept.number_at(edit next), kept.number_at(edit next))
  (at, kept.room[next..next + size])
}

// A hash table of places. Each slot has a place, below the top bits of its record's checksum. A
// slot whose place is too old counts as free, so that the table never has to be cleared.
type Index { slots: List<u64> = [], count: Int = 0 }

const place_bits = 40
const place_mask = (u64(1) << place_bits) - 1

// Returns the place of the same record. If there's none, it adds this one's.
inline fn Index.find_or_add(
  edit self,
  checksum: u32,
  place: Size,
  oldest: Size,
  is_same: fn(Size) -> Bool,
) -> Size? {
  require place <= place_mask

  if 4 * @count >= 3 * @slots.size { @grow(oldest) }
  entry = (u64(checksum >> 8) << place_bits) | u64(place)
  var i = home(entry, @slots.size)
  while Int(@slots[i] & place_mask) >= oldest {
    slot = @slots[i]
    if slot ^ entry <= place_mask and is_same(Int(slot & place_mask)) {
      return Int(slot & place_mask)
    }

    i = (i + 1) & (@slots.size - 1)
  }

  @slots[i] = entry
  @count += 1
  none
}

fn Index.grow(edit self, oldest: Size) {
  var slots = List.filled(max(2 * @slots.size, 256), u64(0))
  for slot in @slots {
    if Int(slot & place_mask) < oldest { continue }

    var i = home(slot, slots.size)
    while slots[i] != 0 { i = (i + 1) & (slots.size - 1) }
    slots[i] = slot
  }

  @slots = slots
}

inline fn home(slot: u64, slot_count: Size) -> Int {
  Int((slot & ~place_mask).mul_high(u64(slot_count)))
}

// Makes `body` that of the record. It reads the record's own bytes, once, and no others.
pub fn read_record(edit source: Source, link: Link, edit body: List<u8>) {
  body.clear()
  if link.size == 0 { return }

  source.read(link.at, link.size + checksum_size, edit body)
  body.truncate(checked(body).size)
}

// Returns a record's body, if its checksum is right.
pub fn checked(record: [u8]) -> [u8] {
  end = record.size - checksum_size
  checksum = record.le32(end) else fail Unreadable.damaged
  if checksum != crc.crc32c(0, record[..end]) { fail Unreadable.damaged }

  record[..end]
}

pub inline fn put_link(edit buffer: Buffer, link: Link) {
  buffer.put_number(link.size)
  if link.size > 0 { buffer.put_number(link.at) }
}

pub fn read_link(bytes: [u8], edit at: Size) -> Link {
  size = read_size(bytes, edit at)
  if size == 0 { empty } else { Link { at: read_size(bytes, edit at), size } }
}

pub fn read_size(bytes: [u8], edit at: Size) -> Size {
  Size.of(read_number(bytes, edit at)) else fail Unreadable.damaged
}

// Records of one size, one after another, so that each is found by its index.
pub data Table { first: Link, count: Size }

// Calls `visit` with the bodies of the records from `start` up to `end`, which take one read.
pub fn Table.read<E>(
  self,
  edit source: Source,
  start: Size,
  end: Int,
  edit scratch: List<u8>,
  visit: fn(edit Source, [u8]) fails E | Unreadable,
) {
  size = @first.size + checksum_size
  if not start <= end <= @count <= source.size / size { fail Unreadable.damaged }

  scratch.clear()
  source.read(@first.at + start * size, (end - start) * size, edit scratch)
  for record in scratch.chunks(size) { visit(edit source, checked(record)) }
}

// Returns where the run of consecutive ids that begins at `start` ends.
pub fn end_of_run(ids: [Size], start: Size) -> Size {
  var end = start + 1
  while end < ids.size and ids[end] == ids[end - 1] + 1 { end += 1 }
  end
}

// How much output is gathered before it's handed over, where there's a choice.
pub const flush_size = 256 * 1024
