// Why a link leads to its body, even when the record is shared.
part of records

spec fn is_lined_up(writer: Writer, start: Int) -> Bool {
  0 <= start <= writer.output.size <= writer.output.room.size
    and writer.file == writer.handed_over + writer.output.room[..start]
}

spec fn kept_bytes(record: Noted) -> [u8] {
  number_bytes(record.at) + number_bytes(record.body.size) + record.body
}

spec fn are_noted(globals: Globals) -> Bool {
  opaque
  globals.kept.size <= globals.kept.room.size
    and (every record in globals.noted {
      is_at(held(globals.kept), record.place, kept_bytes(record))
    })
    and every place in globals.index.places {
      any record in globals.noted { record.place == place }
    }
}

spec fn kept_at(kept: [u8], place: Int) -> (Int, [u8]) {
  second = number_end(kept, place)
  start = number_end(kept, second)
  (number_in(kept, place), between(kept, start, start + number_in(kept, second)))
}

proof fn noted_reads_back(kept: Buffer, record: Noted) {
  require is_at(held(kept), record.place, kept_bytes(record))
  claim kept_at(kept.room, record.place) == (record.at, record.body)

  buffer.number_reads_back(kept.room, record.place, record.at)
  buffer.number_reads_back(kept.room, number_end(kept.room, record.place), record.body.size)
}

proof fn link_reads_back(bytes: [u8], at: Int, link: Link) {
  require is_at(bytes, at, link_bytes(link))

  spec second = number_end(bytes, at)
  claim number_in(bytes, at) == link.size
  claim if link.size > 0 { number_in(bytes, second) == link.at }
  claim at + link_bytes(link).size == if link.size > 0 { number_end(bytes, second) } else { second }

  buffer.number_reads_back(bytes, at, link.size)
  if link.size > 0 { buffer.number_reads_back(bytes, second, link.at) }
}

pub proof fn record_is_found(file: [u8], whole: [u8], link: Link, body: [u8]) {
  require file.is_prefix_of(whole),
    link.size == body.size,
    link.size == 0 or is_at(file, link.at, body)
  claim body_at(whole, link) == body
}

proof fn seals_differ(checksum: u32, stamp: u32, at: Size, other_stamp: u32, other_at: Size) {
  spec stored = checksum ^ seal(stamp, at)
  claim if other_at != at and max(at, other_at) < 1 << 32 {
    stored != checksum ^ seal(stamp, other_at)
  }

  claim if other_stamp != stamp { stored != checksum ^ seal(other_stamp, at) }

  xor_keeps_apart(checksum, seal(stamp, at), seal(stamp, other_at))
  xor_keeps_apart(checksum, seal(stamp, at), seal(other_stamp, at))
}

proof fn xor_keeps_apart(checksum: u32, one: u32, other: u32) {
  claim if one != other { checksum ^ one != checksum ^ other } by bits
}
