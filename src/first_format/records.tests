import system { FakeDisk }
import /src/models/encoding { Writer }

with Fs, Disk, FileInfo, FileControl = FakeDisk.new()

fn file_with(body: [u8]) -> List<u8> {
  var writer = Writer.new()
  link = writer.add(body)
  writer.finish(link)
}

fn first_record(file: [u8]) -> List<u8> {
  Fs.files["cells"] = copy file
  var source = Source.open("cells")
  if source.read_signature() != signature.bytes { fail Unreadable.wrong_kind }

  start = read_start(edit source)
  read_record(edit source, start)
}

test "records read back, and only identical ones share a link" (bodies: List<List<u8>>) {
  var writer = Writer.new(), links = List<Link>()
  for body in bodies + bodies { links.push(writer.add(body)) }
  Fs.files["cells"] = writer.finish(0)

  var source = Source.open("cells")
  for i, body in bodies {
    expect read_record(edit source, links[i]) == body
    expect links[i + bodies.size] == links[i]
  }
}

test "a record that's added again takes no more room" {
  var writer = Writer.new()
  link = writer.add("noodles")
  _ = writer.add("noodles")
  expect writer.finish(link) == file_with("noodles")
}

test "reading a record costs its own bytes and no more" {
  body = List.filled(each(0, 1, 127, 128, 20_000), u8(7))
  var writer = Writer.new()
  link = writer.add(body)
  next = writer.add("the next record")
  Fs.files["cells"] = writer.finish(link)

  var source = Source.open("cells")
  expect source.read_signature() == signature.bytes and read_start(edit source) == link
  expect read_record(edit source, link) == body
  expect source.bytes_read == next
}

test "a flipped bit or a missing end is noticed" {
  file = file_with("noodles")
  for at in signature.size..file.size {
    expect first_record(file[..at]) fails Unreadable.damaged
    for bit in 0..8 {
      var flipped = copy file
      flipped[at] ^= u8(1) << bit
      expect first_record(flipped) fails Unreadable.damaged
    }
  }
}

test "a size of many gigabytes is refused before anything is allocated" {
  var file = file_with("noodles")
  file[header_size..header_size + 5].copy_from([0xff, 0xff, 0xff, 0xff, 0x7f])
  expect first_record(file) fails Unreadable.damaged
}

test "another kind of file isn't called damaged" {
  other = each("", "ZCELL", "restaurant A\noutline 0,0 1,0 0,1\n")
  expect first_record(other) fails Unreadable.wrong_kind
}
