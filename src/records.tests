import system { FakeDisk }
import ./record_files { any_stamp, open_stamped, save_stamped }

with Fs, Disk, FileInfo, FileControl = FakeDisk.new()

type Scope = local | global | expected

fn Writer.add(edit self, body: [u8], scope: Scope) -> Link {
  if scope is :expected { return @add_global(body, @expect_global(body)) }

  start = @output.size
  @output.make_room(body.size)
  @output.put_bytes(body)
  if scope is :local { @end_local(start) } else { @end_global(start) }
}

// Writes the bodies, with a flush after each group, and checks that they all read back.
fn links_of(groups: [[List<u8>]], scope: Scope) -> List<Link> {
  var links = List<Link>(), body = List<u8>()
  save_stamped("cells", (edit writer, add) => {
    for group in groups {
      for item in group { links.push(writer.add(item, scope)) }
      writer.flush(add)
    }
  })

  var source = open_stamped("cells")
  for i, item in groups.flat_map(group => copy group) {
    read_record(edit source, links[i], edit body)
    expect body == item
  }

  expect source.bytes_read == 4 + links.filter(link => link != empty).sum(link => link.size + 4)
  links
}

test "identical records share a link, and global ones do so across a flush" (
  bodies: List<List<u8>>,
  scope: Scope,
) {
  links = links_of([(bodies + bodies)[..], bodies[..]], scope)
  for i, body in bodies {
    expect links[i + bodies.size] == links[i]
    expect (links[i + 2 * bodies.size] == links[i]) == (scope != :local or body.is_empty())
  }
}

test "records are still found once the index has grown" {
  bodies = List.filled_by(500, i => copy "{i}".bytes)
  links = links_of([bodies[..100], (bodies + bodies)[..]], each(Scope.all))
  expect links[100..600] == links[600..]
}

test "different records with the same checksum aren't shared" {
  // Any body that ends with its own checksum has the same one.
  bodies = ["noodles", "dumplings", "pancake"].map(text => {
    concat([text.bytes, crc.crc32c(0, text).le_bytes()[..]])
  })

  expect crc.crc32c(0, bodies[0]) == crc.crc32c(0, bodies[1])
  expect Set.of(links_of([(bodies + bodies)[..]], each(Scope.all))).size == 3
}

test "a flipped bit or a missing end is noticed" {
  link = links_of([[copy "noodles".bytes][..]], :local)[0]
  file = copy Fs.files["cells"]
  var body = List<u8>()
  for at in link.at..file.size {
    Fs.files["short"] = copy file[..at]
    Fs.files["cells"] = file
    Fs.files["cells"][at] ^= u8(1) << (at % 8)
    for path in ["short", "cells"] {
      var source = open_stamped("./{path}")
      expect read_record(edit source, link, edit body) fails Unreadable.damaged
    }
  }
}

test "a sound record is refused at any other offset, and under any other stamp" {
  link = links_of([[copy "noodles".bytes][..]], :local)[0]
  record = copy Fs.files["cells"][link.at..]
  expect checked(record, any_stamp, link.at) == "noodles".bytes

  step = each(1, 11, 4096, 1 << 31, 1 << 32, 1 << 40)
  expect checked(record, any_stamp, link.at + step) fails Unreadable.damaged
  expect checked(
    record,
    each(none, some(any_stamp - 1), some(u32(0))),
    link.at,
  ) fails Unreadable.damaged
}

test "a size of many gigabytes is refused before anything is allocated" {
  Fs.files["cells"] = [0; 99]
  var source = open_stamped("cells"), body = List<u8>()
  expect read_record(edit source, Link { at: 8, size: 1 << 50 }, edit body) fails Unreadable.damaged
}
