// src/lookup.tests has the tests that this format shares with the current one.
import system { FakeDisk }
import /src/geometry { Square }
import /src/lookup { look_up }
import /src/models/encoding

with Fs, Disk, FileInfo, FileControl = FakeDisk.new()

test "a square that's its own quarter is refused" {
  var writer = encoding.Writer.new()
  root = writer.add(encoding.encode_square(:divided([20; 4])))
  expect root == 20

  square = Square { corner: Point { x: 0, y: 0 }, width: 1024 }
  start = writer.add(encoding.encode_map(MapBody { square, root }))
  Fs.files["cells"] = writer.finish(start)
  expect look_up("cells", Point { x: 5, y: 5 }) fails Unreadable.damaged
}
