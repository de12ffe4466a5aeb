import system { FakeDisk }
import /src/geometry { Square }
import /src/limits { Limits }
import /src/lookup { Answer, look_up }
import /src/models/encoding
import /src/models/model { Sketch }
import /src/models/plain_compiler
import /src/zone_text

with Fs, Disk, FileInfo, FileControl = FakeDisk.new()

type FewEdges = Int where 0 <= it <= 12
type SmallSize = Int where 1 <= it <= 17
type Sketches = List<Sketch> where it.size <= 6

const town = """
  restaurant Wok
  outline 0,0 15,0 15,15 0,15
  hole 2,2 5,2 5,5 2,5
  restaurant Deli
  outline 0,0 15,0 0,15
  outline 0,0 9,9 0,9
  """

fn compile(text: Str, max_edges: Size, min_size: Int) -> plain_compiler.Compiled {
  plain_compiler.compile(zone_text.parse(text), Limits { max_edges, min_size })
}

test "whatever the limits, a file gives the model's answers" (
  sketches: Sketches,
  max_edges: FewEdges,
  min_size: SmallSize,
) {
  set_time_limit(120s)
  zones = model.zones_of(sketches)
  Fs.files["cells"] = plain_compiler.compile(zones, Limits { max_edges, min_size }).file
  for point in model.all_points() {
    expect look_up("cells", point).restaurants.list() == model.names_at(zones, point)
  }
}

test "a restaurant is named once, even where its zones overlap" {
  Fs.files["cells"] = compile(town, each(0, 99), 1).file
  expect look_up("cells", Point { x: 1, y: 6 }).restaurants.list() == ["Deli", "Wok"]
}

test "dividing stops at either limit" {
  box = "restaurant A\noutline 0,0 15,0 15,15 0,15"
  expect compile(box, 4, 1).undivided_squares == 1
  expect compile(box, 3, 1).undivided_squares == 4
  expect compile(box, 0, 16).undivided_squares == 1
  expect compile(box, 0, 8).undivided_squares == 4
  expect compile(box, 0, 7).undivided_squares == 16
  expect compile(box, 1, 1).undivided_squares == 4 * (3 + 3 + 4)  // Only the corners are divided.
}

test "thousands of squares with the same lists make a small file" {
  compiled = compile("restaurant A\noutline 0,0 1023,0 1023,1023 0,1023", 0, 1)
  expect compiled.undivided_squares > 10_000 and compiled.file.size < 2000
}

fn answer_unless_refused(address: Point) -> Answer? {
  look_up("cells", address) catch Unreadable(_) { return none }
}

test "a damaged byte is refused if it's among those counted as read, and harmless if not" {
  file = compile(town, 2, 2).file
  address = Point { x: each(1, 3, 14, 99), y: 4 }
  Fs.files["cells"] = file
  answer = look_up("cells", address)

  var refusals = 0
  for at in 0..file.size {
    Fs.files["cells"][at] ^= 0x10
    if answer_unless_refused(address) is some(given) {
      expect given == answer
    } else {
      refusals += 1
    }

    Fs.files["cells"][at] ^= 0x10
  }

  expect refusals == answer.bytes_read and answer.bytes_read < file.size / 3
}

test "links that go in a circle are refused" {
  var writer = encoding.Writer.new()
  root = writer.add(encoding.encode_square(:divided([20; 4])))
  expect root == 20

  square = Square { corner: Point { x: 0, y: 0 }, width: 1024 }
  start = writer.add(encoding.encode_map(MapBody { square, root }))
  Fs.files["cells"] = writer.finish(start)
  expect look_up("cells", Point { x: 5, y: 5 }) fails Unreadable.damaged
}
