import system { FakeDisk }
import ./atlas_text
import ./record_files { open_stamped, save_stamped }
import ./samples
import ./zone_text

with Fs, Disk, FileInfo, FileControl = FakeDisk.new()

fn save_table(atlas: Atlas) -> VertexTable {
  save_stamped("cells", (edit writer, add) => write(edit writer, atlas, add))
}

test "every shape's edges read back" (_seed: u8) {
  text = samples.any_map()
  atlas = atlas_text.parse(text)
  table = save_table(atlas)

  var source = open_stamped("cells"), edges = List<Size>()
  for ring in atlas.shapes.flat_map(shape => copy atlas.rings[shape.rings.start..shape.rings.end]) {
    for edge in ring.vertices.start..ring.vertices.end - 1 { edges.push(edge) }
  }

  listed = table.read_edges(edit source, edges, List.filled(edges.size, u8(0)))
  shapes = listed.chunks_by(it => it.ring >> table.ring_bits)
  found = shapes.map(shape => shape.chunks_by(it => it.ring).map(ring => ring.map(it => it.edge)))
  zones = zone_text.parse(text)
  expected = zones.map(zone => ([zone.outline] + zone.holes).map(ring => ring.edges()))
  expect Set.of(found) == Set.of(expected)
  expect shapes.map(shape => shape[0].ring >> table.ring_bits)
    == List.filled_by(atlas.shapes.size, i => i)
}

const park = "restaurant A\noutline 0,0 9,0 0,9\nhole 1,1 2,1 1,2"

test "a hole that's listed without its outline is inside it" {
  table = save_table(atlas_text.parse(park))
  var source = open_stamped("cells")
  edge = Edge { from: Point { x: 1, y: 1 }, to: Point { x: 2, y: 1 } }
  listed = table.read_edges(edit source, [4], [1])
  expect listed == [ListedEdge { ring: 1, index: 4, edge, is_blocking: true }]

  // The corner is in the hole, and these points are on the edge, across it and on the corner's
  // side.
  for (y, expected) in [(1, 1), (0, 1), (2, 0)] {
    var shapes = List<Size>()
    listed_edges.add_serving_shapes(
      listed,
      table.ring_bits,
      Point { x: 1, y: 2 },
      Point { x: 1, y },
      edit shapes,
    )
    expect shapes.size == expected
  }
}

test "an edge between two rings, past the last or with no corner bit is refused" {
  table = save_table(atlas_text.parse(park))
  var source = open_stamped("cells")
  expect table.read_edges(edit source, [each(3, 7, 8)], [0]) fails Unreadable.damaged
  expect table.read_edges(edit source, [0], []) fails Unreadable.damaged
}
