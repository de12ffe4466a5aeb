import sim
import ./atlas_text
import ./first_format/cells { Cell }
import ./models/dividing
import ./samples
import ./zone_text

// An edge that counts toward a square, with whether its ring blocks the corner.
data Kept { name: Text, is_hole: Bool, edge: Edge, is_blocking: Bool }

fn kept_by_cell(cell: Cell, names: [Text]) -> List<Kept> {
  var kept = List<Kept>()
  for zone in cell.crossing {
    for place, piece in [zone.outline] + zone.holes {
      (name, is_hole) = (names[zone.restaurant], place > 0)
      is_blocking = piece.encloses_corner == is_hole
      for edge in piece.edges { kept.push(Kept { name, is_hole, edge, is_blocking }) }
    }
  }

  kept
}

fn names_of(run: Run, atlas: Atlas) -> List<Text> {
  atlas.shapes[run.shape(atlas.ring_bits)].restaurants.map(id => atlas.names[id])
}

fn kept_by_patch(patch: Patch, quarter: Quarter, atlas: Atlas) -> List<Kept> {
  var kept = List<Kept>()
  for (at, is_blocking) in patch.kept(quarter) {
    run = patch.runs[at]
    is_hole = Int(run.tag >> 1) % (1 << atlas.ring_bits) > 0
    for name in names_of(run, atlas) {
      for first in run.first()..run.first() + run.count() {
        kept.push(Kept { name, is_hole, edge: atlas.vertices.edge(first), is_blocking })
      }
    }
  }

  kept
}

fn tally(items: [Kept]) -> Map<Kept, Int> {
  var counts = Map<Kept, Int>()
  for item in items { counts.increment(item) }
  counts
}

test "all the way down, each quarter has the edges and the covering zones of its cell" (_seed: u8) {
  set_time_limit(120s)
  text = samples.any_map()
  (zones, atlas) = (zone_text.parse(text), atlas_text.parse(text))
  names: List<Text> = zones.map(zone => zone.restaurant)
  var cell = dividing.map_cell(zones, List.filled_by(zones.size, i => i))
  var patch = Patch.around_map(atlas, cell.square), quarter: Quarter = 0, spare = Patch.new()
  expect tally(kept_by_patch(patch, 0, atlas)) == tally(kept_by_cell(cell, names))

  while cell.square.width > 1 and not cell.crossing.is_empty() {
    spare.divide(atlas, patch, quarter, cell.square)
    swap(edit patch, edit spare)
    parts = [0, 1, 2, 3].map(q => dividing.quarter_of(cell, q))
    for q, part in parts {
      expect tally(kept_by_patch(patch, q, atlas)) == tally(kept_by_cell(part, names))
      expect patch.has_more_edges(atlas, q, part.square, dividing.edge_count(part) - 1)
      expect not patch.has_more_edges(atlas, q, part.square, dividing.edge_count(part))

      var covering = List<Text>()
      for (at, _) in patch.covering(q) { covering.append(names_of(patch.runs[at], atlas)) }
      expect covering.sorted() == part.covering[cell.covering.size..].map(i => names[i]).sorted()
    }

    quarter = Sim.below(4)
    if parts[quarter].crossing.is_empty() {
      quarter = parts.find_max_by(part => dividing.edge_count(part)) else 0
    }

    cell = parts[quarter]
  }
}
