import sim

data Mark { ring: Int, shape: Int, touches: Bool, flips: Bool }

// Some groups are single edges, and others are longer than a block.
fn any_marks() -> List<Mark> {
  (ring_odds, touch_odds) = (sim.one_of([1, 3, 150]), sim.one_of([2, 5, 200]))
  var ring = 0, shape = 0
  List.filled_by(Sim.below(200), _ => {
    if Sim.below(ring_odds) == 0 { (ring, shape) = (ring + 1, shape + Sim.below(2)) }
    Mark { ring, shape, touches: Sim.below(touch_odds) == 0, flips: Sim.below(2) == 0 }
  })
}

fn has(mask: u64, i: Int) -> Bool { (mask >> (i % 64)) & 1 == 1 }

test "settling blocks gives what the rules do for one edge at a time" (lane: u8) {
  (marks, q) = (any_marks(), Int(lane) % 4)
  empty = Block { same_ring: 0, same_shape: 0, kept: [0; 4], blocking: [0; 4], covering: [0; 4] }
  var blocks = List.filled(marks.size.ceil_div(64), empty)
  for i, mark in marks {
    (bit, follows) = (u64(1) << (i % 64), i > 0)
    edit block = blocks[i / 64]
    if follows and marks[i - 1].ring == mark.ring { block.same_ring |= bit }
    if follows and marks[i - 1].shape == mark.shape { block.same_shape |= bit }
    if mark.touches { block.kept[q] |= bit }
    if mark.flips { block.blocking[q] |= bit }
    block.covering[q] |= bit
  }

  settle(edit blocks)

  var blocking = Set<Int>(), shut_out = Set<Int>(), crossing = Set<Int>()
  for ring in marks.chunks_by(mark => mark.ring) {
    (is_touching, is_blocking) = (ring.any(it => it.touches), ring.count(it => it.flips) % 2 == 1)
    if is_blocking { blocking.add(ring[0].ring) }
    if is_blocking and not is_touching { shut_out.add(ring[0].shape) }
    if is_touching { crossing.add(ring[0].shape) }
  }

  for i, mark in marks {
    block = blocks[i / 64]
    is_last = marks.get(i + 1)?.shape != mark.shape
    expect has(block.blocking[q], i) == blocking.has(mark.ring)
    expect has(block.kept[q], i) == (mark.touches and not shut_out.has(mark.shape))
    expect has(block.covering[q], i)
      == (is_last and not shut_out.has(mark.shape) and not crossing.has(mark.shape))
  }
}
