// Generated maps that are large or odd enough to take each of the fast code's paths.
import sim
import ./geometry { highest_coordinate, lowest_coordinate }

// Each scale takes another path: vector lanes, edges that are out of their reach, large squares,
// vertices that take 16 bytes, and the whole grid.
const scales = [1, 1, 3, 1000, 4000, 1 << 27, 1 << 56]

// Returns the text of a map, in which rings and names are often repeated.
pub fn any_map() -> Text {
  scale = sim.one_of(scales)
  shift = sim.one_of([0, 13_200_000, lowest_coordinate, highest_coordinate - 31 * scale])
  rings = List.filled_by(1 + Sim.below(5), _ => any_ring(scale, min(shift, 1 << 56)))
  var text = ""
  for _ in 0..Sim.below(7) {
    name = sim.one_of(["A", "B", "Wok", "Café", "Deli 2", "Long name ".repeat(9)])
    text.add("restaurant {name}\noutline {rings[Sim.below(rings.size)]}\n")
    for _ in 0..sim.one_of([0, 0, 1, 3]) { text.add("hole {rings[Sim.below(rings.size)]}\n") }
  }

  if Sim.below(8) == 0 {
    text.add("restaurant Far\noutline {any_ring(scale, shift)}\n")
  }

  text
}

// A ring either jumps about, or wanders in short steps, which makes long runs of edges.
fn any_ring(scale: Int, shift: Int) -> Text {
  (count, stride) = sim.one_of([(4, 32), (5, 8), (9, 32), (70, 1), (300, 1)])
  jitter = sim.one_of([1, min(scale, 1000)])
  var x = Sim.below(31), y = Sim.below(31), points = List<Text>()
  for _ in 0..count {
    x = (x + Sim.below(2 * stride + 1) - stride).clamp(0, 30)
    y = (y + Sim.below(2 * stride + 1) - stride).clamp(0, 30)
    points.push("{shift + x * scale + Sim.below(jitter)},{shift + y * scale + Sim.below(jitter)}")
  }

  points.join(" ")
}
