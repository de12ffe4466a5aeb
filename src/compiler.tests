import sim
import ./atlas_text
import ./models/plain_compiler
import ./samples
import ./zone_text

// The far zone makes the map wide, so that it's usually the edges which decide the size.
test "the default minimum size is the plain compiler's" (_seed: u8) {
  far = sim.one_of([0, 1 << 20, 1 << 40, geometry.lowest_coordinate])
  text = samples.any_map() + "restaurant Abroad\noutline {far},0 {far + 9},0 {far},9\n"
  expect default_min_size(atlas_text.parse(text))
    == plain_compiler.default_min_size(zone_text.parse(text))
}
