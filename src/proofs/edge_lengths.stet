// Why the average edge is no longer than the longest.
part of edge_lengths

pub proof fn average_is_at_most_the_longest(atlas: Atlas, longest: Int) {
  require has_no_edge_over(atlas, longest)
  claim total_length(atlas) <= longest * edge_count(atlas)

  shapes = range_list(0, atlas.shapes.size)
  prove every shape in shapes { length_in(atlas, shape) <= longest * count_in(atlas, shape) } by {
    rings_are_bounded(outlines_of(atlas, shape), longest)
  }

  sum_is_bounded(shapes, longest, shape => length_in(atlas, shape), shape => count_in(atlas, shape))
}

proof fn rings_are_bounded(rings: [List<Point>], longest: Int) {
  require every ring in rings {
    every edge in edges_along(ring) { length_of(edge) <= longest }
  }

  claim rings.sum(ring => edges_along(ring).sum(length_of))
    <= longest * rings.sum(ring => edges_along(ring).size)

  sum_is_bounded(
    rings,
    longest,
    ring => edges_along(ring).sum(length_of),
    ring => edges_along(ring).size,
  )
}

proof fn sum_is_bounded<T: Exact>(
  items: [T],
  longest: Int,
  length: fn(T) -> Int,
  count: fn(T) -> Int,
) {
  require every item in items { length(item) <= longest * count(item) }
  claim items.sum(length) <= longest * items.sum(count)
}
