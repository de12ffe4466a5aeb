// A square is divided while it has more than `max_edges` edges, and is wider than `min_size`.
pub data Limits { max_edges: Int, min_size: Int } where max_edges >= 0, min_size >= 1
