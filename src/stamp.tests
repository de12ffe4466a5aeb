import ./atlas_text

const town =
  "restaurant A\noutline 0,0 9,0 0,9\nhole 1,1 2,1 1,2\nrestaurant B\noutline 0,0 9,0 5,5\n"

const town_limits = Limits { max_edges: 2, min_size: 3 }

fn stamp_of(text: Str) -> u32 { of(atlas_text.parse(text), town_limits) }

test "any change to the zones or the limits changes the stamp" {
  atlas = atlas_text.parse(town)
  stamps = [
    stamp_of(town),
    stamp_of(town.replace("B", "C")),
    stamp_of(town.replace("B", "A")),
    stamp_of(town.replace("5,5", "4,5")),
    stamp_of(town.replace("5,5", "5,4")),
    stamp_of(town.replace("1,2", "1,3")),
    stamp_of(town.replace("hole", "outline")),
    stamp_of(town + "restaurant A\noutline 0,0 9,0 5,5"),
    stamp_of(town + "restaurant B\noutline 0,0 9,0 5,5"),
    of(atlas, Limits { ..town_limits, max_edges: 3 }),
    of(atlas, Limits { ..town_limits, min_size: 2 }),
  ]

  expect Set.of(stamps).size == stamps.size
}

test "so does a change to any vertex of a long ring" {
  stamps = List.filled_by(300, moved => {
    points = List.filled_by(300, i => "{i},{Int(i == moved)}")
    stamp_of("restaurant A\noutline {points.join(" ")}")
  })

  expect Set.of(stamps).size == stamps.size
}

test "comments, spaces and line endings don't change it" {
  expect stamp_of("# Today\n" + town.replace("\n", " \r\n\n")) == stamp_of(town)
}
