test "each place is found again until it's cleared, however many checksums are alike" {
  // These fill the last group and go on around the end, share a tag, or are spread out.
  step: u32 = each(0, 1, 0x100, 0x9e37_79b9)
  var index = Index.new()
  for _ in 0..2 {
    for place in 0..200 {
      expect index.find_or_add(~(u32(place) *% step), place, other => other == place) is none
    }

    for place in 0..200 {
      expect index.find_or_add(~(u32(place) *% step), 999, other => other == place) == place
    }

    index.clear()
  }
}
