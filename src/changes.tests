fn shown(before: [Text], after: [Text]) -> List<Text> {
  between(before, after).map(change => "{change.kind.sign}{change.name}")
}

test "gains and losses are sorted together, by their names' bytes" {
  expect shown(["Luigi's", "Wok", "bao", "é"], ["Bao", "Wok", "Wok 2", "z"])
    == ["+Bao", "-Luigi's", "+Wok 2", "-bao", "+z", "-é"]
}

test "either list can be empty" {
  expect shown([], []).is_empty()
  expect shown([], ["A", "B"]) == ["+A", "+B"] and shown(["A", "B"], []) == ["-A", "-B"]
}

test "the old names, with the gains and without the losses, are the new ones" (
  only_before: Set<Text>,
  only_after: Set<Text>,
  both: Set<Text>,
) {
  (before, after) =
    (only_before.union(both).keys().sorted(), only_after.union(both).keys().sorted())
  var names = Set.of(before)
  for change in between(before, after) {
    expect names.has(change.name) == (change.kind == :lost)
    if change.kind == :gained { names.add(change.name) } else { _ = names.swap_remove(change.name) }
  }

  expect names == Set.of(after)
}
