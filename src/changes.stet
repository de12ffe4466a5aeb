// Compares the restaurants that serve an address in two cell files.
import ./name_table { is_rising }

pub table Kind | sign: Str {
  gained       | "+"
  lost         | "-"
}

pub data Change { kind: Kind, name: Text }

// Both lists have to be sorted, with no repeats, and then the changes are too.
pub fn between(before: [Text], after: [Text]) -> List<Change> {
  spec olds = bytes_of(before)
  spec news = bytes_of(after)
  spec are_sorted = is_rising(olds) and is_rising(news)
  claim if are_sorted { are_changes(result, olds, news) }

  var changes = List<Change>(), i: Size = 0, j: Size = 0
  while i < before.size or j < after.size {
    invariant i <= before.size and j <= after.size

    // All that has been passed, in either list, comes before all that's left in both.
    invariant if are_sorted {
      every done in olds[..i] + news[..j] {
        (i == before.size or done < olds[i]) and (j == after.size or done < news[j])
      }
    }

    invariant if are_sorted { are_changes(changes, olds[..i], news[..j]) }

    if j == after.size or (i < before.size and before[i] < after[j]) {
      changes.push(Change { kind: :lost, name: before[i] })
      i += 1
    } else if i == before.size or after[j] < before[i] {
      changes.push(Change { kind: :gained, name: after[j] })
      j += 1
    } else {
      (i, j) = (i + 1, j + 1)
    }
  }

  changes
}

// The rest are the terms that claims are stated in.

// Just the names that only one list has, each once and in order, and marked rightly.
pub spec fn are_changes(changes: [Change], before: [List<u8>], after: [List<u8>]) -> Bool {
  is_rising(changes.map(change => change.name.bytes)) and every name: List<u8> {
    has_change(changes, :gained, name) == (after.has(name) and not before.has(name))
      and has_change(changes, :lost, name) == (before.has(name) and not after.has(name))
  }
}

pub spec fn has_change(changes: [Change], kind: Kind, name: [u8]) -> Bool {
  any change in changes { change.kind == kind and change.name.bytes == name }
}

spec fn bytes_of(names: [Text]) -> [List<u8>] { names.map(name => name.bytes) }
