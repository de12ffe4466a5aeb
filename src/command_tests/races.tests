// Commands that run at once, and other programs that write to a compile's files.
import io
import server/scenarios {
  CommandResult, check_concurrent, read_file, read_file_bytes, remove_file, run_command, write_file,
}
import ./helpers/kept_town {
  copies_in, earlier_contents, narrow_file_size, narrow_summary, narrow_town, old_contents,
  with_kept_town,
}
import ./helpers/other_program { as_other_program, most_operations, run_interrupted }
import ./helpers/town { contents_of, failure, old_town, town, with_town }

table Concurrent | arguments: Str {
  compile_fine   | "compile zones -o cells --max-edges 4"
  compile_coarse | "compile zones -o cells --max-edges 8"
  lookup         | "lookup cells 30 30"
}

test "two commands at once act as if one ran after the other" (
  first: Concurrent,
  second: Concurrent,
) with scenarios {
  with_town(() => check_concurrent(first.arguments, second.arguments))
}

test "compiles that keep at once act as if one ran after the other" with scenarios {
  second = each(
    "compile zones -o cells --max-edges 2 --keep old",
    "compile zones -o cells --max-edges 2 --keep other",
    "lookup cells 90 10",
    "lookup old 90 10",
  )
  with_kept_town(() => check_concurrent("compile zones -o cells --keep old", second))
}

test "a file that another compile saves before the copy ends is the one that's kept"
    with scenarios {
  set_time_limit(120s)
  operation = each(1..=most_operations)
  with_kept_town(() => {
    original = read_file_bytes("cells")
    result = run_interrupted("compile zones -o cells --keep old", operation, () => {
      if read_file("old") == earlier_contents {
        expect run_command("compile zones -o cells --max-edges 2").exit_code == 0
        write_file("meanwhile", contents_of("cells"))
      }
    })

    expect result == CommandResult { stdout: "{narrow_summary}kept the old file as old\n" }
    expect read_file_bytes("old") == (read_file_bytes("meanwhile") else original)
    expect read_file_bytes("cells")?.size == narrow_file_size
  })
}

const has_changed = "it has changed since it was read"

type Write = emptied | cut | extended | overwritten

// Returns what the file then holds.
fn write_in_place(path: Path, write: Write) -> List<u8> {
  as_other_program(() => {
    file = io.open_to_write(path, create: false, durable: false)
    match write {
      :emptied => file.resize(0)
      :cut => file.resize(file.size() - 4)
      :extended => file.add("\nrestaurant Late\noutline 0,0 9,0 0,9\n")
      :overwritten => file.write_at(11, "X")
    }
  })

  contents_of(path.display())
}

// The output and OLD.
fn both_files() -> (List<u8>?, List<u8>?) { (read_file_bytes("cells"), read_file_bytes("old")) }

// The comment makes them three pieces long.
fn long_zones() -> Text { "{town}\n#{" ".repeat(300_000)}\n{narrow_town}" }

// Compiles these zones over the same two files each time.
fn compile_afresh(
  zones: [u8],
  options: Str,
  n: Int,
  meanwhile: concurrent fn(),
) -> (CommandResult, (List<u8>?, List<u8>?)) {
  write_file("zones", zones)
  write_file("cells", old_contents)
  write_file("old", earlier_contents)
  (run_interrupted("compile zones -o cells {options}", n, meanwhile), both_files())
}

test "zones that are emptied while they're read don't replace the map" with scenarios {
  with_town(() => {
    results = List.filled_by(most_operations, i => {
      write_file("zones", town)
      run_interrupted("compile zones -o cells", i + 1, () => write_file("zones", ""))
    })

    expect results.has(failure(2, "zones: {has_changed}"))
  })
}

test "any write to the zones comes before they're read, or after, or stops the compile"
    with scenarios {
  set_time_limit(120s)
  (write, options) = (each(Write.all), each("", "--keep old"))
  zones = long_zones()
  with_town(() => {
    as_they_were = compile_afresh(zones, options, most_operations, () => {})
    as_written = compile_afresh(write_in_place("zones", write), options, most_operations, () => {})
    var stages = List.filled_by(most_operations, i => {
      outcome = compile_afresh(zones, options, i + 1, () => { _ = write_in_place("zones", write) })
      if outcome == as_written { return "before" }
      if outcome == as_they_were { return "after" }

      expect outcome.0 == failure(2, "zones: {has_changed}")
      expect read_file("cells") == old_contents and read_file("old") == earlier_contents
      "during"
    })

    expect stages.count(stage => stage == "during") > 3  // That's each piece, and the end.
    stages.dedup()
    expect stages == ["before", "during", "after"]
  })
}

test "zones that are replaced by a rename are compiled as one whole version" with scenarios {
  set_time_limit(120s)
  zones = long_zones()
  with_town(() => {
    versions = [zones, old_town].map(text => compile_afresh(text, "", most_operations, () => {}))
    for n in 1..=most_operations {
      outcome =
        compile_afresh(zones, "", n, () => as_other_program(() => io.save("zones", old_town)))
      expect versions.has(outcome)
    }
  })
}

test "an output that grows during its copy is neither kept nor replaced" with scenarios {
  operation = each(1..=most_operations)
  with_kept_town(() => {
    write_file("archive/old", earlier_contents)
    result = run_interrupted("compile zones -o cells --keep archive/old", operation, () => {
      if copies_in("archive").any(copied => copied.size == 0) {
        write_file("written", write_in_place("cells", :extended))
      }
    })

    if read_file_bytes("written") is some(written) {
      expect result == failure(2, "cells: {has_changed}")
      expect read_file_bytes("cells") == written and read_file("archive/old") == earlier_contents
    }
  })
}

test "any write to the output is kept, or stops the compile, unless it's in the last instant"
    with scenarios {
  set_time_limit(120s)
  write = each(Write.all)
  with_kept_town(() => {
    (done, (new_file, old_file)) = compile_afresh(town, "--keep old", most_operations, () => {})
    var stages = List.filled_by(most_operations, i => {
      remove_file("written")
      (result, (out, kept)) = compile_afresh(town, "--keep old", i + 1, () => {
        if read_file("cells") == old_contents {
          write_file("written", write_in_place("cells", write))
        }
      })

      written = read_file_bytes("written")
      if result == done {
        expect out == new_file and (kept == written or kept == old_file)
        return if written is none { "after" } else if kept == written { "kept" } else { "missed" }
      }

      expect result == failure(2, "cells: {has_changed}") and out == written
      if kept == old_file { return "stopped after the copy" }

      expect read_file("old") == earlier_contents
      "stopped in the copy"
    })

    // After its last look at the file, it checks the name, closes OLD's folder, looks at the draft
    // and renames that.
    expect stages.count(stage => stage == "missed") <= 4
    stages.dedup()
    expect stages == ["kept", "stopped in the copy", "stopped after the copy", "missed", "after"]
  })
}
