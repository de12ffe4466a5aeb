// A compile with --keep, during which the output's name comes to lead somewhere else.
import io
import server/scenarios { CommandResult, main_host, read_file, write_file }
import /src/main { with_files }
import ./helpers/kept_town {
  earlier_contents, narrow_file_size, narrow_summary, narrow_town, with_kept_town,
}
import ./helpers/other_program { as_other_program, most_operations, point_link, run_interrupted }

test "if the output's link is switched, the file that's replaced is the one that's kept"
    with scenarios {
  operation = each(1..=most_operations)
  with_kept_town(() => {
    write_file("a", "ONE")
    write_file("b", "TWO")
    point_link("link", "a")
    result =
      run_interrupted("compile zones -o link --keep old", operation, () => point_link("link", "b"))
    expect result.exit_code == 0
    expect read_file("old") == if read_file("a") == "ONE" { "TWO" } else { "ONE" }
  })
}

// Each changes where current/link leads, which is at first r1/cells.
type Switch =
  | link_to_other_file
  | link_to_nothing
  | link_to_old
  | link_to_zones
  | folder_to_other_file
  | folder_to_empty
  | folder_renamed

fn make_switch(switch: Switch) {
  match switch {
    :link_to_other_file => point_link("r1/link", "../r2/link")
    :link_to_nothing => point_link("r1/link", "first")
    :link_to_old => point_link("r1/link", "../old")
    :link_to_zones => point_link("r1/link", "../zones")
    :folder_to_other_file => point_link("current", "r2")
    :folder_to_empty => point_link("current", "empty")
    :folder_renamed => as_other_program(() => {
      io.rename("r1", "moved")
      io.rename("r2", "r1")
    })
  }
}

// Returns what each file holds, in no order, so that it doesn't matter where it has been moved.
fn all_contents() -> List<List<u8>> { main_host().edit_disk(disk => disk.files.values()).sorted() }

test "wherever the output comes to lead, no file is lost but the earlier OLD" with scenarios {
  set_time_limit(120s)
  (switch, operation) = (each(Switch.all), each(1..=most_operations))
  with_files([("zones", narrow_town)], () => {
    write_file("r1/cells", "ONE")
    write_file("r2/link", "TWO")
    write_file("old", earlier_contents)
    as_other_program(() => io.make_folders("empty"))
    point_link("r1/link", "cells")
    point_link("current", "r1")

    compile = "compile zones -o current/link --keep old"
    result = run_interrupted(compile, operation, () => make_switch(switch))
    contents = all_contents()
    expect contents.has("ONE".bytes)
      and contents.has("TWO".bytes)
      and read_file("zones") == narrow_town

    is_saved = contents.any(file => file.size == narrow_file_size)
    is_kept = read_file("old") != earlier_contents
    if is_saved {
      last_line = if is_kept { "kept the old file as old" } else { "no old file to keep" }
      expect result == CommandResult { stdout: "{narrow_summary}{last_line}\n" }
      if is_kept { expect read_file("old") is "ONE" | "TWO" }
      expect contents.count(file => file == "ONE".bytes or file == "TWO".bytes) == 2
    } else {
      expect result.exit_code == 2 and result.stdout.is_empty() and not is_kept
      expect result.stderr.contains("current/link") or result.stderr.contains("the output")
    }
  })
}
