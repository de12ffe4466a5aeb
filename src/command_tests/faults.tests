// What a compile leaves and reports if it's killed, or if the disk or the power fails.
import server/scenarios {
  check_all_or_nothing, main_host, power_loss, read_file_bytes, remove_file, run_command,
  write_file,
}
import ./helpers/kept_town { earlier_contents, narrow_summary, old_contents, with_kept_town }
import ./helpers/other_program { most_operations, point_link }
import ./helpers/town { failure, with_town }

test "whatever fails during a compile, the file is the old one or the new one" with scenarios {
  with_town(() => {
    check_all_or_nothing("compile zones -o cells --max-edges 4", reads: ["lookup cells 30 30"])
  })
}

test "whatever fails, the old file is at the output or else it has been kept" with scenarios {
  set_time_limit(120s)
  keep = each("old", "/tmp/old")
  with_kept_town(() => {
    write_file(keep, earlier_contents)
    expect run_command("compile zones -o plain").exit_code == 0
    (earlier, before) = (read_file_bytes(keep), read_file_bytes("cells"))
    result = simulate(() => run_command("compile zones -o cells --keep {keep}"))
    power_loss()

    now = (read_file_bytes("cells"), read_file_bytes(keep))
    is_done = now == (read_file_bytes("plain"), before)
    expect is_done or now == (before, earlier) or now == (before, before)
    if result.exit_code == 0 or result.stdout.contains("kept") { expect is_done }
  })
}

const not_durable = "it was replaced, but may not be safely on disk"

test "a compile whose last sync fails says that it replaced the output" with scenarios {
  options = each("", "--keep old")
  with_kept_town(() => {
    results = List.filled_by(8, good_syncs => {
      main_host().edit_disk(disk => { disk.syncs_before_failure = good_syncs })
      run_command("compile zones -o cells {options}")
    })

    expect results[7].exit_code == 0
    expect results.last_where(result => result.exit_code != 0) == failure(3, "cells: {not_durable}")
  })
}

test "whichever call fails, the exit code says whether the output was replaced" with scenarios {
  set_time_limit(120s)
  (out, options) = (each("cells", "link", "first"), each("", "--keep old"))
  with_kept_town(() => {
    point_link("link", "cells")
    expect run_command("compile zones -o plain").exit_code == 0
    target = if out == "link" { "cells" } else { out }
    for good_calls in 0..=2 * most_operations {
      remove_file("first")
      write_file("cells", old_contents)
      before = read_file_bytes(target)
      main_host().edit_disk(disk => { disk.failing_calls = [good_calls] })
      result = run_command("compile zones -o {out} {options}")
      is_untried = main_host().edit_disk(disk => not disk.failing_calls.take().is_empty())
      if good_calls == 2 * most_operations { expect is_untried }  // So no call was left out.

      if read_file_bytes(target) == before {
        expect result.exit_code == 2 and result.stdout.is_empty()
      } else {
        expect read_file_bytes(target) == read_file_bytes("plain")
        expect result == failure(3, "{out}: {not_durable}")
          or (result.exit_code == 0 and result.stdout.starts_with(narrow_summary))
      }
    }
  })
}
