// What --keep keeps and what it refuses, while nothing else touches the files.
import file_details
import server/scenarios {
  CommandResult, main_host, read_file, read_file_bytes, run_command, write_file,
}
import /src/main { with_files }
import /src/models/model
import ./helpers/kept_town {
  earlier_contents, narrow_summary, narrow_town, old_contents, with_kept_town,
}
import ./helpers/other_program { as_other_program, point_link }
import ./helpers/town { Sketches, compile_zones, failure, summary_of, town }

const noodle_town = """
  restaurant Bao Bar
  outline 0,0 30,0 30,30 0,30
  restaurant Noodle Hut
  outline 20,20 50,20 50,50 20,50
  """

test "--keep keeps the file that a compile replaces, for --since to compare with" with scenarios {
  compile = "compile town.zones -o town.cells --keep yesterday.cells"
  compare = "batch town.cells --since yesterday.cells"
  input = "home 30,30\npark 50,50\nedge 80,10\ndropped 81,10\nnowhere 500,500\n"
  kept = CommandResult { stdout: "{narrow_summary}kept the old file as yesterday.cells\n" }
  with_files([("town.zones", town)], () => {
    expect run_command("{compile} --max-edges 2") == CommandResult {
      stdout: "2 zones, 37 squares, minimum size 1\n614 bytes written\nno old file to keep\n",
    }

    expect read_file_bytes("yesterday.cells") is none

    write_file("town.zones", narrow_town)
    expect run_command(compile) == kept
    changed = run_command(compare, input)
    expect changed.exit_code == 0 and changed.stderr.starts_with("5 addresses, 2 changed, ")
    expect changed.stdout == "park\t+Luigi's Pizza\ndropped\t-Luigi's Pizza\n"

    expect run_command(compile) == kept
    same = run_command(compare, input)
    expect same.exit_code == 0 and same.stderr.starts_with("5 addresses, 0 changed, ")
    expect same.stdout.is_empty()
  })
}

test "what's kept needn't be a cell file, and replaces a file in another folder" with scenarios {
  noodles = "{noodle_town}\nrestaurant Noodle Hut\noutline 60,0 70,0 70,10 60,10"
  with_files([("town.zones", narrow_town)], () => {
    write_file("town.cells", noodles)
    write_file("archive/kept", earlier_contents)
    expect run_command("compile town.zones --keep ./archive/kept -o town.cells")
      == CommandResult { stdout: "{narrow_summary}kept the old file as ./archive/kept\n" }
    expect run_command("compile archive/kept -o other.cells")
      == CommandResult { stdout: "3 zones, 1 square, minimum size 1\n236 bytes written\n" }
  })
}

test "an empty output is kept like any other" with scenarios {
  with_files([("cells", "")], () => {
    expect summary_of(noodle_town, "--keep old")
      == "2 zones, 1 square, minimum size 1\n180 bytes written\nkept the old file as old\n"
    expect read_file("old") == ""
  })
}

test "empty zones replace a map, and the file that's kept shows who lost what" with scenarios {
  with_files([], () => {
    compile_zones(noodle_town)
    expect summary_of("", "--keep old")
      == "0 zones, 1 square, minimum size 1\n60 bytes written\nkept the old file as old\n"

    changes = run_command("batch cells --since old", input: "a 10,10\nb 30,30\nc 50,50\nd 51,50\n")
    expect changes.stdout == "a\t-Bao Bar\nb\t-Bao Bar\t-Noodle Hut\nc\t-Noodle Hut\n"
    expect changes.exit_code == 0 and changes.stderr.starts_with("4 addresses, 3 changed, ")
  })
}

// The fake machine's /tmp is another disk.
test "any bytes are kept exactly, and the new file is the same as without --keep" (
  sketches: Sketches,
  before: List<u8>?,
  earlier: List<u8>?,
  is_on_another_disk: Bool,
) with scenarios {
  set_time_limit(120s)
  keep = if is_on_another_disk { "/tmp/old" } else { "old" }
  with_files([], () => {
    write_file("zones", model.text_of(model.zones_of(sketches)))
    if before is some(bytes) { write_file("cells", bytes) }
    if earlier is some(bytes) { write_file(keep, bytes) }

    plain = run_command("compile zones -o plain --max-edges 2")
    last_line = if before is none { "no old file to keep" } else { "kept the old file as {keep}" }
    expect run_command("compile zones -o cells --max-edges 2 --keep {keep}")
      == CommandResult { stdout: "{plain.stdout}{last_line}\n" }
    expect read_file_bytes("cells") == read_file_bytes("plain")
    expect read_file_bytes(keep) == (before else earlier)
  })
}

test "a file is kept on a disk that has no locks, no modes or no owners" with scenarios {
  lack = each("locks", "modes", "owners")
  with_files([("zones", narrow_town)], () => {
    main_host().edit_disk(disk => match lack {
      "locks" => { disk.has_flock = false }
      "modes" => { disk.fixed_mode = 0o777 }
      else => { disk.mapped_user = 65534 }
    })

    expect run_command("compile zones -o cells --max-edges 2").exit_code == 0
    before = read_file_bytes("cells")
    expect run_command("compile zones -o cells --keep old")
      == CommandResult { stdout: "{narrow_summary}kept the old file as old\n" }
    expect read_file_bytes("old") == before
  })
}

// Runs a command, and checks that it changes no file and leaves no new one.
fn run_without_change(arguments: Str) -> CommandResult {
  before = main_host().edit_disk(disk => copy disk.files)
  result = run_command(arguments)
  expect main_host().edit_disk(disk => copy disk.files) == before
  result
}

test "if the old file can't be kept, the compile fails and names the file at fault" with scenarios {
  (keep, reason) = each(
    ("gone/old", "no such file or folder"),
    ("zones/old", "it isn't a folder"),
    ("/tmp", "it's a folder"),
  )
  with_kept_town(() => {
    expect run_without_change("compile zones -o cells --keep {keep}")
      == failure(2, "{keep}: {reason}")
    expect run_command("compile zones -o first --keep {keep}")
      == CommandResult { stdout: "{narrow_summary}no old file to keep\n" }
  })
}

test "the message says which of the two files is denied" with scenarios {
  name = each("cells", "old")
  with_kept_town(() => {
    main_host().edit_disk(disk => { disk.denied = [name] })
    expect run_without_change("compile zones -o cells --keep old")
      == failure(2, "{name}: access is denied")
  })
}

test "an earlier OLD that may not be written isn't replaced" with scenarios {
  with_kept_town(() => {
    as_other_program(() => file_details.chmod("old", 0o444))
    expect run_without_change("compile zones -o cells --keep old")
      == failure(2, "old: access is denied")
  })
}

test "a mistake in the zones or a full disk leaves both files as they were" with scenarios {
  (free_bytes, at_fault) = each((100, "cells"), (200, "old"))
  with_kept_town(() => {
    write_file("bad", "restaurant A\noutline 0,0 1,1\n")
    expect run_without_change("compile bad -o cells --keep old").exit_code == 1

    write_file("cells", "x".repeat(50))
    main_host().edit_disk(disk => { disk.free_bytes = free_bytes })
    result = run_without_change("compile zones -o cells --keep old")
    expect result.exit_code == 2 and result.stdout.is_empty()
    expect result.stderr.contains("zonecells: {at_fault}: ")
  })
}

test "zones that end in the middle of a point leave both files as they were" with scenarios {
  with_kept_town(() => {
    write_file("zones", "restaurant Bao Bar\noutline 0,0 30,0 30,")
    result = run_without_change("compile zones -o cells --keep old")
    expect result.exit_code == 1 and result.stdout == "" and result.stderr.contains("zones:2: ")
  })
}

test "OLD can't be the output, however it's spelled, even if there's no file yet" with scenarios {
  (out, keep) = each(
    ("town.cells", "town.cells"),
    ("town.cells", "./town.cells"),
    ("town.cells", "/here/town.cells"),
    ("archive/../town.cells", "town.cells"),
    ("town.cells", "link"),
    ("link", "town.cells"),
    ("link", "link_to_link"),
  )
  has_file = each(true, false)
  with_kept_town(() => {
    write_file("archive/other", "")
    if has_file { write_file("town.cells", old_contents) }
    point_link("link", "town.cells")
    point_link("link_to_link", "link")

    expect run_without_change("compile zones -o {out} --keep {keep}")
      == failure(2, "{keep}: it's the same file as the output")
  })
}

// test/keep.py tries the streams that the fake machine doesn't have.
test "with --keep, neither file can be a stream" with scenarios {
  names = each("cells --keep /dev/null", "first --keep /dev/null", "/dev/null --keep old")
  with_kept_town(() => {
    expect run_without_change("compile zones -o {names}")
      == failure(2, "/dev/null: --keep needs a file, and this is a stream")
  })
}

test "the old file never replaces the zones" with scenarios {
  keep = each("zones", "./zones")
  with_kept_town(() => {
    expect run_without_change("compile zones -o cells --keep {keep}")
      == failure(2, "{keep}: the old file would replace the zones")
    expect run_command("compile zones -o first --keep {keep}")
      == CommandResult { stdout: "{narrow_summary}no old file to keep\n" }
    expect read_file("zones") == narrow_town
    expect run_command("compile zones -o second") == CommandResult { stdout: narrow_summary }
  })
}
