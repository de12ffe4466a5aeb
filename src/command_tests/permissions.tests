// Who may read and write the copy that --keep makes.
import file_details
import io
import unix
import server/scenarios { main_host, read_file, remove_file, run_command, wait, write_file }
import /src/main { with_files }
import ./helpers/kept_town {
  copies_in, earlier_contents, narrow_town, old_contents, with_kept_town,
}
import ./helpers/other_program { as_other_program, metadata, most_operations, run_interrupted }

test "the old file keeps its time and its permissions, and so does the output its own"
    with scenarios {
  mode = each(0o600, 0o666)
  keep: Path = each("old", "new", "/tmp/new")
  with_kept_town(() => {
    as_other_program(() => file_details.chmod("cells", mode))
    modified = metadata("cells").modified
    wait(1m)

    expect run_command("compile zones -o cells --keep {keep.display()}").exit_code == 0
    expect metadata(keep).modified == modified and metadata("cells").modified != modified
    expect metadata(keep).mode == mode and metadata("cells").mode == mode
  })
}

test "a private file's copy is private while it's made, whatever it replaces" with scenarios {
  operation = each(1..=most_operations)
  with_kept_town(() => {
    write_file("archive/old", earlier_contents)
    as_other_program(() => file_details.chmod("cells", 0o600))
    result = run_interrupted("compile zones -o cells --keep archive/old", operation, () => {
      for copied in copies_in("archive") { expect copied.mode == 0o600 }
    })

    expect result.exit_code == 0
  })
}

test "a file that's made private before its bytes are copied is kept private" with scenarios {
  operation = each(1..=most_operations)
  with_kept_town(() => {
    write_file("archive/old", earlier_contents)
    result = run_interrupted("compile zones -o cells --keep archive/old", operation, () => {
      if copies_in("archive").all(copied => copied.size == 0) {
        as_other_program(() => file_details.chmod("cells", 0o600))
        write_file("is_private", "")
      }
    })

    expect result.exit_code == 0
    expect metadata("archive/old").mode
      == if read_file("is_private") is none { 0o644 } else { 0o600 }
  })
}

type Mode = Int where 0 <= it <= 0o777
type Operation = Int where 1 <= it <= most_operations
type Access { mode: Mode, is_in_other_group: Bool }

fn write_with_access(path: Path, contents: Str, access: Access) {
  remove_file(path.display())
  write_file(path.display(), contents)
  as_other_program(() => {
    file_details.chown(path, none, if access.is_in_other_group { 7 } else { 0 })
    file_details.chmod(path, access.mode)
  })
}

// Whether a user in these groups, who doesn't own the file, may read it and may write it.
fn rights(file: unix.Metadata, groups: [Int]) -> Int {
  (if groups.has(file.group) { file.mode >> 3 } else { file.mode }) & 0o6
}

fn expect_none_more_open(folder: Path, original: unix.Metadata) {
  for copied in copies_in(folder).filter(file => file.size > 0) {
    for groups in [[1, 2], [0, 1], [1, 7], [0, 7]] {
      expect rights(copied, groups) & ~rights(original, groups) == 0
    }
  }
}

// From the interruption on, each new file gets `forced_mode`, as on a disk such as FAT.
test "nobody can ever do more with a copy than with the old file" (
  access: Access,
  earlier: Access?,
  forced_mode: Mode?,
  is_on_another_disk: Bool,
  operation: Operation,
) with scenarios {
  set_time_limit(120s)
  folder: Path = if is_on_another_disk { "/tmp/archive" } else { "archive" }
  with_files([("zones", narrow_town)], () => {
    main_host().edit_disk(disk => { disk.ignores_modes = true })
    write_with_access("cells", old_contents, access)
    as_other_program(() => io.make_folders(folder))
    if earlier is some(other) { write_with_access("{folder}/old", earlier_contents, other) }

    original = metadata("cells")
    compile = "compile zones -o cells --keep {folder.display()}/old"
    result = run_interrupted(compile, operation, () => {
      expect_none_more_open(folder, original)
      main_host().edit_disk(disk => { disk.fixed_mode = forced_mode.map(mode => Int(mode)) })
    })

    expect_none_more_open(folder, original)

    if forced_mode is none { expect result.exit_code == 0 }
    if result.exit_code == 0 {
      expect read_file("{folder.display()}/old") == old_contents
    } else {
      expect result.exit_code == 2 and read_file("cells") == old_contents
    }
  })
}
