// A town that's ready for a compile with --keep.
import io
import unix
import server/scenarios { read_file, write_file }
import ./other_program { as_other_program, metadata }
import ./town { with_town }

pub const narrow_town = """
  restaurant Luigi's Pizza
  outline 0,0 80,0 80,100 0,100
  restaurant Golden Wok
  outline -50,20 70,20 70,140
  """

pub const narrow_file_size = 179
pub const narrow_summary = "2 zones, 1 square, minimum size 1\n{narrow_file_size} bytes written\n"

// What the output and OLD hold before a compile, where they needn't be cell files.
pub const old_contents = "the old file"
pub const earlier_contents = "something older"

// Like `with_town`, with an earlier file at "old", and zones that have changed since the compile.
pub fn with_kept_town(scene: fn()) {
  with_town(() => {
    write_file("old", earlier_contents)
    write_file("zones", narrow_town)
    scene()
  })
}

// Returns each file in a folder, hidden or not, apart from an earlier OLD.
pub fn copies_in(folder: Path) -> List<unix.Metadata> {
  names = as_other_program(() => io.list_names(folder))
  names
    .filter(name => read_file("{folder.display()}/{name}") != earlier_contents)
    .map(name => metadata("{folder}/{name}"))
}
