// What a compile prints, writes and refuses.
import xxh
import server/scenarios { CommandResult, read_file, read_file_bytes, run_command, write_file }
import ./helpers/town { compile_zones, contents_of, failure, restaurants_at, town, with_town }

test "a compile prints a summary, and a lookup the restaurants and the bytes read" with scenarios {
  with_town(() => {
    expect run_command("compile zones -o cells --max-edges 2")
      == CommandResult { stdout: "2 zones, 37 squares, minimum size 1\n614 bytes written\n" }
    expect run_command("lookup cells 30 30")
      == CommandResult { stdout: "Golden Wok\nLuigi's Pizza\n207 bytes read\n" }
    expect run_command("lookup cells 999 0") == CommandResult { stdout: "66 bytes read\n" }
  })
}

// A stamp doesn't tell two versions of the program apart, so their files mustn't differ.
test "the same zones and limits always give the same file" with scenarios {
  with_town(() => {
    expect run_command("compile zones -o cells --max-edges 2").exit_code == 0
    expect xxh.xxh32(contents_of("cells")) == 3_330_020_778
  })
}

test "a map with no zones serves nobody" with scenarios {
  with_town(() => {
    compile_zones("# Nothing yet\n")
    expect restaurants_at("0 0").is_empty()
  })
}

test "a compile that's refused changes no file" with scenarios {
  with_town(() => {
    before = read_file_bytes("cells")
    write_file("bad", "restaurant A\noutline 0,0 1,1\n")
    expect run_command("compile bad -o cells")
      == failure(1, "bad:2: an outline or a hole needs at least three points")
    expect run_command("compile gone -o cells") == failure(2, "gone: no such file or folder")
    expect run_command("compile zones -o ./zones")
      == failure(2, "the output would replace the zones")
    expect run_command("compile zones -o cells --min-size 0").exit_code == 2
    expect run_command("compile zones -o cells --max-edges -1").exit_code == 2
    expect read_file_bytes("cells") == before and read_file("zones") == town
  })
}

test "a carriage return doesn't hide the lines after it in a comment" with scenarios {
  (text, line) = each(
    ("# Town\rrestaurant A\routline 0,0 9,0 0,9\r", 1),
    ("restaurant A\noutline 0,0 9,0 0,9\n# The park\rhole 1,1 5,1 1,5\n", 3),
  )
  reason = "a line has to end with a line feed, and not just a carriage return"
  with_town(() => {
    before = read_file_bytes("cells")
    write_file("zones", text)
    expect run_command("compile zones -o cells") == failure(1, "zones:{line}: {reason}")
    expect read_file_bytes("cells") == before
  })
}
