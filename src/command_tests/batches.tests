// Lists of addresses, with and without --since.
import server/scenarios { CommandResult, becomes_true, run_command, start_command, write_file }
import /src/geometry { Point }
import /src/main { with_files }
import /src/models/model { Small }
import ./helpers/town {
  Sketches, compile_zones, contents_of, failure, nine_addresses, old_town, summary_of, town,
  with_town,
}

test "a batch prints a line for each address, in order" with scenarios {
  with_town(() => {
    expect summary_of(old_town, "--max-edges 2")
      == "3 zones, 70 squares, minimum size 1\n986 bytes written\n"
    result = run_command("batch cells", input: nine_addresses)
    expect result.exit_code == 0 and result.stderr.starts_with("9 addresses, ")
    expect result.stdout == """
      c1\tGolden Wok\tLuigi's Pizza
      in-hole\tGolden Wok
      hole-edge\tGolden Wok\tLuigi's Pizza
      corner\tLuigi's Pizza\tbao bar
      slope\tGolden Wok
      past-slope
      far
      c1\tGolden Wok\tLuigi's Pizza
      c1\tbao bar

      """
  })
}

test "a wrong line is refused in its place, and the batch goes on" with scenarios {
  input = "\u{feff}# Monday's orders\r\n\r\n  Zoë\t+10,5  \r\n30,30\r\nb 30 30\r\n"
    + "c 2305843009213693952,0\r\nd 1.5,2\r\ne 30,30 extra\r\nf\u{7} 30,30\r\ng#1 90,10"
  refusals = List.filled_by(6, i => "# line {i + 4} refused\n").join("")
  with_town(() => {
    compile_zones(old_town, "--max-edges 2")
    result = run_command("batch cells", input)
    expect result.exit_code == 1
    expect result.stdout == "Zoë\tLuigi's Pizza\n{refusals}g#1\tLuigi's Pizza\tbao bar\n"

    errors = result.stderr.lines()
    expect errors.size == 7 and errors[6].starts_with("2 addresses, ")
    for i in 0..6 { expect errors[i].starts_with("zonecells: line {i + 4}: ") }
    expect errors[2] == "zonecells: line 6: a coordinate has to be from -2^61 to 2^61 - 1"
  })
}

test "only the first thing in a list can be a byte order mark" with scenarios {
  with_town(() => {
    expect run_command("batch cells", input: "\u{feff}\u{feff}a 999,0\n\u{feff}b 999,0").stdout
      == "\u{feff}a\n\u{feff}b\n"
  })
}

test "a batch's summary counts its addresses and its bytes, with no commas" with scenarios {
  with_town(() => {
    compile_zones(town, "--max-edges 2")
    expect run_command("batch cells") == CommandResult { stderr: "0 addresses, 66 bytes read\n" }
    expect run_command("batch cells", input: "a 30,30").stderr == "1 address, 207 bytes read\n"
    expect run_command("batch cells", input: "a 30,30\n".repeat(1200)).stderr
      == "1200 addresses, {66 + 1200 * (207 - 66)} bytes read\n"
  })
}

test "a file that a lookup can't open is refused before any line of a batch" with scenarios {
  name = each("zones", "./././zones", "short", "empty", "gone", ".")
  input = each("", "wrong\na 30,30\n")
  with_town(() => {
    file = contents_of("cells")
    write_file("short", file[..file.size - 1])
    write_file("empty", "")
    refusal = run_command("lookup {name} 30 30")
    expect refusal.exit_code != 0 and run_command("batch {name}", input) == refusal
    expect run_command("batch {name} --since cells", input) == refusal
    expect run_command("batch cells --since {name}", input) == refusal
  })
}

// Makes a copy of "cells", in which only the addresses that Luigi's Pizza serves meet damage.
fn write_damaged(name: Str) {
  var file = contents_of("cells")
  file[file.find_bytes("Luigi") else panic("it has the name")] ^= 1
  write_file(name, file)
}

test "damage stops a batch at the first address that meets it" with scenarios {
  with_town(() => {
    write_damaged("bad")
    expect run_command("batch bad", input: "a 50,50\nb 30,30\nc 50,50\n") == CommandResult {
      ..failure(1, "bad: the file is damaged or incomplete"),
      stdout: "a\tGolden Wok\n",
    }
  })
}

test "a batch answers as its lines come, from the file that it opened" with scenarios {
  with_town(() => {
    service = start_command("batch cells")
    service.type_text("a 50,50\nb 9")
    expect becomes_true(1s, () => service.stdout() == "a\tGolden Wok\n")

    compile_zones("restaurant New\noutline 0,0 999,0 0,999")
    expect run_command("batch cells", input: "b 90,10").stdout == "b\tNew\n"
    service.type_text("0,10\nwrong\n")
    expect becomes_true(
      1s,
      () => service.stdout().ends_with("b\tLuigi's Pizza\n# line 3 refused\n"),
    )

    service.close_input()
    expect service.wait_for_exit(1s) == 1 and service.stderr().contains("\n2 addresses, ")
  })
}

const new_town = """
  restaurant Luigi's Pizza
  outline 0,0 50,0 50,100 0,100
  restaurant Luigi's Pizza
  outline 50,0 90,0 90,100 50,100
  restaurant Golden Wok
  outline -50,20 70,20 70,140
  restaurant Bao Bar
  outline 80,0 120,0 120,30 80,30
  restaurant Noodle Hut
  outline 95,90 1000,90 1000,1000 95,1000
  """

// Runs a test's commands with the old town compiled into "old", and these zones into "cells".
fn with_old_town(zones: Str, summary: Str, scene: fn()) {
  with_town(() => {
    write_file("zones", old_town)
    expect run_command("compile zones -o old --max-edges 2").exit_code == 0
    expect summary_of(zones) == summary
    scene()
  })
}

test "with --since, a batch prints just the gains and the losses" with scenarios {
  input = "same 30,30\npark 50,50\nseam 50,10\nedge 90,50\ndropped 91,50\nswapped 100,100\n"
    + "renamed 95,10\nnew-town 1000,1000\nnowhere 1001,1000\n"
  with_old_town(new_town, "5 zones, 1 square, minimum size 1\n403 bytes written\n", () => {
    result = run_command("batch cells --since old", input)
    expect result.exit_code == 0 and result.stderr.starts_with("9 addresses, 5 changed, ")
    expect result.stdout == """
      park\t+Luigi's Pizza
      dropped\t-Luigi's Pizza
      swapped\t-Luigi's Pizza\t+Noodle Hut
      renamed\t+Bao Bar\t-Luigi's Pizza\t-bao bar
      new-town\t+Noodle Hut

      """

    refused = run_command("batch cells --since old", input: "wrong\npark 50,50")
    expect refused.exit_code == 1 and refused.stdout == "# line 1 refused\npark\t+Luigi's Pizza\n"
    expect refused.stderr.contains("\n1 address, 1 changed, ")
  })
}

test "two files of the same zones show no change" with scenarios {
  since = each("old", "cells")
  with_old_town(old_town, "3 zones, 1 square, minimum size 1\n277 bytes written\n", () => {
    result = run_command("batch cells --since {since}", input: nine_addresses)
    expect result.exit_code == 0 and result.stdout.is_empty()
    expect result.stderr.starts_with("9 addresses, 0 changed, ")
  })
}

test "with --since, the message names whichever file is damaged" with scenarios {
  (arguments, sign) = each(("bad --since cells", "+"), ("cells --since bad", "-"))
  with_town(() => {
    write_damaged("bad")
    compile_zones("")
    expect run_command("batch {arguments}", input: "a 50,50\nb 30,30\nc 50,50\n") == CommandResult {
      ..failure(1, "bad: the file is damaged or incomplete"),
      stdout: "a\t{sign}Golden Wok\n",
    }
  })
}

type Addresses = List<(Small, Small)> where it.size <= 12

test "a batch prints the model's restaurants, and the model's changes" (
  kept: Sketches,
  dropped: Sketches,
  added: Sketches,
  addresses: Addresses,
) with scenarios {
  set_time_limit(120s)
  (old_zones, new_zones) = (model.zones_of(dropped + kept), model.zones_of(kept + added))
  var input = "", answers = "", differences = ""
  for i, (x, y) in addresses {
    before = model.names_at(old_zones, Point { x, y })
    after = model.names_at(new_zones, Point { x, y })
    marked = Set.of(before + after)
      .keys()
      .sorted()
      .filter(name => before.has(name) != after.has(name))
      .map(name => if after.has(name) { "+{name}" } else { "-{name}" })

    input.add("c{i} {x},{y}\n")
    answers.add("c{i}{after.map(name => "\t{name}").join("")}\n")
    if not marked.is_empty() { differences.add("c{i}\t{marked.join("\t")}\n") }
  }

  with_files([], () => {
    write_file("was", model.text_of(old_zones))
    write_file("now", model.text_of(new_zones))
    expect run_command("compile was -o old").exit_code == 0
    expect run_command("compile now -o cells --max-edges 2").exit_code == 0
    expect run_command("batch cells", input).stdout == answers

    result = run_command("batch cells --since old", input)
    expect result.exit_code == 0 and result.stdout == differences
    expect result.stderr.contains(", {differences.lines().size} changed, ")
  })
}
