// Zones that are odd but accepted, through each command.
import server/scenarios { CommandResult, run_command }
import /src/main { with_files }
import ./helpers/town { failure, summary_of }

// A star that crosses itself, holes that overlap and stray, and an outline with no area.
const odd_zones = """
  \u{feff}# From a spreadsheet\r
  restaurant Star\r
  outline 4,0 10,20 16,0 0,12 20,12\r
  restaurant Éclair\r
  outline -30,-30 0,-30 -30,0\r
  hole -28,-28 -20,-28 -20,-20 -28,-20\r
  hole -24,-24 -5,-24 -5,-5 -24,-5\r
  restaurant van # closed\r
  outline -30,-30 0,0 20,20
  """

fn with_odd_zones(scene: fn()) {
  with_files([], () => {
    expect summary_of(odd_zones, "--max-edges 3 --min-size 10")
      == "3 zones, 28 squares, minimum size 10\n611 bytes written\n"
    scene()
  })
}

test "a batch follows odd outlines and holes, and skips an ID that begins with #" with scenarios {
  input = """
    middle 10,9
    tip 10,15
    on-line 12,12
    off-line 17,18
    two-holes -22,-23
    edge-in-hole -20,-23
    hole-edge -24,-15
    stray-hole -5,-10
    #1042 10,15
    \u{feff}joined 10,15

    """
  with_odd_zones(() => {
    result = run_command("batch cells", input)
    expect result.exit_code == 0 and result.stderr.starts_with("9 addresses, ")
    expect result.stdout == """
      middle
      tip\tStar
      on-line\tStar\tvan # closed
      off-line
      two-holes
      edge-in-hole
      hole-edge\tÉclair
      stray-hole
      \u{feff}joined\tStar

      """
  })
}

test "a lookup sorts names by their bytes, and reads only the map for an address off it"
    with scenarios {
  with_odd_zones(() => {
    expect run_command("lookup cells -30 -30")
      == CommandResult { stdout: "van # closed\nÉclair\n295 bytes read\n" }
    expect run_command("lookup cells 34 0") == CommandResult { stdout: "66 bytes read\n" }
  })
}

test "zones can be tried with -o /dev/null, which gets a summary" with scenarios {
  with_odd_zones(() => {
    expect run_command("compile zones -o /dev/null")
      == CommandResult { stdout: "3 zones, 1 square, minimum size 1\n314 bytes written\n" }
  })
}

test "the zones can't stand in for a cell file" with scenarios {
  with_odd_zones(() => {
    expect run_command("compile zones -o ./zones")
      == failure(2, "the output would replace the zones")
    expect run_command("lookup zones 0 0") == failure(1, "zones: this isn't a zone cell file")
  })
}
