// Files that earlier versions of the program wrote.
import codec
import server/scenarios { CommandResult, run_command, write_file }
import ./helpers/town { compile_zones, nine_addresses, old_town, with_town }

// The program wrote this before it was tuned, from the town's zones and the default limits.
const first_format_file = """
  5a43454c4c53310a84000000000000003930a1f80d4c7569676927732050697a7a61daa95cf40a476f6c64656e20576f
  6bb069d601008def02d23c1401040000c80100000000c8010000c70100000000c7010450502800000000280000270000
  000027260003b30127f00100000000f0010000ef01ef01fbcba4810401353a00bacf178c05630080027b3bec492b
  """

// The program wrote this before files had stamps, from the town's zones with `--max-edges 8`.
const second_format_file = """
  5a43454c4c53320ad0084c7569676927732050697a7a614b84c143a000476f6c64656e20576f6b000000524687793200
  00e977edbe960000a45f504a9664007e1b46843264003333fb70320000e977edbe5a2801589169b06e2801dcb351bf6e
  3c0181231ece5a3c01050126c15a2801589169b0001402d04310f0781402527bc29e788c0292b3d0c7001402d04310f0
  00030a0c32b75b5500050607080a0b8989157402030c3e96af56020b0c8655bbcb00408104780070c104180030190538
  00305105007803616d000102fa4bfd920b0c23d3d115004901890500304906000020810618000072356f325907ceffff
  ffffffff1f00000000000000204078401018710170ceffffffffffff1f00000000000000200808001901b106bd05769b
  31
  """

fn write_hex(name: Str, hex: Str) {
  write_file(name, codec.from_hex(hex.replace("\n", "")) else panic("it's hex"))
}

test "a file in the first format is still read" with scenarios {
  with_town(() => {
    write_hex("old", first_format_file)
    expect run_command("lookup old 30 30")
      == CommandResult { stdout: "Golden Wok\nLuigi's Pizza\n142 bytes read\n" }
  })
}

test "so is a file in the second format" with scenarios {
  with_town(() => {
    write_hex("old", second_format_file)
    expect run_command("lookup old 30 30")
      == CommandResult { stdout: "Golden Wok\nLuigi's Pizza\n226 bytes read\n" }
  })
}

test "a batch reads the earlier formats, and compares them with the current one" with scenarios {
  hex = each(first_format_file, second_format_file)
  with_town(() => {
    write_hex("old", hex)
    expect run_command("batch old", input: nine_addresses).stdout
      == run_command("batch cells", input: nine_addresses).stdout

    compile_zones(old_town)
    expect run_command("batch cells --since old", input: nine_addresses).stdout
      == "corner\t+bao bar\nc1\t+bao bar\n"
    expect run_command("batch old --since cells", input: nine_addresses).stdout
      == "corner\t-bao bar\nc1\t-bao bar\n"
  })
}
