// The minimum size, whether it's given or the default.
import server/scenarios { CommandResult, read_file_bytes, run_command, write_file }
import /src/geometry
import ./helpers/town { restaurants_at, summary_of, town, with_town }

test "the minimum size changes no answer" with scenarios {
  min_size = each(1, 10, 64, Int.max_value())
  with_town(() => {
    expect run_command("compile zones -o cells --max-edges 1 --min-size {min_size}").exit_code == 0
    expect restaurants_at("50 50") == ["Golden Wok"]
    expect restaurants_at("60 50") == ["Golden Wok", "Luigi's Pizza"]
    expect restaurants_at("100 100") == ["Luigi's Pizza"]
    expect restaurants_at("-10 60") == ["Golden Wok"]
    expect restaurants_at("-10 61").is_empty()
  })
}

test "by default, a border that many zones share is divided only so far" with scenarios {
  with_town(() => {
    write_file("zones", "restaurant A\n" + "outline 0,0 1000000000,0 9,0\n".repeat(20))
    expect run_command("compile zones -o cells").stdout.contains("minimum size 262144\n")
    expect restaurants_at("123456789 0") == ["A"] and restaurants_at("123456789 1").is_empty()
  })
}

const two_cities = """
  restaurant Luigi's Pizza
  outline 0,0 1000,0 1000,600 0,600
  restaurant Golden Wok
  outline -500,200 700,200 700,1400
  restaurant Harbour Fish
  outline 100000000,-50000000 100000800,-50000000 100000800,-49999200 100000000,-49999200
  """

test "a city that's far away doesn't coarsen the others" with scenarios {
  with_town(() => {
    expect summary_of(two_cities, "--max-edges 2")
      == "3 zones, 127 squares, minimum size 227\n1116 bytes written\n"
    expect run_command("lookup cells 700 600")
      == CommandResult { stdout: "Golden Wok\nLuigi's Pizza\n450 bytes read\n" }
    expect restaurants_at("100000800 -50000000") == ["Harbour Fish"]
  })
}

test "a minimum size that's given is used as it is" with scenarios {
  with_town(() => {
    expect summary_of(two_cities, "--max-edges 2 --min-size 5000")
      == "3 zones, 88 squares, minimum size 5000\n734 bytes written\n"
  })
}

test "the default minimum size is at most the map's width / 4096, and at least 1" with scenarios {
  with_town(() => {
    expect summary_of("restaurant Luigi's Pizza\noutline 0,0 100000,0 100000,60000 0,60000\n")
      == "1 zone, 1 square, minimum size 32\n142 bytes written\n"

    specks = """
      restaurant A
      outline 0,0 2,0 0,2
      restaurant B
      outline 1000000,0 1000003,0 1000000,3
      """
    expect summary_of(specks, "--max-edges 2")
      == "2 zones, 115 squares, minimum size 1\n777 bytes written\n"
    expect summary_of("").starts_with("0 zones, 1 square, minimum size 1\n")
  })
}

test "the average edge counts holes, repeated zones and edges of no length" with scenarios {
  zone = "outline 0,0 1000,0 1000,1000 0,1000\nhole 100,100 130,100 130,100 100,150\n"
  far = "restaurant C\noutline 9000000,0 9000070,10 9000020,90 9000000,0\n"
  with_town(() => {
    expect summary_of("restaurant A\n{zone}restaurant B\n{zone}restaurant B\n{zone}{far}")
      == "4 zones, 1 square, minimum size 116\n255 bytes written\n"

    // Only one of the last two points is dropped, so there are seven edges.
    expect summary_of("{far}outline 0,0 1000,0 0,1000 0,0 0,0").contains("minimum size 115\n")
  })
}

test "the default minimum size is exact on the whole grid" with scenarios {
  (low, high) = (geometry.lowest_coordinate, geometry.highest_coordinate)
  everywhere =
    "restaurant Everywhere\noutline {low},{low} {high},{low} {high},{high} {low},{high}\n"
  kiosk = "outline 0,0 1,0 1,1 0,1\n"
  with_town(() => {
    expect summary_of("{everywhere}restaurant Kiosk\n{kiosk}")
      == "2 zones, 1 square, minimum size 1125899906842624\n322 bytes written\n"

    // The 8,192 edges add up to 2^64 - 4, so a quarter of their average is a hair under 2^49.
    expect summary_of(everywhere + "outline 0,0 0,0 0,0 0,0 0,0\n".repeat(2047), "--max-edges 9999")
      .contains("minimum size {(1 << 49) - 1}\n")
  })
}

test "a few short edges don't have a long shared border divided finely" with scenarios {
  var zones = ""
  for i in 1..=33 {
    side = 1_000_000_000_000
    zones.add("restaurant Brand {i}\noutline 0,0 {side},0 {side},{side} 0,{side}\n")
  }

  for i in 1..=40 {
    zones.add("restaurant Stall {i}\noutline {10 * i},5 {10 * i + 4},5 {10 * i},9\n")
  }

  with_town(() => {
    expect summary_of(zones)
      == "73 zones, 44,620 squares, minimum size 268435456\n5413 bytes written\n"
  })
}

test "giving the minimum size that the summary prints gives the same file" with scenarios {
  zones = each(town, two_cities, "", "{town}\noutline 0,0 9,0 0,5000000000")
  with_town(() => {
    summary = summary_of(zones, "--max-edges 2")
    file = read_file_bytes("cells")
    (_, some(size)) = summary.lines()[0].cut_text("minimum size ") else panic("it has no size")
    expect summary_of(zones, "--max-edges 2 --min-size {size}") == summary
    expect read_file_bytes("cells") == file
  })
}

test "the help gives the default minimum size" with scenarios {
  with_town(() => {
    help = run_command("compile --help").stdout.words().list().join(" ")
    expect help.contains("the map's width / 4096 and a quarter of the average edge's length")
  })
}
