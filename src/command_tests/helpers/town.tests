// The town that most of the command's tests use, and their ways to compile it and look in it.
import server/scenarios { CommandResult, read_file_bytes, run_command, write_file }
import /src/main { with_files }
import /src/models/model { Sketch }

pub const town = """
  restaurant Luigi's Pizza
  outline 0,0 100,0 100,100 0,100
  hole 40,40 60,40 60,60 40,60
  restaurant Golden Wok
  outline -50,20 70,20 70,140
  """

pub const old_town = "{town}\nrestaurant bao bar\noutline 80,0 120,0 120,30 80,30\n"

pub const nine_addresses = """
  c1 30,30
  in-hole 50,50
  hole-edge 60,50
  corner 100,0
  slope -10,60
  past-slope -10,61
  far -2305843009213693952,2305843009213693951
  c1 30,30
  c1 120,30

  """

// Runs a test's commands on a machine that has the town's zones, compiled into "cells".
pub fn with_town(scene: fn()) {
  with_files([("zones", town)], () => {
    expect run_command("compile zones -o cells").exit_code == 0
    scene()
  })
}

// Compiles these zones into "cells".
pub fn compile_zones(zones: Str, options: Str = "") { _ = summary_of(zones, options) }

// Does the same, and returns what the compile prints.
pub fn summary_of(zones: Str, options: Str = "") -> Text {
  write_file("zones", zones)
  result = run_command("compile zones -o cells {options}")
  expect result.exit_code == 0 and result.stderr.is_empty()
  result.stdout
}

pub fn contents_of(name: Str) -> List<u8> { read_file_bytes(name) else panic("{name} is missing") }

pub fn restaurants_at(address: Str) -> List<Text> {
  result = run_command("lookup cells {address}")
  lines = result.stdout.lines()
  expect result.exit_code == 0 and lines[lines.size - 1].ends_with(" bytes read")
  lines[..lines.size - 1].map(line => copy line)
}

pub fn failure(exit_code: u8, message: Str) -> CommandResult {
  CommandResult { exit_code, stderr: "zonecells: {message}\n" }
}

pub type Sketches = List<Sketch> where it.size <= 3
