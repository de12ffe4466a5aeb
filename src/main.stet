// zonecells compile ZONES -o CELLS [--keep OLD]
// zonecells lookup CELLS X Y
// zonecells batch CELLS [--since OLD]
import cli
import io
import system
import ./atlas { Atlas }
import ./atlas_text
import ./batch { BadFile, Batch, OutputLost }
import ./compiler { Summary }
import ./geometry { Coordinate, Point }
import ./keeping
import ./limits { Limits }
import ./lookup
import ./output { Output }
import ./saving { NotDurable, Place, Refused }
import ./source { Unreadable }
import ./zone_text

// Compiles restaurants' delivery zones into a tree of map squares, and looks addresses up in it.
type Command =
  | compile(zones: cli.File, CompileOptions)               // turn outlines into a cell file
  | lookup(cells: cli.File, x: Coordinate, y: Coordinate)  // list the restaurants that serve X Y
  | batch(cells: cli.File, BatchOptions)                   // answer each ID X,Y on standard input

data CompileOptions {
  out: cli.File,             // the cell file to write
  keep: cli.File?,           // keep the file that it replaces, under this name
  max_edges: MaxEdges = 32,  // divide a square that has more edges than this

  // but not one this wide or less (default: the smaller of the map's width / 4096
  // and a quarter of the average edge's length, and at least 1)
  min_size: MinSize?,
}

data BatchOptions {
  since: cli.File?,  // print only the restaurants gained or lost since this older cell file
}

type MaxEdges = Int where it >= 0, "can't be negative"
type MinSize = Int where it >= 1, "has to be at least 1"

Command is cli.Cli
CompileOptions is cli.Cli { out as "-o --out CELLS", keep as "--keep OLD" }
BatchOptions is cli.Cli { since as "--since OLD" }

const bad_content = 1
const bad_usage_or_file = 2
const replaced_but_not_durable = 3
const lost_output = 101

data Failure { exit_code: u8, message: Text }

spec fn is_output_left() -> Bool {
  Place.replace_output never returned _ and Place.replace_output never failed NotDurable { .. }
}

spec fn has_kept_as_asked(file: cli.File, options: CompileOptions) -> Bool {
  any keeping.save(zones, out, keep, _) returned true {
    zones == file.path() and out.path == options.out.path() and keep == options.keep?.path()
  }
}

fn run_compile(file: cli.File, options: CompileOptions) {
  // Nothing is printed unless the cells went to a file of their own, so no text ends up among them.
  claim before Console.print(_) { io.save_with returned _ or Place.replace_output returned _ }
  claim before keeping.save(_, out, keep, _) { keeping.check_names(out.path, keep) returned _ }
  claim succeeds or fails NotDurable or is_output_left()
  claim before system.print_name(_) { has_kept_as_asked(file, options) }

  out = Output { path: options.out.path(), keep: options.keep?.path(), zones: file.path() }
  out.check_names()

  atlas = atlas_text.read(file.path()) catch zone_text.Mistake(mistake) {
    message = "{file.text()}:{mistake.line_number}: {mistake.problem.message}"
    fail Failure { exit_code: bad_content, message }
  }

  min_size = options.min_size else compiler.default_min_size(atlas)
  limits = Limits { max_edges: options.max_edges, min_size }

  var summary: Summary? = none
  outcome = out.write(add => { summary = compiler.compile(atlas, limits, add) })
  :saved(has_kept) = outcome else return

  print_summary(atlas, limits, summary else panic("the cells that were saved have been compiled"))
  if options.keep is some(keep) { print_what_was_kept(keep, has_kept) }
}

fn print_summary(atlas: Atlas, limits: Limits, summary: Summary) {
  zone_count = atlas.zone_count().with_noun("zone", "zones")
  square_count = summary.undivided_squares.with_noun("square", "squares")
  Console.print("{zone_count}, {square_count}, minimum size {limits.min_size}")
  Console.print("{summary.file_size} bytes written")
}

fn print_what_was_kept(keep: cli.File, has_kept: Bool) {
  if has_kept {
    system.print_name("kept the old file as {keep.text()}")
  } else {
    Console.print("no old file to keep")
  }
}

fn run_lookup(file: system.Setting, address: Point) {
  claim never uses files except [files.read]

  answer = lookup.look_up("{file}", address) catch Unreadable(reason) {
    fail Failure { exit_code: bad_content, message: "{file}: {reason.message}" }
  }

  answer.restaurants.each(restaurant => Console.print(restaurant))
  Console.print("{answer.bytes_read} bytes read")
}

// Returns the exit code.
fn run_batch(file: cli.File, options: BatchOptions) -> u8 {
  claim never uses files except [files.read]

  var list = Batch.open(file.setting(), options.since?.setting())
  list.answer_all(message => { _ = report(bad_content, message) })
  io.print_error(list.summary())
  if list.has_refused { bad_content } else { 0 }
}

// Returns the address if these arguments are plainly a lookup's, and none to leave them to std/cli.
// A lookup is so short that setting that library up would be a tenth of its time.
fn plain_lookup(command: Str, file: Str, x: Str, y: Str) -> Point? {
  if command != "lookup" or file.is_empty() or file.starts_with("-") { return none }
  Point { x: try Coordinate.of(try x.to_int()), y: try Coordinate.of(try y.to_int()) }
}

fn run() -> u8 {
  if Env.args() is [command, file, x, y] and plain_lookup(command, file, x, y) is some(address) {
    run_lookup(file, address)
    return 0
  }

  match cli.read<Command>("zonecells") {
    :compile(file, options) => run_compile(file, options)
    :lookup(file, x, y) => run_lookup(file.setting(), Point { x, y })
    :batch(file, options) => return run_batch(file, options)
  }

  0
}

fn main() -> u8 {
  claim if result == bad_content or result == bad_usage_or_file { is_output_left() }

  run() catch e {
    match e {
      cli.Error(error) => cli.report(error)
      Failure(failure) => report(failure.exit_code, failure.message)
      BadFile(file) => report(bad_content, "{file.name}: {file.reason.message}")
      Refused(refusal) => report(bad_usage_or_file, refusal.message)
      NotDurable(output) => report(
        replaced_but_not_durable,
        "{output.name}: it was replaced, but may not be safely on disk",
      )
      OutputLost(_) => report_lost_output()
      io.Error(error) => report(bad_usage_or_file, error.unquoted())
    }
  }
}

// The runtime ends a lookup in this way, and with these words.
fn report_lost_output() -> u8 {
  io.report(lost_output, "The program couldn't write its standard output.")
}

fn report(exit_code: u8, message: Str) -> u8 {
  io.report(exit_code, "zonecells: {system.unquoted_line(message)}")
}
