// Answers each address in a list, as it arrives on standard input, or says how its restaurants
// differ between two cell files.
import io
import streams
import system { Setting, Stdout }
import ./address_text { Address }
import ./atlas { Atlas }
import ./changes { Change, has_change }
import ./geometry { Point }
import ./limits { Limits }
import ./lookup { CellFile, delivers, is_answer }
import ./name_table { Names, listed }
import ./source { Source, Unreadable }
import ./zone_text

pub data BadFile { name: Text, reason: Unreadable }
pub data OutputLost {}

// A cell file whose failures say which one it is, as the command line spells it.
type NamedFile { name: Text, cells: CellFile }

fn NamedFile.open(file: Setting) -> NamedFile {
  name = "{file}"
  cells = CellFile.open("{file}") catch Unreadable(reason) { fail BadFile { name, reason } }
  NamedFile { name, cells }
}

fn NamedFile.restaurants_at(edit self, point: Point) -> Names {
  claim every compiled: Compiled {
    if succeeds and has_read(old self, compiled) {
      is_answer(listed(result), compiled.atlas, point)
    }
  }

  @cells.restaurants_at(point) catch Unreadable(reason) { fail BadFile { name: @name, reason } }
}

pub type Batch {
  file: NamedFile,
  since: NamedFile?,
  addresses: Int = 0,
  changed: Int = 0,
  pub readonly has_refused: Bool = false,
}

pub fn Batch.open(file: Setting, since: Setting?) -> Batch {
  claim never uses files except [Source.open, Source.read]  // So no read goes uncounted.

  Batch { file: NamedFile.open(file), since: since.map(name => NamedFile.open(name)) }
}

// Prints what each line of standard input calls for. `refuse` is told what's wrong with a line.
pub fn Batch.answer_all(edit self, refuse: fn(Str)) {
  claim never uses files except [Source.read]

  var lines = streams.LineReader.new(system.no_limit)
  while next_line(edit lines) {
    line = if lines.number == 1 { without_mark(lines.line()) } else { lines.line() }
    address = address_text.parse_line(line) catch e {
      reason = match e {
        address_text.Problem(problem) => problem.message
        zone_text.Problem(problem) => problem.message
      }

      @has_refused = true
      Console.print("# line {lines.number} refused")
      refuse("line {lines.number}: {reason}")
      continue
    }

    if address is some(known) and @answer(known) is some(answer) { Console.print(answer) }
  }

  flush()
}

fn without_mark(line: [u8]) -> [u8] { line.strip_prefix("\u{feff}") else line }

fn next_line(edit lines: streams.LineReader) -> Bool {
  lines.next(() => wait_for_input()) catch streams.LineTooLong(_) { panic("lines have no limit") }
}

// Whoever sends the list may be waiting for the answers so far.
fn wait_for_input() -> List<u8>? {
  claim before io.read_stdin_chunk() { flush returned _ }

  flush()
  io.read_stdin_chunk()
}

// A print doesn't say if its output was lost, so without this an endless list would never stop.
fn flush() {
  if Stdout.flush() is :failed(_) { fail OutputLost {} }
}

// Returns the address's line, if it has one. None of it is printed yet, in case it meets damage.
fn Batch.answer(edit self, address: Address) -> Text? {
  @addresses += 1

  var line = copy address.id
  if edit @since is some(since) {
    found = changes_at(edit since, edit @file, address.point)
    if found.is_empty() { return none }

    @changed += 1
    for change in found { line.add("\t{change.kind.sign}{change.name}") }
  } else {
    @file.restaurants_at(address.point).each(name => line.add("\t{name}"))
  }

  line
}

fn changes_at(edit before: NamedFile, edit after: NamedFile, point: Point) -> List<Change> {
  // Whatever limits the files were compiled with, the changes are those of their outlines.
  claim every was: Compiled, now: Compiled {
    if succeeds and has_read(old before, was) and has_read(old after, now) {
      every name: List<u8> {
        did = delivers(was.atlas, name, point)
        does = delivers(now.atlas, name, point)
        has_change(result, :gained, name) == (does and not did)
          and has_change(result, :lost, name) == (did and not does)
      }
    }
  }

  // So nobody is told of a change when the zones have only been compiled again.
  claim every was: Compiled, now: Compiled {
    if succeeds and has_read(old before, was) and has_read(old after, now) {
      if was.atlas == now.atlas { result.is_empty() }
    }
  } by {
    prove if succeeds and result.first() is some(change) {
      has_change(result, change.kind, change.name.bytes)
    }
  }

  restaurants = after.restaurants_at(point).list()
  changes.between(before.restaurants_at(point).list(), restaurants)
}

pub fn Batch.summary(self) -> Text {
  addresses = "{@addresses} {if @addresses == 1 { "address" } else { "addresses" }}"
  bytes_read = @file.cells.bytes_read()
  since = @since else return "{addresses}, {bytes_read} bytes read"
  "{addresses}, {@changed} changed, {bytes_read + since.cells.bytes_read()} bytes read"
}

// The rest are the terms that claims are stated in.

// A `spec data` could hold values that no real file has, which CellFile's claims don't cover.
data Compiled { contents: List<u8>, atlas: Atlas, limits: Limits }

// The file was opened on what was compiled, and every read so far has agreed with that.
spec fn has_read(file: NamedFile, compiled: Compiled) -> Bool {
  file.cells.is_open_on(compiled.contents, compiled.atlas, compiled.limits)
    and io.holds(file.cells.name(), compiled.contents)
}
