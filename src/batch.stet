// Answers each address in a list, as it arrives on standard input.
import io
import streams
import system { Setting, Stdout }
import ./address_text { Address }
import ./geometry { Point }
import ./lookup { CellFile }
import ./name_table { Names }
import ./source { Source, Unreadable }
import ./zone_text

pub data BadFile { name: Text, reason: Unreadable }
pub data OutputLost {}

// A cell file whose failures say which one it is, as the command line spells it.
type NamedFile { name: Text, cells: CellFile }

fn NamedFile.open(file: Setting) -> NamedFile {
  name = "{file}"
  cells = CellFile.open("{file}") catch Unreadable(reason) { fail BadFile { name, reason } }
  NamedFile { name, cells }
}

fn NamedFile.restaurants_at(edit self, point: Point) -> Names {
  @cells.restaurants_at(point) catch Unreadable(reason) { fail BadFile { name: @name, reason } }
}

pub type Batch { file: NamedFile, addresses: Int = 0, pub readonly has_refused: Bool = false }

pub fn Batch.open(cells: Setting) -> Batch {
  claim never uses files except [Source.open, Source.read]  // So no read goes uncounted.

  Batch { file: NamedFile.open(cells) }
}

// Prints what each line of standard input calls for. `refuse` is told what's wrong with a line.
pub fn Batch.answer_all(edit self, refuse: fn(Str)) {
  claim never uses files except [Source.read]

  var lines = streams.LineReader.new(system.no_limit)
  while next_line(edit lines) {
    line = if lines.number == 1 { without_mark(lines.line()) } else { lines.line() }
    address = address_text.parse_line(line) catch e {
      reason = match e {
        address_text.Problem(problem) => problem.message
        zone_text.Problem(problem) => problem.message
      }

      @has_refused = true
      Console.print("# line {lines.number} refused")
      refuse("line {lines.number}: {reason}")
      continue
    }

    if address is some(known) { Console.print(@answer(known)) }
  }

  flush()
}

fn without_mark(line: [u8]) -> [u8] { line.strip_prefix("\u{feff}") else line }

fn next_line(edit lines: streams.LineReader) -> Bool {
  lines.next(() => wait_for_input()) catch streams.LineTooLong(_) { panic("lines have no limit") }
}

// Whoever sends the list may be waiting for the answers so far.
fn wait_for_input() -> List<u8>? {
  claim before io.read_stdin_chunk() { flush returned _ }

  flush()
  io.read_stdin_chunk()
}

// A print doesn't say if its output was lost, so without this an endless list would never stop.
fn flush() {
  if Stdout.flush() is :failed(_) { fail OutputLost {} }
}

// The line is whole before any of it is printed, since the address may meet damage.
fn Batch.answer(edit self, address: Address) -> Text {
  restaurants = @file.restaurants_at(address.point)
  @addresses += 1

  var line = copy address.id
  restaurants.each(name => line.add("\t{name}"))
  line
}

pub fn Batch.summary(self) -> Text {
  noun = if @addresses == 1 { "address" } else { "addresses" }
  "{@addresses} {noun}, {@file.cells.bytes_read()} bytes read"
}
