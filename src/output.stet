// Where a compile's cells go, and which route they take to get there.
import io
import ./keeping
import ./saving { Place, Refused }

// The cells go to `path`, and the file that they replace to `keep`. Neither may replace `zones`.
pub data Output { path: Path, keep: Path?, zones: Path }

// Nothing may be printed once the cells have been streamed, since it could end up among them.
pub type Outcome = saved(has_kept: Bool) | streamed

type Route =
  | file                       // One is there, or will be made.
  | file_and_keep(keep: Path)  // The same, but the old one is kept first.
  | stream                     // It's a device, a pipe or a socket.
  | forbidden_link             // It's a link that may not be followed.

// Refuses what can be seen to be wrong before the zones are read.
pub fn Output.check_names(self) {
  if io.is_same_file(@zones, @path) { fail would_replace_zones() }
  if @keep is some(keep) { keeping.check_names(@path, keep) }
}

// Writes what `fill` adds. The names have been checked already.
pub fn Output.write(self, fill: fn(fn([u8]) fails io.Error) fails io.Error) -> Outcome {
  match @route() {
    :file => {
      place = @find_place()
      place.replace_output(place.write_draft(fill))
      :saved(false)
    }
    :file_and_keep(keep) => :saved(keeping.save(@zones, @find_place(), keep, fill))

    // `io.save_with` refuses such a link, with a message that says why.
    :stream | :forbidden_link => write_to_stream(@path, fill)
  }
}

fn Output.route(self) -> Route {
  if @keep is some(keep) { return :file_and_keep(keep) }  // A stream has been refused.

  is_stream = saving.is_stream(@path) catch io.Error { reason: :denied, .. } {
    return :forbidden_link
  }

  if is_stream { :stream } else { :file }
}

fn Output.find_place(self) -> Place {
  place = Place.find(@path)

  // A link may have been switched while the zones were read.
  if place.has_file_of(@zones) { fail would_replace_zones() }

  place
}

fn would_replace_zones() -> Refused { Refused { message: "the output would replace the zones" } }

fn write_to_stream(path: Path, fill: fn(fn([u8]) fails io.Error) fails io.Error) -> Outcome {
  if try_to_save_as_file(path, fill) { return :saved(false) }

  var cells = List<u8>()
  fill(bytes => cells.extend(bytes))
  io.save(path, cells)
  :streamed
}

// Of the devices, only /dev/null can be saved to a piece at a time, as a file is. This returns
// false for the others, such as /dev/stdout, which `io.save_with` calls invalid.
fn try_to_save_as_file(path: Path, fill: fn(fn([u8]) fails io.Error) fails io.Error) -> Bool {
  io.save_with(path, fill: fill) catch io.Error { reason: :invalid, .. } { return false }
  true
}
