// Helpers for the tests of records and tables, whose files needn't be whole cell files.
import io
import ./records { Writer }
import ./source { Source }

const any_signature = "8 bytes\n"
pub const any_stamp: u32 = 77

// Saves a file of the records that `fill` writes, and returns what `fill` does.
pub fn save_stamped<T>(path: Path, fill: fn(edit Writer, fn([u8])) -> T) -> T {
  var file = List<u8>()
  var writer = Writer.start(any_signature, any_stamp, bytes => file.extend(bytes))
  filled = fill(edit writer, bytes => file.extend(bytes))
  writer.flush(bytes => file.extend(bytes))
  expect writer.position() == file.size
  io.save(path, file, durable: false)
  filled
}

// Opens a file of records as a lookup does, whatever its signature is.
pub fn open_stamped(path: Path) -> Source {
  var source = Source.open(path)
  source.read_stamp()
  source
}
