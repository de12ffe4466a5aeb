import ./source { Source }

// Opens a file of records as a lookup does, whatever its signature is.
pub fn open_stamped(path: Path) -> Source {
  var source = Source.open(path)
  source.read_stamp()
  source
}
