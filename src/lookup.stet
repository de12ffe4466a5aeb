// Answers for one address, from the few records of a cell file that concern it.
import ./geometry { Point }
import ./source { Source, Unreadable }
import ./v1/lookup as v1_lookup
import ./v1/records as v1_records

pub data Answer { restaurants: List<Text>, bytes_read: Int }

// The restaurants are sorted by name.
pub fn look_up(path: Path, address: Point) -> Answer {
  var source = Source.open(path)
  if source.read_signature() != v1_records.signature.bytes { fail Unreadable.wrong_kind }

  restaurants = v1_lookup.restaurants_at(edit source, address)
  Answer { restaurants, bytes_read: source.bytes_read }
}
