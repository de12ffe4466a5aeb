# The cell file

A *field* is a whole number in a given count of bytes, lowest first. A *number* is a field of 1 to 8
bytes, whose lowest three bits are that count less 1, and whose other bits are its value.

A *record* is a body, and then a field of 4 bytes: the body's CRC-32C, exclusive-or the record's
*seal*. A *link* is the size of a record's body and then the record's offset in the file, both as
numbers. An empty body has no record, and its link has no offset. Squares and lists of one kind that
are identical share a record.

| Bytes | What |
|-|-|
| 8 | `ZCELLS3` and a line feed |
| 4 | the *stamp*, as a field |
| any | records, of which the map is the last |
| 1 | the size of the map's body |

A record's seal is the low 32 bits of stamp + offset + offset / 2^32, so a record only passes in its
own place in its own file. The stamp is a hash of the zones and the limits, which a reader takes as
it finds it.

A lookup also reads two earlier formats. One begins with `ZCELLS2`, and differs only in having no
stamp, and seals of 0. The other begins with `ZCELLS1`, and
[src/first_format/FORMAT.md](src/first_format/FORMAT.md) describes it.

## Shapes and tables
A *shape* is an outline with its holes, which one or more zones have. A *ring's id* is its shape's
index times 2 to the power of the map's *ring bits*, plus 0 for the outline, 1 for the first hole and
so on.

A *table* is records of one size, one after another. It's given by the link to its first record, and
then their count as a number. An *index* of a table is a field of the fewest bytes that hold its
highest index, and at least 1.

| Table | Each record's body |
|-|-|
| Names | The names of the restaurants that have the shape with this index, padded with zeros. |
| Vertices | A vertex's x and y less the map's lowest vertex, as fields of the map's coordinate size. The bytes that are left are a field with its ring's id. |

A ring's vertices are in order, and its last repeats its first. An edge has the index of the vertex
that it starts from, and ends at the next.

*Names* are any count of items. Each begins with a number, n.
- If n is even, a name's rank follows, as a number, and then the name, in n / 2 bytes of UTF-8. The
  rank is how many of the file's names come before it, in the order of their bytes.
- If it's odd, the offset of a record with more names follows, as a number. Its body has (n - 1) / 2
  bytes. No name is more than two such links from the table.

## Squares
A *point* is its x and y, each plus 2^61, as fields of 8 bytes.

| Record | Body |
|-|-|
| Map | Its own offset, as a number. Its square's lowest corner, as a point. The base 2 logarithm of its width, as a number. The table of names, and that of vertices. The lowest x and y of any vertex, as a point. The coordinate size and the ring bits, as numbers. Its square's entry. |
| Divided square | The entries of its quarters: low x and low y, high x and low y, low x and high y, high x and high y. |
| Covering list | In rising order, the index of each shape that covers all of the square, but not all of the square that it's a quarter of. |
| Edge list | The index of each edge that counts toward the square, in the order of their rings' ids and then of their indexes. |
| Corner bits | A bit for each edge in an edge list, starting from the lowest bit of the first byte. |

So the shapes that cover a square are those in its covering list, and in the lists of the squares
above it. A square's *entry* has:
1. The link to its covering list.
2. If it's divided, the link to its record, and otherwise the link to its edge list. In this link the
   size is doubled, and 1 is added if it's divided.
3. If it's undivided and has edges, its corner bits. For up to 56 edges they're a number, with the
   last edge in its lowest bit. For more, this is the link to their record.

An edge's corner bit is 1 if its ring shuts out the square's lowest corner, which an outline does by
not enclosing it, and a hole by enclosing it. The corner is first nudged by a hair toward high x, and
by far less toward high y. If a shape's holes have edges in a square and its outline has none, the
outline encloses the square.
