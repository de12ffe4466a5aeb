# The first cell file format
A compile no longer writes this, but a lookup still reads it.

A *number* is an unsigned LEB128 varint. A *link* is the offset of a record from the start of the
file. A *checksum* is the CRC-32 of the bytes above it in its table, as 4 bytes, lowest first.

The file begins with a header.

| Bytes | What |
|-|-|
| 8 | `ZCELLS1` and a line feed |
| 8 | the link to the record that a reader starts from, lowest byte first |
| 4 | checksum |

The rest is records. No two have the same body, so whatever is identical is shared.

| Bytes | What |
|-|-|
| 1 to 5 | the size of the body, as a number |
| that many | the body |
| 4 | checksum |

## Bodies
A *point* is its x and y less those of the previous point in the body, or of 0,0 for the first. Each
is a number in zigzag form, in which 0, -1, 1, -2… are 0, 1, 2, 3…

| Record | Body |
|-|-|
| Map, where a reader starts | The map's lowest corner, as a point. Its width, a power of two, as a number. The link to its square. |
| Divided square | The byte 0. The links to its quarters: low x and low y, high x and low y, low x and high y, high x and high y. |
| Undivided square | The byte 1. The link to its covering list. The link to its edge list. Its corner bits. |
| Covering list | For each restaurant with a zone that covers the whole square, in rising order, the link to its name less the previous link. |
| Edge list | For each zone whose boundary crosses the square: the link to its restaurant's name, its number of holes here, and then its outline and each of those holes. Each is a count of edges, and two points for each edge. |
| Name | A restaurant's name, in UTF-8. |

Links in a body are numbers. There's one corner bit for each outline and hole in the edge list, in
the same order, starting from the lowest bit of the first byte. It's 1 if that ring encloses the
square's lowest corner, once the corner is nudged by a hair toward high x, and by far less toward
high y.
