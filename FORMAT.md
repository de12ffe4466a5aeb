# The cell file

A *number* is an unsigned LEB128 varint. A *link* is the offset of a record from the start of the
file. A *checksum* is the CRC-32 of the bytes above it in its table, as 4 bytes, lowest first.

The file begins with a header.

| Bytes | What |
|-|-|
| 8 | `ZCELLS1` and a line feed |
| 8 | the link to the record that a reader starts from, lowest byte first |
| 4 | checksum |

The rest is records. No two have the same body, so whatever is identical is shared.

| Bytes | What |
|-|-|
| 1 to 5 | the size of the body, as a number |
| that many | the body |
| 4 | checksum |
