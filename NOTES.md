# Notes

## Open questions about the spec
- **"A binary tree of map squares"** is read as a binary file that holds a tree with four branches
  at each square, since the spec goes on to divide the map into quarters.
- **Which squares have lists?** Only the undivided ones. A divided square holds just the links to
  its quarters, because a lookup never needs more of it.
- **A hole's edge** is a boundary of its zone, so a point on it is served. But a hole never adds to
  a zone: where its edge runs outside the outline, or through another hole, nobody is served.
- **An outline or a hole that crosses itself** is accepted, and read by the even-odd rule: a place
  that it goes around twice isn't enclosed.

## Rules that must always hold
1. A lookup names exactly the restaurants whose outlines serve the address, each once. An address
   on a boundary is served, and one inside a hole isn't.
2. Changing the minimum size, or the number of edges that's too many, never changes an answer.
3. A square is divided only while it has too many edges and is above the minimum size.
4. A lookup reads only the squares that hold the address, with their lists and the names that it
   prints, and the number of bytes that it reports is the number that it read.
5. A list that several squares have in common is stored once.
6. A damaged file is refused, and never gives a wrong answer.
7. A compile that fails or is cut short leaves the previous file as it was.
