# Notes

## Open questions
- **Do cast, props and vehicles share one set of IDs?** The spec says that one ID may not go to different elements, so they do: cast member `1` and vehicle `1` conflict. Some productions number each category from 1, and would have to write `1` and `V1`.
- **What should happen to a board that's already there?** The spec doesn't say, and the director may have reordered it. So it's kept and the call fails, unless the caller asks to replace it. A replaced board starts again in script order.
- **What does a sheet look like?** The spec gives no format, so README.md defines a plain-text one.

## Rules that must always hold
1. A strip's color depends only on interior or exterior and day or night, and each of the four combinations has its own color.
2. Every scene on a valid sheet is on exactly one strip.
3. The board's total length in eighths is the sum of the sheets' lengths.
4. Every element in the table links to at least one scene that's on the board.
5. If two sheets give one ID to different elements, or one element two IDs, nothing is written and both sheets are named.
6. The director's order is never overwritten, unless the caller asks for that.
