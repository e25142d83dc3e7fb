# Notes

## Rules that must always hold
1. A strip's color depends only on interior or exterior and day or night, and each of the four combinations has its own color.
2. Every scene on a valid sheet is on exactly one strip.
3. The board's total length in eighths is the sum of the sheets' lengths.
4. Every element in the table links to at least one scene that's on the board.
5. If two sheets give one ID to different elements, or one element two IDs, nothing is written and both sheets are named.
6. No call overwrites a file, unless it was asked to replace and found a board or an empty file there, or was asked to update and found a board.
7. Every file in the folder is hidden, is a board, is read as a sheet, or fails the call.
8. The saved file says just what the board does, and that's the board which the caller gets.
9. Each element on a sheet has one row in the table, which lists each of its scenes once.
10. A line that gives two elements, each with its `=`, never makes a board.
11. An update keeps the director's strips, day breaks and comments in their order, and loses none except strips whose sheets are gone. It loses no strip or day break outside the headings either, but fails at its line.
12. The days' eighths and the unscheduled strips' eighths add up to the board's total.
13. A valid `Was` line changes nothing on a new or replaced board.
14. Updating again with the same sheets changes no byte.

## Other rules
- Cast, props and vehicles share one set of IDs, so cast member `1` and vehicle `1` conflict.
- INT/EXT, DAWN and DUSK are refused.
- A sheet's format is the plain-text one in README.md.
- Turkish `Işık` and `IŞIK`, look-alike letters and digits, and `101-01` and `101-1` are different.
- A sheet that's moved during both listings may be missed.
- Scene numbers and IDs are written in capitals, and without zeros at the start of their first number, so `012a` is scene `12A` and `p01` is ID `P1`.
- Script order is by number, with A12 before 12, and 12A after it. Each number in it counts by its value, so 101-01 is before 101-2. A scene number without digits comes first.
- A board that's already there is kept, unless the caller asks to replace or update it. A replaced board starts again in script order, with no days.
- If both headings are missing, an update reports `[strips]`. It starts at the first `[strips]`, so a second one among the strips is a bad line.
- A strip's scene number is refused if a sheet's would be, so one with a control character fails the update and isn't dropped.
- A no-break space, or any other of Unicode's spaces, counts as a space around a strip's field. `INT.` and `interior`, which a sheet may have, don't make a strip.
- Two strips for one scene fail an update even if that scene has no sheet, and so does a strip outside the headings.
- A scene that has no strip takes over the one that its `Was` line names, in its place, unless that number still has a sheet. Of several such scenes the first in script order does, and the others are added.
- A scene that takes over a strip is listed as renumbered, and not as added, nor its old number as dropped. If it's changed too, it's listed under its new number.
- The lists that an update returns spell scene numbers as the board does, so a dropped `04a` is `4A`.
- The package's own two comment lines are passed over wherever they are among the strips. One that has been reworded is the director's comment.
- A day break's digits are 0 to 9, and are never read, so the days are numbered afresh.
- The table lists the cast, then the props, then the vehicles, each by ID, with 2 before 10.
- An element's name is spelled as it is in its first scene. An accent makes a different name.
- Invisible characters, such as a soft hyphen, a zero-width space or a direction mark, are dropped from a scene number or an ID. A name keeps them, but they don't make it a different name, and it can't consist of them alone. They don't count in deciding whether a `#` begins a word or has a digit after it.
- A scene number or an ID is written with a straight quote or apostrophe for a curly one, a hyphen for a dash, and three dots for an ellipsis.
- In a name, a space ends a run of hyphens or dashes, and an invisible character doesn't.
- A sheet that contradicts itself about an ID is a conflict, which names that sheet twice. One that just repeats an element is fine.
- A scene may be 0 eighths long, and may have no elements.
- A sheet's labels and values may be in any case. A setting may also be `INT.`, `EXT.`, `interior` or `exterior`.
- Any of Unicode's line breaks ends a sheet's line: LF, CR, CR LF, a vertical tab, a form feed, U+0085, U+2028 or U+2029. A tab counts as a space.
- An unknown line, any other control character outside a comment, or an empty file is refused and not skipped. So is a stray file such as Thumbs.db.
- A file or a folder is hidden if its name begins with a dot.
- A link to a sheet is followed only if it stays inside the folder.
