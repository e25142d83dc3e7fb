# Notes

## Rules that must always hold
1. A strip's color depends only on interior or exterior and day or night, and each of the four combinations has its own color.
2. Every scene on a valid sheet is on exactly one strip.
3. The board's total length in eighths is the sum of the sheets' lengths.
4. Every element in the table links to at least one scene that's on the board.
5. If two sheets give one ID to different elements, or one element two IDs, nothing is written and both sheets are named.
6. No call overwrites a file, unless it was asked to replace and found a board or an empty file there, or was asked to update and found a board.
7. Every file in the folder is hidden, is a board, is read as a sheet, or fails the call.
8. The saved file says just what the board does, and that's the board which the caller gets.
9. Each element on a sheet has one row in the table, which lists each of its scenes once.
10. A line that gives two elements, each with its `=`, never makes a board.
11. An update keeps the director's strips, day breaks and comments in their order, and loses none except strips whose sheets are gone. It loses no strip or day break outside the headings either, but fails at its line.
12. The days' eighths and the unscheduled strips' eighths add up to the board's total.
13. A valid `Was` line changes nothing on a new or replaced board.
14. Updating again with the same sheets changes no byte.

## Other rules
Sheets:
- A file or a folder is hidden if its name begins with a dot. A link to a sheet is followed only if it stays inside the folder.
- A line ends at any of Unicode's line breaks: LF, CR, CR LF, a vertical tab, a form feed, U+0085, U+2028 or U+2029. A tab counts as a space.
- An unknown line, any other control character outside a comment, an empty file and a stray file such as Thumbs.db are all refused, and not skipped.
- Labels and values may be in any case. A setting may also be `INT.`, `EXT.`, `interior` or `exterior`, but INT/EXT, DAWN and DUSK are refused.
- A scene may be 0 eighths long, and may have no elements.
- Cast, props and vehicles share one set of IDs, so cast member `1` and vehicle `1` conflict.
- A sheet that contradicts itself about an ID is a conflict, which names that sheet twice. One that just repeats an element is fine.

Spelling and order:
- Scene numbers and IDs have one spelling, on the board and in an update's lists. It's in capitals, with no zeros at the start of the first number, so `012a` is `12A` and `p01` is `P1`. It has a straight quote or apostrophe for a curly one, a hyphen for a dash, three dots for an ellipsis, and no invisible characters, such as a soft hyphen, a zero-width space or a direction mark.
- An element's name is spelled as it is in its first scene. An accent makes a different name, and a space ends a run of hyphens or dashes.
- A name keeps its invisible characters, but can't consist of them alone. They don't end a run of hyphens, and don't count in deciding whether a `#` begins a word or has a digit after it.
- Script order is by number, with A12 before 12, and 12A after it. Each number in it counts by its value, so 101-01 is before 101-2. A scene number without digits comes first.
- The table lists the cast, then the props, then the vehicles, each by ID, with 2 before 10.

Updates:
- If both headings are missing, an update reports `[strips]`. It starts at the first `[strips]`, so a second one among the strips is a bad line.
- Any of Unicode's spaces, such as a no-break space, counts as a space around a strip's field. `INT.` and `interior` don't make a strip.
- A second strip for a scene, or a strip outside the headings, fails an update even if that scene has no sheet.
- The package's own two comment lines are passed over wherever they are among the strips, but one that has been reworded is the director's comment.
- A day break's digits are 0 to 9, and are never read, so the days are numbered afresh.
