# Reviews

## 2027-01-07, at 8cb0797
No bug found. Each case under "For the owner to decide" is deliberate or follows from README.md, but could hurt a user.

### What was tried
All of it was through a separate program that imports the package, on a real disk.
- 3,000 random folders and boards, with `Was` lines, ties, every line break and odd spellings. Each update's bytes and four lists matched a model that was written for this review, and a second update changed nothing.
- Every Unicode character in a scene number, and every cased letter with each combining mark from U+0300 to U+036F. A number that has been written always reads back as itself.
- A board cut at every byte, doubled, or kept among the sheets. Links, pipes, odd and non-UTF-8 file names, 300 nested folders, and names that lead out of the folder.
- 2,000 updates of one board, by 8 programs at once. All succeeded, and the schedule was kept.
- 50,000 sheets, sheets of nearly 1 MB, a million day breaks and a million dropped strips. None took over 3 seconds.

### For the owner to decide
Worst first. Each starts from the sheets and the director's board in the ticket on renumbering: day 1 has scenes 3 and 2, day 2 has scene 4, and scene 1 is unscheduled.

1. **When an old number is used again, its shooting day goes to another scene.** This is the open question in NOTES.md. The ticket has the renumbered scene take the strip, with no such exception.
   - Scene 4's sheet becomes `Scene: 1A` and `Was: 4`, and a new scene 4 is written, also INT NIGHT and 5 eighths. The ticket gives day 2 to 1A. The update gives it to the new scene, which nobody scheduled, and leaves 1A unscheduled. The caller is told only that 1A was added, so nothing says that day 2 is now another scene.
   - A sheet of 0 eighths that's kept for the omitted scene 4 does the same, except that 4 is listed as changed.
   - Scene 3 becomes 4 with `Was: 3`, and 4 becomes 5 with `Was: 4`. The harbor's night scene moves from day 1 to day 2, and day 2's scene is unscheduled. The lists say that 3 was dropped, 4 changed and 5 added, and nothing renumbered. If 3 and 4 swap numbers, they swap days, and are only listed as changed.
2. **One update with sheets missing empties the schedule for good.** Update from a subfolder that has only scene 1. Strips 3, 2 and 4 are listed as dropped, but by then the board is saved, and a caller has no way to see the lists first. Updating from the right folder brings them back unscheduled, and both days stay empty.
3. **A note at the end of a strip's line is erased.** Type a space and `# needs a crane` after strip 3's `18`. The update succeeds, the note is gone, and 3 is listed as changed though its sheet hasn't. After a tab, the same note fails the update and is kept. Likewise, joining `end of day` onto strip 2's line with a space loses the break, and makes one day of 26 eighths.
4. **Lines outside the headings are lost without a failure.** README.md warns of notes there, but it goes for strips and day breaks too. Move `# Harbor` and strip 3 just above `[strips]`: the comment is gone, and scene 3 leaves day 1 and is listed as added.
5. **An edit that's saved during an update is lost,** as README.md warns, and the call succeeds. It was seen with a board of 80 MB, which makes the call slow enough to hit.
6. **A sheet that isn't UTF-8 fails with `io.Error`, and not `BadSheet`.** Save `Cast: 2 = Inés` as Latin-1. The failure names the file but no line, and nothing is written. A test asks for this, but README.md's table would lead a caller to catch `BadSheet`.

The limits on spelling that the owner has settled (`Mara, Tom`, `Işık` and `IŞIK`, `101-01` and `101-1`) are as README.md gives them.

## 2027-01-07, at 6de65fe
Two bugs found. This review looked where the one above didn't, and left README.md's "What's proved" alone.

### Bugs
Worst first.

1. **Saving the board in an editor during an update can erase the whole schedule.**
   - Input: the sheets and the director's board in the ticket on renumbering. Open the board in Vim, change nothing and save it, while a tool runs an update. To see it every time, save in two steps, as many editors do: in Python, `f = open(board, "w")`, then run the update, and then write the board's own text to `f` and close it.
   - Right answer: the board still has `# Harbor`, the order 3, 2, 4, 1 and both days, whether the update succeeds or fails (rule 11). README.md warns that a file which is written during the call is overwritten, and so that the edit may be lost. But there's no edit here, and what's lost had been saved before the call.
   - What it did: the update and the editor both succeeded. The file was a new board, with strips 1, 2, 3 and 4, no days and no comment, and no copy of the old one was left in the folder. The caller was told that all four scenes were added. With a tool that updates once whenever the board's file changes, it happened in 24 of 300 saves by Vim. With one that updates nonstop, it was 2 of 300, and with no updates, none.
   - This isn't case 5 above, which loses only the latest edit. The owner's rule that an empty file gets a new board bears on it.
2. **Angle quotes hide a conflict.**
   - Input: scene 1's sheet has `Prop: P1 = "Wanted" poster`, and scene 2's has `Prop: P2 = «Wanted» poster`.
   - Right answer: a `Conflict` that names both sheets, and nothing written, as with `“Wanted” poster`. README.md says that names are compared ignoring "the style of quotes and dashes", and these are the usual quotes in French, Spanish and Russian. NOTES.md speaks only of curly quotes, but the limits on spelling that the owner settled don't cover these.
   - What it did: it wrote a board with the one prop on two rows, P1 and P2. If both sheets say P1, it refuses them as one ID for two elements. The same goes for `»Wanted«`, for `« Wanted »` with no-break spaces, and for `‹W›` against `'W'`. It also goes for `Key--brass` against `Key—brass`, which is what some editors make of those keys.

### What was tried
All of it was through a separate program that added the package as README.md says, on a real disk. Apart from the bugs and the cases below, nothing went wrong.
- README.md's two examples, with its `limits` block. Grants that are restricted by name or by size.
- 3,262 writes, replacements and updates, each with an error or a kill at one of its system calls on files. The board was always the old one or the new one, and the new one if the call succeeded. After a kill, the next call succeeded and left no stray file.
- A board with its own permissions and attributes, which are kept. One behind a symbolic link, which is refused, and one with a hard link, whose other name keeps the old board.
- Lines that resemble strips, breaks, headings and elements. Two sheets in one file, editors' backups, one project inside another, and a board that's saved as quoted TSV, which is refused.
- Renumbering over several updates, lengths at the edge of an Int, and the order of 31 odd scene numbers.
- 2 million links between elements and scenes, 400,000 names that aren't ASCII, 30,000 subfolders, 30,000 old boards among the sheets, 50,000 scenes with the same `Was`, and a scene number of 800 KB. None took over 3 seconds.

### For the owner to decide
Worst first, from the same sheets and board. Each is deliberate or follows from README.md.

1. **A scene that's given a cut scene's number moves to that scene's day.** Delete scene 2's sheet, and change scene 4's to `Scene: 2` and `Was: 4`. It moves from day 2 to day 1. The lists say that 4 was dropped and 2 changed, and nothing renumbered. The ticket asks for this, so settling the open question in NOTES.md wouldn't change it.
2. **A `Was` line only gets one try.** Copy scene 4's sheet as `Scene: 1A` with `Was: 4`, and update before deleting the old one. 1A is added, unscheduled. Deleting the old sheet and updating again then empties day 2. A scene also loses its day if it's renumbered twice between updates and names only its last number, or if it's renumbered again later and still says `Was: 4`.
3. **An update can fail after it has saved, and then its lists are lost.** Delete scene 4's sheet, add scene 5's, and fail the last sync of the folder. The call fails with `io.Error`, though the board has been updated. Trying again gives four empty lists, so the crew is never told that 4 was dropped and 5 added.
4. **Any line of five fields that begins with one word is taken for a strip.** A row such as `LUNCH→13:00→to→14:00→pier` is erased, and `LUNCH` is listed as dropped. Splitting strip 3 over two days as `3pt1` and `3pt2`, or marking strip 4 as `4*`, takes the scene off its day. So does the `1.1` that a spreadsheet may make of scene `1.10`. Each is listed as dropped and added, but only once the board is saved.
