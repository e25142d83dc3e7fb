# Reviews

## 2027-01-07, at 8cb0797
No bug found. Each case under "For the owner to decide" is deliberate or follows from README.md, but could hurt a user.

### What was tried
All of it was through a separate program that imports the package, on a real disk.
- 3,000 random folders and boards, with `Was` lines, ties, every line break and odd spellings. Each update's bytes and four lists matched a model that was written for this review, and a second update changed nothing.
- Every Unicode character in a scene number, and every cased letter with each combining mark from U+0300 to U+036F. A number that has been written always reads back as itself.
- A board cut at every byte, doubled, or kept among the sheets. Links, pipes, odd and non-UTF-8 file names, 300 nested folders, and names that lead out of the folder.
- 2,000 updates of one board, by 8 programs at once. All succeeded, and the schedule was kept.
- 50,000 sheets, sheets of nearly 1 MB, a million day breaks and a million dropped strips. None took over 3 seconds.

### For the owner to decide
Worst first. Each starts from the sheets and the director's board in the ticket on renumbering: day 1 has scenes 3 and 2, day 2 has scene 4, and scene 1 is unscheduled.

1. **When an old number is used again, its shooting day goes to another scene.** This is the open question in NOTES.md. The ticket has the renumbered scene take the strip, with no such exception.
   - Scene 4's sheet becomes `Scene: 1A` and `Was: 4`, and a new scene 4 is written, also INT NIGHT and 5 eighths. The ticket gives day 2 to 1A. The update gives it to the new scene, which nobody scheduled, and leaves 1A unscheduled. The caller is told only that 1A was added, so nothing says that day 2 is now another scene.
   - A sheet of 0 eighths that's kept for the omitted scene 4 does the same, except that 4 is listed as changed.
   - Scene 3 becomes 4 with `Was: 3`, and 4 becomes 5 with `Was: 4`. The harbor's night scene moves from day 1 to day 2, and day 2's scene is unscheduled. The lists say that 3 was dropped, 4 changed and 5 added, and nothing renumbered. If 3 and 4 swap numbers, they swap days, and are only listed as changed.
2. **One update with sheets missing empties the schedule for good.** Update from a subfolder that has only scene 1. Strips 3, 2 and 4 are listed as dropped, but by then the board is saved, and a caller has no way to see the lists first. Updating from the right folder brings them back unscheduled, and both days stay empty.
3. **A note at the end of a strip's line is erased.** Type a space and `# needs a crane` after strip 3's `18`. The update succeeds, the note is gone, and 3 is listed as changed though its sheet hasn't. After a tab, the same note fails the update and is kept. Likewise, joining `end of day` onto strip 2's line with a space loses the break, and makes one day of 26 eighths.
4. **Lines outside the headings are lost without a failure.** README.md warns of notes there, but it goes for strips and day breaks too. Move `# Harbor` and strip 3 just above `[strips]`: the comment is gone, and scene 3 leaves day 1 and is listed as added.
5. **An edit that's saved during an update is lost,** as README.md warns, and the call succeeds. It was seen with a board of 80 MB, which makes the call slow enough to hit.
6. **A sheet that isn't UTF-8 fails with `io.Error`, and not `BadSheet`.** Save `Cast: 2 = Inés` as Latin-1. The failure names the file but no line, and nothing is written. A test asks for this, but README.md's table would lead a caller to catch `BadSheet`.

The limits on spelling that the owner has settled (`Mara, Tom`, `Işık` and `IŞIK`, `101-01` and `101-1`) are as README.md gives them.
