# Reviews

## 2027-01-08, of 1c85728

### Bugs, worst first

Each was seen in the release build, in Chromium, in a window of 1366 by 768 unless it says otherwise.

1. **A double click on "Forget" can forget two charts.**
   - Input: in a new class with Ann, Bo, Cy and Dev, use "Start the next chart" four times. Open History, scroll to the bottom, and double-click "Forget" on Chart 1.
   - Right answer: only Chart 1 goes. Nobody asked to forget another, and the project's own test is called "a double click forgets only one chart". That's what happens on the other three cards.
   - What it did: Chart 1 and Chart 2 both went, and that was saved. "That chart no longer counts. Undo brings it back." showed twice, naming neither. One Undo gave back only Chart 2, and a reload ends the chance to undo. It's the same with 30 to 400 ms between the clicks, with 3 or 6 charts, and at 1920 by 1080. At 375 by 700, scrolled to the bottom, a double click on the sample class's "Start of term" empties its History.
2. **At tables, the old-partner badges hide the initials that tell two pupils apart.**
   - Input: in a new class, choose "Tables of 4", and add Muhammad A., Muhammad K., Christopher B., Christopher D., Ann, Bo, Cy, Dev, Eli, Fay, Gus and Hal. Start the next chart, and bring back Chart 1.
   - Right answer: the plan shows who is at each desk. The page itself tells a teacher to "Add an initial to tell them apart".
   - What it did: row 1 of the Seating plan reads "Muhammad", "Muhammad", "Christopher", "Christopher", with a badge over each initial. Other names on two lines lose letters, at tables of 6 too. The printed sheets have no badges.
3. **A confirmed "Delete" does nothing, and says nothing, if another tab has changed the class.**
   - Input: have the classes Otters and Wrens, with Otters open in two tabs. In the first, choose "Delete this class…". In the second, swap two pupils. In the first, click "Delete".
   - Right answer: Otters is deleted, or the page says why it wasn't. The teacher has confirmed that its private notes are to go.
   - What it did: the dialog closed with no message, and Otters was still open and saved. Asking again deleted it.

### For the owner to decide

README.md names the first four. The rest are cases that it leaves open.

- **Saved classes that can't be read are out of a teacher's reach.** With the last three characters cut off the saved text, the page warns. One Shuffle then ends the warning, and the text, which is nearly whole, is never offered as a file.
- **A pin stops "Bring back",** which the ticket doesn't list as a reason: "Chart 1 would move Ann, who is pinned. Unpin them first."
- **Only looking at another class in a second tab empties Undo in the first.** Remove Bo in one tab, and open another class in the other. Bo and his notes can't be brought back, though the page said "Undo brings them back."
- **When a pupil's only helper leaves, the need goes too.** Ann is protected, and must sit with Bo. Remove Bo, and Seating says "Every need is met", with no word that she now has no helper.
- **A change to the room can break a protected need with no warning on that screen.** Ann is protected and needs the front. Take away her desk in row 1, seat 1, and she's moved to row 2, though seats 5 and 6 of row 1 are free. Seating does list it.
- **The page can offer a title that's in use.** File two charts, forget Chart 1 and file another. History has two called "Chart 2", so "Chart 2 is back." doesn't say which.
- **A double click on "Do it" makes two swaps,** and the teacher hasn't read the second. The sample class goes from 5 broken needs to 1, after "That leaves 2 broken needs."

### Tried, with nothing wrong

- 210 random classes on the real page, in every style, with gaps, aisles, pins and support plans, against a separate model in JavaScript. It compared the needs, old partners, each desk's number and mark, the suggestion, what a shuffle must keep, 630 tries of "Bring back", Undo, and the layout and words of both sheets.
- Ten charts in a row, in pairs, rows and tables of 4. Printing to PDF gave two pages, upright or sideways, with a long class name or with notes open.
- Names with markup, tabs, accents, emoji and other scripts. Backups that were empty, cut short, doubled, restored twice or inside another's class name. A time zone that's a day ahead.
- A tab that was frozen, or left and returned to with Back, while another saved. Full storage, two classes with one name, shortcuts in an open form, and double clicks on "Remove" and "Save".
- 144 pupils with 40 earlier charts, one run each: a shuffle took 2 s, opening History 4 s, and "Bring back" 1 s.
