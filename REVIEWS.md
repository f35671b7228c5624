# Reviews

## 2027-01-08, of 1c85728

### Bugs, worst first

Each was seen in the release build, in Chromium, in a window of 1366 by 768 unless it says otherwise.

1. **A double click on "Forget" can forget two charts.**
   - Input: in a new class with Ann, Bo, Cy and Dev, use "Start the next chart" four times. Open History, scroll to the bottom, and double-click "Forget" on Chart 1.
   - Right answer: only Chart 1 goes. Nobody asked to forget another, and the project's own test is called "a double click forgets only one chart". That's what happens on the other three cards.
   - What it did: Chart 1 and Chart 2 both went, and that was saved. "That chart no longer counts. Undo brings it back." showed twice, naming neither. One Undo gave back only Chart 2, and a reload ends the chance to undo. It's the same with 30 to 400 ms between the clicks, with 3 or 6 charts, and at 1920 by 1080. At 375 by 700, scrolled to the bottom, a double click on the sample class's "Start of term" empties its History.
2. **At tables, the old-partner badges hide the initials that tell two pupils apart.**
   - Input: in a new class, choose "Tables of 4", and add Muhammad A., Muhammad K., Christopher B., Christopher D., Ann, Bo, Cy, Dev, Eli, Fay, Gus and Hal. Start the next chart, and bring back Chart 1.
   - Right answer: the plan shows who is at each desk. The page itself tells a teacher to "Add an initial to tell them apart".
   - What it did: row 1 of the Seating plan reads "Muhammad", "Muhammad", "Christopher", "Christopher", with a badge over each initial. Other names on two lines lose letters, at tables of 6 too. The printed sheets have no badges.
3. **A confirmed "Delete" does nothing, and says nothing, if another tab has changed the class.**
   - Input: have the classes Otters and Wrens, with Otters open in two tabs. In the first, choose "Delete this class…". In the second, swap two pupils. In the first, click "Delete".
   - Right answer: Otters is deleted, or the page says why it wasn't. The teacher has confirmed that its private notes are to go.
   - What it did: the dialog closed with no message, and Otters was still open and saved. Asking again deleted it.

### For the owner to decide

README.md names the first four. The rest are cases that it leaves open.

- **Saved classes that can't be read are out of a teacher's reach.** With the last three characters cut off the saved text, the page warns. One Shuffle then ends the warning, and the text, which is nearly whole, is never offered as a file.
- **A pin stops "Bring back",** which the ticket doesn't list as a reason: "Chart 1 would move Ann, who is pinned. Unpin them first."
- **Only looking at another class in a second tab empties Undo in the first.** Remove Bo in one tab, and open another class in the other. Bo and his notes can't be brought back, though the page said "Undo brings them back."
- **When a pupil's only helper leaves, the need goes too.** Ann is protected, and must sit with Bo. Remove Bo, and Seating says "Every need is met", with no word that she now has no helper.
- **A change to the room can break a protected need with no warning on that screen.** Ann is protected and needs the front. Take away her desk in row 1, seat 1, and she's moved to row 2, though seats 5 and 6 of row 1 are free. Seating does list it.
- **The page can offer a title that's in use.** File two charts, forget Chart 1 and file another. History has two called "Chart 2", so "Chart 2 is back." doesn't say which.
- **A double click on "Do it" makes two swaps,** and the teacher hasn't read the second. The sample class goes from 5 broken needs to 1, after "That leaves 2 broken needs."

### Tried, with nothing wrong

- 210 random classes on the real page, in every style, with gaps, aisles, pins and support plans, against a separate model in JavaScript. It compared the needs, old partners, each desk's number and mark, the suggestion, what a shuffle must keep, 630 tries of "Bring back", Undo, and the layout and words of both sheets.
- Ten charts in a row, in pairs, rows and tables of 4. Printing to PDF gave two pages, upright or sideways, with a long class name or with notes open.
- Names with markup, tabs, accents, emoji and other scripts. Backups that were empty, cut short, doubled, restored twice or inside another's class name. A time zone that's a day ahead.
- A tab that was frozen, or left and returned to with Back, while another saved. Full storage, two classes with one name, shortcuts in an open form, and double clicks on "Remove" and "Save".
- 144 pupils with 40 earlier charts, one run each: a shuffle took 2 s, opening History 4 s, and "Bring back" 1 s.

## 2027-01-08, a second look, of 6f0549d

The code hasn't changed, so the three bugs above are still open. This review used the release build in Chromium too, and looked where that one didn't.

### One more bug

1. **Save throws away a classmate's name that was typed but not picked from the list, and says nothing.**
   - Input: in a new class, add Ann, Bo, Cy and Dev. Open Ann's notes, and type "Bo" in "Keep apart from". Click in "Private remark", tick "Protect their needs", and Save. The field reads "Bo" until the form closes.
   - Right answer: Ann and Bo are kept apart, or the form stays open and says that Bo hasn't been chosen. The teacher saved a form that showed a classmate's exact name, and every other field is saved as it shows.
   - What it did: the form closed with no message, and saved "Protected" without the note. Seating has Ann beside Bo, and says "Every need is met". "Sit with one of" loses "Dev" in the same way. So does leaving the field by Tab, or going straight to Save. With a misspelling, such as "Boo", Enter in the field closes the form without the note too.

### For the owner to decide

- **A whole name and Enter can choose another pupil.** Add Hannah, Cy, Ann and Bo, in that order. In Bo's "Keep apart from", type "Ann" and press Enter. Hannah is first in the list, so she's chosen, and a second Enter saves "Apart from Hannah". The chip does show her name.
- **Sitting alone doesn't go by turns.** With 23 pupils in pairs and no notes, each of three runs of ten charts left somebody without a partner twice, once in two charts running, while most never had a turn. Neither Seating nor History counts it.
- **Opening a class is a step to undo.** Remove a pupil, look at another class and come back, and Undo opens that other class, with the pupil still gone. After an Undo, the same look ends the chance to Redo.
- **A reload opens the class of whichever tab saved last,** though README.md says that each tab has its own. With Otters in one tab, open Period 3 in another, and reload the first. It shows Period 3.
- **A double click on a desk under Room moves its pupil, and leaves the room as it was.** Give the sample class a fifth row, and double-click row 1, seat 1. Amara, who needs the front, ends up in row 5.
- **Some names print very small.** With 30 pupils in pairs, on an upright page, "Jean-Baptiste" is about 5 points on the door's sheet, where "Emma Brown" is about 9. At tables of 6, the longest names are about 4 points on the teacher's.
- **Some names that a teacher would call the same are both accepted:** "O'Brien" and "O’Brien", and the Turkish "IŞIK" and "Işık", which differ only in case.
- **On a phone, a long name runs into the explanation of the protection mark.** At 375 by 700, pick a protected "Christopher Thompson" who has one suitable desk, and the two lines overlap by 9 pixels.

### Tried, with nothing wrong

- Killing the browser just after a change, a browser that refuses storage, and a backup with a byte order mark and Windows line ends.
- A tab of the version before support plans, left open beside the new one. It couldn't save over a plan, and said that it hadn't saved.
- The keyboard: Undo after the focused button has gone, in the class list and under a question, Enter held on "Forget" and "Remove", "p" in the class menu, and Escape in a list of classmates.
- Double taps on "Remove", and double clicks on it at the end of a scrolled list, on "Remember and shuffle", on "Bring back" and on a classmate in the list.
- Printing with a tooltip or a list of classmates open, and in dark mode. Thirty names of up to six words stayed on their desks on both sheets. The protection marks and numbers covered no name of three lines.
- 18 full classes of 30 or 36, built from a chart that met every need and then scrambled, in pairs and at both kinds of table. They had chatty pupils, keeping apart, the front and support plans. One shuffle met every need each time.
- Every pupil protected, with many notes each, one run apiece: a shuffle took 7 s for 36 pupils, and up to 17 s for 144. A swap took up to 2 s.
