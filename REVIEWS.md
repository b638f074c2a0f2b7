# Reviews

## 2027-01-08, of d1a882d

Three bugs, all in what the page takes a key or a finger to mean. Each was seen both in a page test
and in the built site, driven by Chromium's own input events. Places are in cells.

### Bugs, worst first

**1. Holding a key for two seconds uses up every Undo, and loses the later years for good.**

- Input: pause, enter a bare chamber, and open a leak at 150 with rate 5. Hurry past 60,000 years,
  and go back to 21,000. Hold D down for two seconds, which is one press and 59 repeats. Then Undo.
- Right: one Undo puts the leak back at 150, and brings back the years after 21,000. The ticket says
  that "one key press is one change", and README.md that Undo puts back any later years.
- Seen: each repeat is a change of its own. Undo works 50 times and is then disabled, with the
  timeline still ending at 21,000. The 40,000 later years can't be got back, and no earlier change
  can be undone. Nothing warns of that. Holding U with the Chisel does the same in the Great Hall,
  even with the lamp standing still.

**2. A finger that slides a mark by five cells opens a second leak, and doesn't move the first.**

- Input: as in the ticket's case 7, pause the Great Hall in a window of 390 by 760. Put a finger on
  the middle of the mark at 258, slide it to 263, and lift it. In pixels that's from (199.75, 176.7)
  to (209.25, 176.7).
- Right: the leak is at 263 with rate 6, or at worst it's only chosen. The ticket is about mending a
  leak that's "a little off", and says that "moving a leak never opens, plugs or alters another".
  README.md lets a tap near a mark open a leak, but a tap where this finger landed only chooses.
- Seen: the leak at 258 stays, and a new one with rate 3 is opened at 263, and chosen. Slides from
  258 to 253, 260 to 263 and 261 to 264 open one too, while 258 to 264 moves the leak. In a window
  of 1024 by 640, a mouse that slides from 261 to 263 also opens one.

**3. A key on the rate slider can join a drag that ended long ago, so Undo goes back too far.**

- Input: pause, enter a bare chamber, and open a leak at 150 with rate 5. At year 20,000, drag the
  Drip rate slider from 5 to 6 and back to 5, and let go. Hurry past 50,000 years by H, and pause by
  P. Press the right arrow, which sets the slider to 6. Undo once.
- Right: the cave stays in that year, past 50,000, with rate 5. By README.md the drag and the key
  press are two changes, and Undo goes to just before the latest.
- Seen: the cave goes back to year 20,000, and the 30,000 years since leave the timeline. Redo
  brings them back with rate 6, but the key press can't be undone by itself.

### For the owner to decide

- **A drag straight down moves a leak, unless it began in the leak's own column.** With a leak at
  150, a drag from (153, 53) to (153, 93) is a change, and in the past it removes the later years
  until it's undone. README.md says so, but a cell is under 2 pixels on a phone, so a finger will
  seldom get what case 5 promises.
- **A short slide does nothing.** On the phone, a slide of up to 4 cells from a mark's middle only
  chooses the leak, and there are no A and D keys. The visitor has to zoom, or slide out and back.
- **The controls cover the cave's floor on a phone that's held sideways.** At 844 by 390 they take
  the lower 40% of the window, with most of the stalagmites. At 360 by 640 they cover the floor too.
- **A jump can take seconds in a chamber whose only change was undone.** Hurry the Great Hall to
  301,000, open a leak, Undo, hurry to 820,000, Redo, Undo, and go to 299,000. That took 2.8 s,
  where README.md gives half a second for the chambers as they come. The next jumps were quick.

### Also tried, and nothing found

- About 1,400 random drags, keys and bursts of hurrying in the built site, with keys pressed in the
  middle of drags. The figures always added up, Undo and then Redo gave the same page, a revisited
  year had the same figures, and there was no panic.
- 36 random histories of 70 steps in the world alone, with stretches of up to 220,000 years, and
  with memory or edits in short supply. Each year that was revisited, undone or redone had the same
  stone, drops and leaks.
- The Great Hall to 1,100,000 years, with two branches of 450,000 years undone. The page's whole
  heap peaked near 225 MB, jumps took up to 0.25 s, and year 120,000 had the ticket's figures.
- Keys while the guide or the question about leaving is open, a stroke that's let go over the
  controls, and both sliders dragged out and back by mouse and by finger.

Nothing was run on a real GPU or a real phone.
