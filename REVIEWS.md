# Reviews

## 2027-01-08, of d1a882d

Three bugs, all in what the page takes a key or a finger to mean. Each was seen both in a page test
and in the built site, driven by Chromium's own input events. Places are in cells.

### Bugs, worst first

**1. Holding a key for two seconds uses up every Undo, and loses the later years for good.**

- Input: pause, enter a bare chamber, and open a leak at 150 with rate 5. Hurry past 60,000 years,
  and go back to 21,000. Hold D down for two seconds, which is one press and 59 repeats. Then Undo.
- Right: one Undo puts the leak back at 150, and brings back the years after 21,000. The ticket says
  that "one key press is one change", and README.md that Undo puts back any later years.
- Seen: each repeat is a change of its own. Undo works 50 times and is then disabled, with the
  timeline still ending at 21,000. The 40,000 later years can't be got back, and no earlier change
  can be undone. Nothing warns of that. Holding U with the Chisel does the same in the Great Hall,
  even with the lamp standing still.

**2. A finger that slides a mark by five cells opens a second leak, and doesn't move the first.**

- Input: as in the ticket's case 7, pause the Great Hall in a window of 390 by 760. Put a finger on
  the middle of the mark at 258, slide it to 263, and lift it. In pixels that's from (199.75, 176.7)
  to (209.25, 176.7).
- Right: the leak is at 263 with rate 6, or at worst it's only chosen. The ticket is about mending a
  leak that's "a little off", and says that "moving a leak never opens, plugs or alters another".
  README.md lets a tap near a mark open a leak, but a tap where this finger landed only chooses.
- Seen: the leak at 258 stays, and a new one with rate 3 is opened at 263, and chosen. Slides from
  258 to 253, 260 to 263 and 261 to 264 open one too, while 258 to 264 moves the leak. In a window
  of 1024 by 640, a mouse that slides from 261 to 263 also opens one.

**3. A key on the rate slider can join a drag that ended long ago, so Undo goes back too far.**

- Input: pause, enter a bare chamber, and open a leak at 150 with rate 5. At year 20,000, drag the
  Drip rate slider from 5 to 6 and back to 5, and let go. Hurry past 50,000 years by H, and pause by
  P. Press the right arrow, which sets the slider to 6. Undo once.
- Right: the cave stays in that year, past 50,000, with rate 5. By README.md the drag and the key
  press are two changes, and Undo goes to just before the latest.
- Seen: the cave goes back to year 20,000, and the 30,000 years since leave the timeline. Redo
  brings them back with rate 6, but the key press can't be undone by itself.

### For the owner to decide

- **A drag straight down moves a leak, unless it began in the leak's own column.** With a leak at
  150, a drag from (153, 53) to (153, 93) is a change, and in the past it removes the later years
  until it's undone. README.md says so, but a cell is under 2 pixels on a phone, so a finger will
  seldom get what case 5 promises.
- **A short slide does nothing.** On the phone, a slide of up to 4 cells from a mark's middle only
  chooses the leak, and there are no A and D keys. The visitor has to zoom, or slide out and back.
- **The controls cover the cave's floor on a phone that's held sideways.** At 844 by 390 they take
  the lower 40% of the window, with most of the stalagmites. At 360 by 640 they cover the floor too.
- **A jump can take seconds in a chamber whose only change was undone.** Hurry the Great Hall to
  301,000, open a leak, Undo, hurry to 820,000, Redo, Undo, and go to 299,000. That took 2.8 s,
  where README.md gives half a second for the chambers as they come. The next jumps were quick.

### Also tried, and nothing found

- About 1,400 random drags, keys and bursts of hurrying in the built site, with keys pressed in the
  middle of drags. The figures always added up, Undo and then Redo gave the same page, a revisited
  year had the same figures, and there was no panic.
- 36 random histories of 70 steps in the world alone, with stretches of up to 220,000 years, and
  with memory or edits in short supply. Each year that was revisited, undone or redone had the same
  stone, drops and leaks.
- The Great Hall to 1,100,000 years, with two branches of 450,000 years undone. The page's whole
  heap peaked near 225 MB, jumps took up to 0.25 s, and year 120,000 had the ticket's figures.
- Keys while the guide or the question about leaving is open, a stroke that's let go over the
  controls, and both sliders dragged out and back by mouse and by finger.

Nothing was run on a real GPU or a real phone.

## 2027-01-08, a second review, of 5c1e200

This one looked at the picture, the drawing tools, the growth of columns and crowded caves. It found
two more bugs, both seen in the built site in Chromium. Places are in cells.

### Bugs, worst first

**1. Stone that's one cell wide is hardly drawn, so formations seem to hang in midair.**

- Input, for calcite: in a window of 1024 by 640, pause the Great Hall and go to year 60,000. Drag
  the Chisel from (55, 70) straight down to (55, 92), which grazes the straw at 50. The figures are
  then 10,570,861 / 113,522 / 526,017 / 11,210,400. Put the lamp at (62, 100), and press I.
- Input, for rock: in the same window, pause and enter a bare chamber. Tap once with the Ceiling
  tool at (150, 140). Open a leak at 150 with rate 3, and hurry to 24,000 years.
- Right: stone that holds a formation up can be seen. The straw either shows the thread that's left,
  or its end falls, as README.md says of what's chiseled off. The tap either makes rock that can be
  seen, or makes none.
- Seen: the straw has a gap of about 25 cells with nothing in it, and its end stays in the air below
  that. The thread shows faintly before the zoom. On a phone of 390 by 760, at two device pixels to
  a pixel, it's all but gone without one: try (247, 74) to (247, 96). The Ceiling tap makes a needle
  of rock nearly 80 cells long, which is drawn as a faint, broken hairline. The leak's mark and its
  stalactite then float halfway down the chamber.

**2. S or F, pressed during a slow jump, gives a leak a rate that comes from another leak.**

- Input: pause, enter a bare chamber, and open a leak with rate 9 at every fifth cell from 3 to 508.
  Choose the one at 53, and set it to rate 2. Hurry past 20,000 years, and go to year 0. Go to
  19,000, which takes about four seconds. While the page says "Working…", tap the mark at 203, and
  half a second later press F.
- Right: that leak keeps rate 9, and nothing changes. With S in place of F, it has rate 8. README.md
  says that a change waits for the jump, and those are the answers if the visitor waits instead.
- Seen: F, "Drip faster", slows the leak from 9 to 3, and ends the timeline at 19,000. S takes it
  from 9 to 1. Until the jump is over, the controls show the rate of the leak at 53, and step that.

### For the owner to decide

- **A stroke that touches nothing is still a change, and can lose work for good.** In the Great Hall
  at 30,000, build a ledge, hurry to 80,000, and Undo. Now tap the Chisel in the open air at
  (180, 180), as a phone's visitor might to move the lamp. The cave is the same, but Redo is
  disabled, and neither the ledge nor its 50,000 years can be got back. A drag that never moves its
  leak is no change, and strokes could have that rule too.
- **Rock that's cut loose doesn't fall.** Chisel the Great Hall from (504, 140) to (504, 190), and
  the ledge floats with its stalagmite. README.md says "chisel something off and watch it fall".
- **A ceiling stops at row 176.** One that's drawn at 200 appears 24 cells above the pointer, and
  neither the hint nor README.md says so.
- **A stroke goes on if the page never hears the button come up.** With that event left out, the
  Chisel followed a mouse that had no button down, and cut off 550,000 units. A context menu in the
  middle of a drag might do that, but no real one could be opened here.

### Also tried, and nothing found

- 102 leaks at rate 9, and again at rate 4, hurried past 900,000 years. The figures added up and the
  heap stayed under 170 MB. At rate 9 the page stalled for up to 1.1 s as the cave filled, and the
  slowest jump took 8 s, with the page still answering.
- About 440 lone leaks in the three chambers, for up to a million years, and 120 random groups of
  neighbors. No group's count of columns rose more often than it had leaks. Columns that were
  counted late, or still dripped, fell within README.md's rules where they were looked into.
- Both grown chambers to 600,000 years. Water alone made no thread like bug 1's over two cells long.
- A real crash of the GPU's process, windows from 1 by 1 to 2000 by 3, and huge turns of the wheel.
  The cave came through each. After a second crash the page said that it needs WebGPU, but its
  figures and Undo still worked.
- Closing the menu or the guide by a click on the cave, the other mouse buttons, keys with Ctrl, Alt
  or Meta, keys after their button is disabled, dismissing announcements, and asking before a reload.

Nothing was run on a real GPU or a real phone.
