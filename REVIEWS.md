# Reviews

## 2027-01-09, at 3f96b0a ("Make several of the same")

Two bugs, both in leaving the "How many" field with a pointer. I found no wrong count or threading order
for a number that the page had taken, no overdrawn jar and no panic.

### What I tried

All of it was on the built site in Chromium, with mouse, key and touch events.

- 900 random designs (2,218 drawn strands and pieces, of every rule, with scarce jars and 1 to 12 copies).
  A separate script followed each sheet's steps, and checked the beads to set out, the jar, the pairs,
  the substitutes, the finished lengths and the warnings. All agreed.
- 440 random actions in four sessions. Undoing every step gave back the first design, and redoing the last.
- Odd text in "How many" and in the jar's amounts, keys in a dialog, a stroke let go off the board, the
  smallest and largest pieces, and a screen 360 pixels wide.
- Two tabs, full storage, a saved design cut short, and designs passed to and from two earlier builds.
- A printout with 60 kinds of bead, in light and dark mode.
- 40 necklaces, 150 strands, and five strokes of 4.9 m, each on 220 kinds of bead. The slowest was the
  necklaces, which took 4 s to open and about 2.5 s to select one.

### Bugs

1. **A number is refused without a word, if she leaves the field by clicking on to something else.**
   - Input: in the sample, select strand 6, type 15 in "How many", and click "Threading order" without
     pressing Enter.
   - Right: she's told that 15 was refused, and why. The ticket and README.md say "Anything else is
     refused, with the reason", and README.md gives leaving the field as a way to enter a number.
   - Seen: the sheet opens with no reason or notice anywhere. It's for one copy, and asks for 45 Gold 3 mm,
     so she can print it and set out too few. No reason shows when she goes back to Design either. The same
     happens with 2.5, with a finger, and when the click is on another strand's button or on the board.

2. **After she types a number, a click on another strand's button can be lost, so her next number
   replaces the first.**
   - Input: in the sample, in a window of 1400 by 900, select strand 6 and type 12 in "How many". Without
     pressing Enter, click the middle of strand 7's button with a mouse. Type 2 in "How many", and press
     Enter.
   - Right: the click selects strand 7, as it does at any other time. Strand 6 has "× 12" and strand 7 has
     "× 2".
   - Seen: the buttons shift while the mouse is down. Strand 7's gets the focus, but strand 6 stays
     selected. So strand 6 ends with "× 2", and strand 7 with one copy. It depends on where the click
     lands: with 2 typed for strand 1, a click on the middle of button 6 was lost, and on 2 to 5, 7 and 8
     it wasn't. I didn't see it with a finger.

### For the owner to decide

These aren't counted as bugs, but each could hurt a beader.

- **A number that the jar can't supply is taken, even if it empties the strand.** With 11 each of R, P and
  G, 12 of the ticket's bracelet gives "0 beads. Finished length 1.2 cm … Cut 22 cm of thread. Make 12 of
  these.", and says that the jar ran out. The jar shows "33 beads left of 33". Should it say how many
  copies the jar could make?
- **Raising one strand's number can change another's beads, with only a "!" on that one's button.** With 100
  of each and two of that bracelet, making 7 of the first puts 10 Gold in place of Pearl on the second.
  The status line, which is about the first, says nothing of it.
- **A knotted piece can be far from its size, with no warning.** A mirror between beads, of fifteen 12 mm
  beads and one 4 mm, comes to 36.8 cm when 18 is asked. The summary gives both lengths, but there's no "!".
- **Merely selecting a strand in a second tab wipes the first tab's Undo.** README.md doesn't say so, and
  Undo is all that guards "Clear board".
- **Putting an earlier build back loses work at the first click on a strand.** The build before "How many"
  silently sets every number to 1. The build before pieces warns, and then saves the sample as the design.
  The browser keeps a copy of the old text, but the page has no way to get it back. The same goes for a
  design that can't be read. An old tab that was merely left open didn't save, and lost nothing saved.
- **A refused amount in the jar's list gives no reason.** For 12000, it says only "This isn't valid."

I didn't try killing the browser, which README.md says may lose a minute of saves, or any other browser.
