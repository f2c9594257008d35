# Reviews

## 2027-01-09, at 3f96b0a ("Make several of the same")

Two bugs, both in leaving the "How many" field with a pointer. I found no wrong count or threading order
for a number that the page had taken, no overdrawn jar and no panic.

### What I tried

All of it was on the built site in Chromium, with mouse, key and touch events.

- 900 random designs (2,218 drawn strands and pieces, of every rule, with scarce jars and 1 to 12 copies).
  A separate script followed each sheet's steps, and checked the beads to set out, the jar, the pairs,
  the substitutes, the finished lengths and the warnings. All agreed.
- 440 random actions in four sessions. Undoing every step gave back the first design, and redoing the last.
- Odd text in "How many" and in the jar's amounts, keys in a dialog, a stroke let go off the board, the
  smallest and largest pieces, and a screen 360 pixels wide.
- Two tabs, full storage, a saved design cut short, and designs passed to and from two earlier builds.
- A printout with 60 kinds of bead, in light and dark mode.
- 40 necklaces, 150 strands, and five strokes of 4.9 m, each on 220 kinds of bead. The slowest was the
  necklaces, which took 4 s to open and about 2.5 s to select one.

### Bugs

1. **A number is refused without a word, if she leaves the field by clicking on to something else.**
   - Input: in the sample, select strand 6, type 15 in "How many", and click "Threading order" without
     pressing Enter.
   - Right: she's told that 15 was refused, and why. The ticket and README.md say "Anything else is
     refused, with the reason", and README.md gives leaving the field as a way to enter a number.
   - Seen: the sheet opens with no reason or notice anywhere. It's for one copy, and asks for 45 Gold 3 mm,
     so she can print it and set out too few. No reason shows when she goes back to Design either. The same
     happens with 2.5, with a finger, and when the click is on another strand's button or on the board.

2. **After she types a number, a click on another strand's button can be lost, so her next number
   replaces the first.**
   - Input: in the sample, in a window of 1400 by 900, select strand 6 and type 12 in "How many". Without
     pressing Enter, click the middle of strand 7's button with a mouse. Type 2 in "How many", and press
     Enter.
   - Right: the click selects strand 7, as it does at any other time. Strand 6 has "× 12" and strand 7 has
     "× 2".
   - Seen: the buttons shift while the mouse is down. Strand 7's gets the focus, but strand 6 stays
     selected. So strand 6 ends with "× 2", and strand 7 with one copy. It depends on where the click
     lands: with 2 typed for strand 1, a click on the middle of button 6 was lost, and on 2 to 5, 7 and 8
     it wasn't. I didn't see it with a finger.

### For the owner to decide

These aren't counted as bugs, but each could hurt a beader.

- **A number that the jar can't supply is taken, even if it empties the strand.** With 11 each of R, P and
  G, 12 of the ticket's bracelet gives "0 beads. Finished length 1.2 cm … Cut 22 cm of thread. Make 12 of
  these.", and says that the jar ran out. The jar shows "33 beads left of 33". Should it say how many
  copies the jar could make?
- **Raising one strand's number can change another's beads, with only a "!" on that one's button.** With 100
  of each and two of that bracelet, making 7 of the first puts 10 Gold in place of Pearl on the second.
  The status line, which is about the first, says nothing of it.
- **A knotted piece can be far from its size, with no warning.** A mirror between beads, of fifteen 12 mm
  beads and one 4 mm, comes to 36.8 cm when 18 is asked. The summary gives both lengths, but there's no "!".
- **Merely selecting a strand in a second tab wipes the first tab's Undo.** README.md doesn't say so, and
  Undo is all that guards "Clear board".
- **Putting an earlier build back loses work at the first click on a strand.** The build before "How many"
  silently sets every number to 1. The build before pieces warns, and then saves the sample as the design.
  The browser keeps a copy of the old text, but the page has no way to get it back. The same goes for a
  design that can't be read. An old tab that was merely left open didn't save, and lost nothing saved.
- **A refused amount in the jar's list gives no reason.** For 12000, it says only "This isn't valid."

I didn't try killing the browser, which README.md says may lose a minute of saves, or any other browser.

## 2027-01-09, at f523e97 (a second look, where the first didn't)

Six bugs, in the picture and in using the page by touch. None gave a wrong count or threading order. The
code hasn't changed since the review above, so its two bugs are still open.

### What I tried

All of it was on the built site in Chromium. Phones and touches were emulated, and I had no real phone.

- 120 random strokes drawn with the mouse, of every rule. I compared each of the 1,930 beads painted on the
  finished picture with the sheet's steps. All agreed, lay on the board, and were clear of their neighbors.
- Markers on boards of two to seven pieces, strokes that double back, and drawing a stroke of 4.9 m.
- Phones upright and on their side, taps that roll a little, and high contrast mode.
- Reordering by mouse, finger and keys, double clicks, Undo with Caps Lock and a Russian layout, and keys
  after a dialog's button has gone. None did harm.
- Printouts with up to 220 kinds of bead, and of a very long strand on three paper layouts. I read the text
  back from the PDFs, and no bead to set out or step of that strand was missing.
- Storage that's blocked (the page warns, and goes on), a tab that's frozen or reached by Back (it catches
  up), and a reset of the browser's graphics.
- Killing the browser. A strand drawn 1 s before was lost, as README.md allows, and one drawn 8 s before
  was kept.

### Bugs

1. **With two necklaces, each one's number can mark the other.**
   - Input: on an empty board, with 900 each of Pearl 6 mm and Jet 6 mm, place a Pearl and make a piece of
     50 cm with a 12 mm clasp. Place a Jet, and make another the same size. Open "Threading order".
   - Right: 1 marks the pearl necklace and 2 the jet one, since the caption says "Start each strand at its
     number". README.md only promises that a marker is clear of its own beads, but a number that reads as
     another strand's is wrong.
   - Seen: marker 2 lies on the pearl necklace and points along it, and marker 1 is beside the jet one. Each
     is nearer to the other's beads than to its own, so the picture and the steps seem to be swapped. Marker 2
     also lies on necklace 1 with 45 and 45 cm, or 45 and 50. She can't move a piece to part them.

2. **On a phone that's on its side, she can get stuck on the board, and each try at scrolling adds a strand.**
   - Input: open the sample on a touch screen of 844 by 390. Flick up from the heading, toward the jar, so
     that the page scrolls by 115 to 275 pixels. My flick of 80 pixels scrolled it by 156. Swipe up, then down.
   - Right: she can always scroll to the jar, the rules and Undo.
   - Seen: the board is 550 pixels tall, and nothing else is on the screen. The page doesn't scroll, and the
     swipes draw strands 13 and 14, which are saved. Swipes in the 10-pixel margins draw too, even at the very
     edge. Undo is off the screen, so she has to turn the phone, or reload and lose Undo. The board is taller
     than the screen at 800 by 360 and 667 by 375 as well.

3. **On a phone, a tap that rolls a few pixels draws a strand, instead of selecting one.**
   - Input: in the sample, on a touch screen 360 pixels wide, select strand 6 by its button. Tap the top bead
     of strand 1, and let the finger roll 6 pixels, which is about a millimeter of glass.
   - Right: strand 1 is selected, as README.md says under "Tap a strand". Chromium counts that touch as a
     click, and the page's buttons take one that rolls 12 pixels.
   - Seen: it adds and saves "Strand 13: 1 bead along 0.4 cm", on top of strand 1. With 4 or 5 pixels, it says
     "No beads would fit on that stroke." and strand 6 stays selected. Only up to 3 pixels selects.

4. **After the browser resets its graphics, the beads stay invisible, and "Save picture" saves bare threads.**
   - Input: open the sample with the canvas on the GPU, and make the browser lose and restore it, as a
     driver's reset does. I used SwiftShader, and sent DevTools' `Browser.crashGpuProcess`. Then select
     strand 1, open "Threading order" and click "Save picture".
   - Right: the picture has its beads, at least when it's next painted.
   - Seen: the board and the jar's picture go blank. The finished picture and the saved file then have the
     threads and the numbers, but not one bead, and there's no warning. A reload mends it, at the cost of Undo.

5. **On a phone, the jar moves between two taps, so the second places another bead.**
   - Input: in the sample, on a touch screen of 360 by 740, tap Restart, place Amber and Gold, and make a
     piece of 18 cm with a 12 mm clasp. With the page scrolled to the top, tap the middle of Coral, and tap
     the same spot 0.7 s later.
   - Right: the new start is Coral, Coral.
   - Seen: it's Coral, Emerald. The status line goes from four lines to two, and the jar jumps up 41 pixels.

6. **In high contrast mode, the chosen rule can't be read, and most beads outside the board vanish.**
   - Input: open the sample with `forced-colors: active`, as Windows' light contrast theme sets it, and select
     strand 1.
   - Right: she can read which rule is chosen, and see the start and what each rule would make of it.
   - Seen: "Mirrors around bead 5" is white on near white. The start, the other two rules' previews, and the
     beads on the jar's tiles and the other strands' buttons are blank.

### For the owner to decide

These aren't counted as bugs, but each could hurt a beader.

- **One shortage can spoil a second strand needlessly,** which README.md allows. The jar has 5 Ruby 4 mm, 33
  Ruby 3 mm and 500 Ruby 5 mm. Strand 1 is 10 cm of the 4 mm, and strand 2 is 10 cm of the 3 mm, for which
  she has enough. Strand 1 takes 26 of those as substitutes, so strand 2 gets 15 of the 5 mm. Should a
  substitute come first from beads that no strand wants?
- **Drawing leftward from the ring can lose nearly all the beads, with no warning.** Place Ruby 4 mm, Pearl
  6 mm, Gold 8 mm and Pearl 6 mm, and drag from the ring straight back over them, to 1 cm past the first.
  With a full jar, that gives "1 bead along 5.4 cm". It's the hairpin that README.md allows, but the row always
  faces right, so it's what she gets for drawing onward to the left.
- **Undo keeps only 200 steps,** and README.md doesn't say so. Each bead placed, and each tap that moves the
  loose beads, is one. After "Clear board" and 205 such taps, the strands couldn't be brought back.
