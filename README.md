# From the Bead Jar

This web page helps you design with the glass beads that you have. You place a few beads and draw a
line, and the page continues your pattern along it with what's left in your jar. It can also string a
bracelet or a necklace to size. When a color runs short it plans substitutes, and at the end it gives
you a picture and the order in which to thread each strand.

## Running it

The page is written in Stet, whose pages are experimental, and it has only been tried in Chromium.

    stet run --watch    # serves it at http://127.0.0.1:8080, with Node 22.15 or later
    stet test           # runs the tests, some of them in Chromium
    stet prove          # proves the claims
    stet release        # writes the site to site/dist

## An example

Your first visit opens on a sample. These steps replace it with a bracelet and a wave.

1. **Fill the jar.** Click "Clear board", "List my beads" and "Empty the jar". Add 40 Ruby 4 mm,
   40 Pearl 6 mm, 5 Gold 8 mm and 10 Amber 8 mm, and click "Done".
2. **Start a pattern.** Click Ruby, Pearl, Gold and Pearl in the jar. They lie loose on the board, and
   the page chooses the shortest rule that continues them, "Mirrors around bead 3".
3. **Make a bracelet.** Click "Make a piece", leave it at 18 cm with a 12 mm clasp, and click "Make it".
4. **Draw a strand.** Click Ruby, Ruby and Pearl twice over, which gives "Repeats every 3 beads". Click
   "Draw a shape" and then "Wave".
5. **Get the order.** Click "Threading order" and then "Save order". The file says this:

```text
From the Bead Jar: threading order

Beads to set out
  22 × Ruby 4 mm
  2 × Amber 8 mm
  5 × Gold 8 mm
  21 × Pearl 6 mm

Strand 1
Mirrors, with 29 beads. Finished length 18.4 cm with a 12 mm clasp (asked for 18.0 cm). Cut 39 cm of thread.
Substitutes, in pairs: 2 × Amber 8 mm for Gold 8 mm.
  1–3: 1 × Ruby 4 mm, 1 × Pearl 6 mm, 1 × Amber 8 mm (for Gold 8 mm)
  4–23: 5 times: 1 × Pearl 6 mm, 1 × Ruby 4 mm, 1 × Pearl 6 mm, 1 × Gold 8 mm
  24–27: 1 × Pearl 6 mm, 1 × Ruby 4 mm, 1 × Pearl 6 mm, 1 × Amber 8 mm (for Gold 8 mm)
  28–29: 1 × Pearl 6 mm, 1 × Ruby 4 mm

Strand 2
Repeats, with 21 beads along 9.9 cm. Strung, they measure 9.8 cm. Cut 30 cm of thread.
  1–21: 7 times: 2 × Ruby 4 mm, 1 × Pearl 6 mm
```

The bracelet wants seven gold beads and the jar has five, so a pair of amber ones stands in. The same
screen has the finished picture, with a numbered marker where each strand starts, to print or save.

To draw by hand, drag from the ring at the end of the loose beads, or from anywhere else on the board. A
tap moves the loose beads. "Shake" fills the jar with a random assortment.

Tap a strand to see its substitutes, change its rule or a piece's size, say how many copies to make,
draw more like it or unstring it. Ctrl+Z and Ctrl+Shift+Z undo and redo, Backspace takes back a bead or
unstrings a strand, and Escape drops a stroke.

## The rules

A *strand* is either drawn along a curve, or is a *piece*, which is a bracelet or a necklace that's made
to size. Its *start* is the beads that you placed, and its *motif* is the beads that its rule
repeats, mirrors or grows.

### The jar

- Beads come in 20 colors, from 2 to 12 mm, and the jar holds up to 9,999 of each.
- Earlier strands get first pick. Changing the jar or the strands' order strings them all again, and a
  strand that the jar can't fill is left short.
- A list is yours once you've added a bead, changed an amount or removed a bead. The sample's and a freshly
  shaken one aren't until then, and typing the same amount again isn't a change.
- Shake and "Empty the jar" ask before they replace a list that's yours, and say how many kinds of bead
  you'd lose. A jar that lists nothing never asks, but a bead with an amount of 0 is still listed. "Keep
  my list" or Escape changes nothing, and going ahead is one step to undo.
- Whose list it is goes with the design when it's saved, undone or redone. A saved design that doesn't
  say is taken to be yours. With several tabs open, the newest saved design decides. If another tab
  changes the list while the question is open, going ahead asks again, about the new list.

### Patterns

- A start has up to 16 beads, and can repeat, mirror or grow. A mirror turns on a bead or between two.
- A rule's length is the number of beads that it names: its motif, and any that it adds in each round.
  The shortest is offered first. In a tie, repeating comes before mirroring, and mirroring before growing.
- In a growing rule, each round adds the same number, from one to three, of some of the motif's first
  eight beads. It's the number that grows and not the size, so 4, 6 and 8 mm in a row don't grow.
- An offer names what grows by its color, in the motif's order. Where the motif has that color in more
  than one size, it gives the size too, and counts each size apart.

### Substitutes

- A substitute is the spare bead that's nearest in color and size, favoring one that isn't already on the
  strand. It's chosen by its looks, even if that leaves the strand short or uses up a bead that a later
  strand wants.
- On a mirror, substitutes come in matching pairs. If its middle bead has run out, a pair takes its place.

### Drawing

- The board is 24 by 16 cm, and a stroke stops at 5 m. Strands may cross.
- A press is a tap while it stays within 2.5 mm of board, or at the ring that ends the loose beads. A
  finger that stays within 12 pixels of where it landed also makes a tap there. One that goes further
  draws from that place, as a mouse would.
- A ready-made shape goes in whichever of 25 places has the most room along its outline. The five shapes
  are all that a keyboard can draw, besides pieces, and it can't place or resize them.

### Drawn strands

- The pattern is centered when you let go, so your first bead may slide along. Whole repeats sit in the
  middle, and the ends share the rest. A growing pattern has no middle, so it keeps its first bead first.
- Both ends share any bare thread, as evenly as the bends allow. If one half of a curve bends more, it
  holds fewer beads, and a repeating or growing strand slides along.
- A mirror doesn't slide. Its turn stays at the curve's middle, where a necklace's center bead hangs, so
  on a lopsided curve it leaves the straighter end bare.
- On a symmetrical curve, a mirror's halves lie alike. In a sharp tip, that leaves a little thread bare
  beside the turn. If a pair would have to go 3 cm up a hairpin, one side gives way instead.
- Thread can stay bare though the jar has beads, where the next bead can't get around a hairpin. Drawing
  back over the loose beads makes one, and can leave very few beads on the strand. Rarely, thread stays
  bare because one more bead would change the strand's substitutes to wider ones.
- A bead keeps clear of the four on either side of it. Beads five or more apart may overlap where a stroke
  crosses or runs beside itself.
- The summary gives the length of the curve, and what the beads measure once they're strung, which is the
  sum of their widths. The thread is cut for the curve.

### Pieces

- You ask for 10 to 55 cm in tenths, and a clasp of 0 to 40 whole millimeters, where 0 means knotted
  elastic. Anything else is refused, with the reason. "Change size" changes both for the selected piece,
  as one step to undo.
- A piece's finished length is its clasp plus the widths of its beads. Of the sizes that its rule and the
  jar allow, up to 58 cm, it takes the nearest to what you asked for. In a tie it takes the longer, and
  then the one with fewer beads. The thread to cut is that length, rounded up to a centimeter, plus 20.
- With a clasp, a size is any number of beads, centered and substituted as on a drawn strand.
- With none, the pattern meets itself. A repeat takes whole repeats from its first bead, and a mirror takes
  whole rounds, with its turn at the foot. So a knotted piece can be far from the length that you asked
  for. Its summary gives both lengths, but there's no warning.
- A knotted mirror of one bead comes around with every bead. A growing pattern takes any number of beads,
  and the page says that it doesn't meet at the knot.
- A mirror's bead at the knot is threaded last, and has the next pick of the jar after the middle. If it
  has run out, a pair takes its place, and that's the last pair to be given a substitute.
- The page says that the jar ran out just when a piece is shorter than you asked, and the jar can't supply
  the next size. Its outline then has the length that you asked for, and its beads gather at the foot, with
  any bead for the knot beside the one before it. Beads take up a little more on a bend, so a piece that's
  only a millimeter or two short may show no bare thread.
- If the jar has no size at all, the piece is still made, and waits empty for beads or an earlier turn.
- A piece lies at true scale, in a place that's chosen as a ready-made shape's is, and is threaded
  clockwise from the top. It's a ring up to about 45.8 cm, and an oval beyond that. When its size changes,
  it moves only to stay on the board, and doesn't move back if it shrinks.

### Copies

- "How many" shows while a strand is selected, and takes a whole number from 1 to 12. Anything else is
  refused, with the reason. Every new strand begins at 1, and the number stays with its strand.
- A number counts once you press Enter or leave the field, as one step to undo, and Escape drops it. A
  click that leaves the field acts just after the number has gone to the strand that you typed it for. So
  a click on Undo takes that number back, unless Undo was grayed out, and Redo has nothing left to redo.
- If you leave the field and your number is refused, a notice names the strand and gives the reason, for
  ten seconds, on whichever screen you come to. The strand keeps its old number, and there's no step to
  undo. You get a notice too if another tab turns out to have unstrung the strand.
- The copies are alike, bead for bead, so there's one on the board, with one marker and one threading
  order. Above 1, the strand's button shows "× 3", and its summary and the status line say "Make 3 of
  these." The beads to set out, and those left in the jar, count every copy. All else that's said of a
  strand is about one copy, including how many substitutes it has.
- The copies take their turn together, ahead of any later strand. Each is strung from an equal share,
  which is what the earlier strands left of each bead, divided by the number of copies and rounded down.
  What doesn't divide stays in the jar for later strands.
- For one strand, "the jar" always means that share. A bead has run out once there isn't one for each
  copy, or on a mirror, a pair for each. So the page can plan a substitute, or say that the jar ran out,
  while it shows a few left.
- A number is never refused for want of beads. If the share is too small, every copy gets the same
  substitutes, or is left equally short, or even empty. So raising the number can change the picture.

### Markers

- "Show numbers" puts the markers on the finished picture, its printout and the saved picture, or takes
  them off all three, along with their caption. It's ticked whenever the page loads, and keeps its state
  between the two screens. It's no part of the design, and isn't a step to undo.
- Markers keep 6 mm between their centers wherever there's room.
- A drawn strand's marker is just short of its start. If another is there, it moves along its own strand,
  or failing that, up to 3 cm aside. Only if that's all taken too does it cover another.
- A piece's marker has a *usual place* beside its first bead, which is the nearest there that has room and
  is off its own beads. If there's none within 3 cm, it's on another marker rather than a bead.
- In a *clear place*, a piece's marker covers no bead and no other marker, and every other strand's thread
  is at least 3 mm further from its center than its own is. It may lie on its own clasp, while another
  piece's clasp counts as that piece's thread. A later marker's tip can overlap it by under half a
  millimeter, and a place with under half a millimeter to spare may not count.
- A piece's marker stays in its usual place if that's clear. Otherwise it takes the clear place that's
  nearest to its usual one, among those within 3 cm of its first bead. If there's none, as when two pieces
  lie on one another, it stays in its usual place. It can then cover another strand's beads, or read as
  that strand's.

### Saving and undoing

- The design is saved in your browser. A browser that's killed may lose its last minute of saves.
- Undo keeps 200 steps. They aren't saved, and even selecting a strand in another tab clears them.
- Loose beads aren't kept when you swap the jar or select a strand, though Undo brings them back.
- A saved design is checked when it's read. If a number is out of range, or a rule doesn't explain its
  start, the page opens on the sample and says so.
- A design from any earlier version opens, with one copy of each strand if it doesn't say. But a page from
  before there were pieces can't read a strand that this one has saved, and a page from before "How many"
  forgets the numbers when it saves.

### Screens and browsers

- The whole board fits in the window. However far you scroll, there's a strip of at least 44 pixels outside
  it, where a swipe scrolls and draws nothing. On a phone that's on its side, there's one at each side.
- If you zoom in on the page, the strip can be out of sight, so two fingers on the board then scroll or
  zoom out, and drop any stroke.
- On a phone, the jar can shift when the status line changes.
- High contrast mode isn't supported.
- After the browser resets its graphics, the page needs reloading. Until then no beads are painted, even
  in a saved picture.

## What's proved

These rules are proved for every design, except where they say that a part is only tested. The proofs are
about which beads the page works out, and in what order. They don't rule out a panic, or work that never
ends.

### About the jar

- **The design never uses more of a bead than the jar holds.** The beads on every copy of every strand,
  those lying loose and those left add up to just what you listed. Earlier strands get first pick, and a
  strand's copies get equal shares (`Plan.new`). That the copies are alike needs no proof, since they have
  one list of beads.
- **A bead is only replaced once it has run out,** or on a mirror, once there's no pair of it. A strand
  never uses a bead as a substitute if it's short of that bead itself (`replaces_only_what_ran_out`).
  Which substitute is chosen is only tested.
- **Substitutes on a mirrored strand come in matching pairs.** The strand reads the same from both ends,
  apart from a piece's one bead at the knot. A single bead at the knot or in the middle is never a
  substitute (`is_paired`).

### About patterns and drawn strands

- **The shortest rule that explains your beads is offered first.** Repeating, mirroring and growing are
  each offered once, by their shortest rule, in order of length (`offers`). Placing or taking back a bead
  chooses the first offer (`Design.place`), and a strand's rule always explains its start (`Pattern`).
  The beads that a repeat or a mirror goes on with are proved too. Those of a growing rule, and how a
  rule's length is counted, are only tested.
- **A drawn strand follows its own rule,** apart from substitutes. Its whole repeats, or its mirror's turn,
  are in the middle of its beads (`follows`).
- **A drawn strand only stops where one more bead, or pair, can't be strung,** because the jar has too few
  or they don't fit the curve. If it leaves beads to spare and over 12 mm of bare thread (at each end,
  for a mirror), none of the next 16 lengths can be strung either (`fills`). Measuring what fits and
  what's bare is only tested, so it isn't proved that the thread ends up full.
- **A drawn strand isn't left empty without cause.** A repeating or growing one of 12 mm or more is only
  empty if the jar is (`is_never_left_bare`). A mirror that turns on a bead is only empty if its middle
  alone can't be strung (`keeps_its_middle`).

### About pieces

- **A piece takes the nearest size that its rule and the jar allow,** up to 58 cm, with ties broken as
  above. It's only empty if there's no such size (`is_nearest`). That's proved among the sizes that the
  page counts. That it leaves no size out is only tested.
- **With no clasp, a repeat or a mirror runs unbroken through the knot,** apart from substitutes. A repeat
  has only whole repeats, and a mirror turns again at the knot. A pair only takes the place of the bead
  there if none is left after the middle. With a clasp, a piece is centered as a drawn strand is
  (`keeps_its_pattern`, `reads_alike_from_a_turn`).
- **A piece's finished length is its clasp plus the beads in its threading order** (`adds_up`).

### About the threading order

- **"Beads to set out" is just what it takes to thread every copy of every strand.** It lists each bead
  once, and never asks for more than you have (`needs`, `sets_out_only_what_she_has`).
- **The order gives exactly a strand's beads, in turn.** Each line threads just the beads that it's
  numbered for, and no number is skipped (`lines_for`).
- **The text for "Save order" has the beads to set out, and those lines under each strand's number**
  (`as_text`). The strand's marker has the same number (`markers_for`). The notes above the lines are
  only tested: the lengths, the thread to cut, "Make 3 of these.", the list of substitutes, and whether
  the jar ran out.

### About your work

- **Working on one strand leaves your list, and what you chose for the other strands, as they were.** That
  covers their strokes, sizes, rules and numbers of copies, when you place beads, draw, make or resize a
  piece, select, choose a rule, change "How many" or unstring (`Design`, `Plan.settle`). The beads on
  later strands can still change, since they're strung from what's left. Reordering, undoing and saving
  are only tested.
- **A new strand has one copy,** and a strand keeps its number of copies through a change of rule or size.
- **Clearing the board keeps your list, and changing the jar keeps the strands.** Changing an amount or
  removing a bead leaves the list's other beads alone, and makes the list yours.
- **Swapping the jar only loses a list that's yours after you say yes** to a question about that very list
  (the claim in app.stet). Undo and Redo never ask. It's only tested that Shake and "Empty the jar" swap
  it this way, that they go by the newest saved list, and that they don't ask needlessly.

## What's only tested

Where beads and markers lie on the board is only tested. So is all that the page reads, draws, says, saves
and exports, and that each control makes the right edit to the right strand.

- On generated curves, beads lie on the curve, touch, and don't overlap their near neighbors, though a
  mirror's beads needn't touch at its turn. A mirror lies evenly on a symmetrical curve. On a ready-made
  shape, no two beads overlap by half a millimeter.
- With scarce jars of mixed sizes, a strand fills a straight line, a ready-made shape or a scribble. Where
  it leaves room, a search of every length finds none longer. A straight strand says that the jar ran out
  just when more beads would make it longer.
- On generated pieces or on examples, a piece's beads touch all the way round, it stays on the board and
  moves only to do so, and its marker hides none of its beads.
- In generated tangles of pieces and drawn strands, a piece's marker is compared with a search of every
  millimeter around its first bead.
- On generated designs, copies are compared with dealing the jar out by hand.
- What's typed for a length, a clasp or "How many" is tested on examples. Leaving "How many" for each kind
  of control is compared with pressing Enter first, and has to show the reason for a refusal.
- Examples also cover the painted clasp and knot, the preview of a stroke that's being drawn, and what's a
  tap, for which a finger is compared with a mouse.
- The board fits and leaves a strip to scroll by in 99 sizes of window.
- Tests follow the saved order as a beader would, compare the sheet with it, and run the example above.
  They read the numerals, and what "Show numbers" does to the screen and the printout, from the pixels.
  Saved pictures are compared with one another, and a printout has to have the whole picture.

The rest of a printout's look, and that two fingers get you off a zoomed board, were only checked by hand.

## The code

It's all in site/src. A file's tests and styles are beside it, under the same name.

| Part | Files |
|-|-|
| Patterns | rule, inference, centering, sizing |
| Beads and the jar | bead, jar, supply |
| Geometry | curve, fitting, ring, board, shapes |
| Taps and strokes | gesture, draft |
| A whole design | design, stringing, plan, sample |
| Words and the threading order | wording, threading, order |
| Markers | markers, drawn_marker, piece_marker, marker_room, clear_place, marker_shape |
| State | studio, commands, how_many_entry |
| Painting | glass, fastening, picture, guides, jar_picture |
| Views | app, easel, jar_panel, jar_editor, pattern_panel, size_dialog, how_many, field_note, strand_list, sheet, swatch |
| Tests that span several files | leaving, own_list, touch |
| Helpers for tests | helpers, page_helpers, piece_helpers, piece_page_helpers, sheet_helpers, marker_helpers, numeral_helpers |

A spec function or a test's plain model may look like a copy of the code that it checks, as `written`,
`follows`, `model_batch` and marker_helpers.tests do. Keep each apart from that code, since one slip would
otherwise change both.

The page uses Stet's look, icons, dialog, toasts, tabs, menus, tooltips, shortcuts, data_table,
sortable, undo and zoomable. Zoomable frames only the finished picture, since it pans by dragging,
and on the board a drag draws.
