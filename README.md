# From the Bead Jar

A web page on which strokes become strings of glass beads. You place a few beads, draw onward, and
the page continues your pattern along the curve with what's left in your jar.

It's written in Stet, whose pages are experimental, and has only been tried in Chromium.

    stet run --watch    # serves it at http://127.0.0.1:8080, with Node 22.15 or later
    stet test           # runs the tests, some of them in Chromium
    stet prove          # proves the claims
    stet release        # writes the site to site/dist

## Using it

1. **Fill the jar.** List your own beads, or shake out an assortment.
2. **Pick a few beads.** They land on the board in a row, which a tap moves.
3. **Choose a rule.** The page offers the shortest way that your beads could repeat, mirror or grow.
4. **Draw onward,** from the end of the row or from anywhere else. "Draw a shape" needs no pointer,
   and "Make a piece" strings a bracelet or a necklace to size.
5. **Open Threading order** for the picture, the beads to set out and each strand's steps, to print
   or save.

Tap a strand to see its substitutes, change its rule or a piece's size, say how many to make, draw more
like it or unstring it. Ctrl+Z and Ctrl+Shift+Z undo and redo, Backspace takes back a bead or unstrings
a strand, and Escape drops a stroke.

The design is saved in your browser, but what can be undone isn't. A browser that's killed may lose its
last minute of saves. A design from before there were pieces still opens, but a page from before then
can't read a strand that this one has saved. A design from before there was "How many" opens with 1 of
each, and a page from before then forgets the numbers when it saves.

## The rules that it keeps

These rules are proved for every design, except where they say that a part is only tested. All the proofs
share three limits.

- They're about which beads the page works out, and in what order. Where those lie on the board is
  only tested. So is all that the page reads, shows and saves, and that each control makes the right
  edit to the right strand.
- They don't rule out a panic, or work that never ends.
- For one strand, "the jar" means one copy's share of what the earlier strands left. So a bead can have
  "run out" for a strand while the page shows a few left.

**The jar**

- **The design never uses more of a bead than the jar holds.** The beads on every copy of every strand,
  those lying loose and those left add up to just what you listed. Earlier strands get first pick, and a
  strand's copies get equal shares (`Plan.new`).
- **Every copy of a strand has the same beads in the same order.** That needs no proof, since a strand has
  one list of beads for all its copies.
- **"Beads to set out" is just what it takes to thread every copy of every strand.** It lists each bead
  once, and never asks for more than you have (`needs`, `sets_out_only_what_she_has`).
- **A bead is only replaced once it has run out,** or on a mirror, once there's no pair of it. A strand
  never uses a bead as a substitute if it's short of that bead itself (`replaces_only_what_ran_out`). It
  may use up one that a later strand wants. Which substitute is chosen is only tested.
- **Substitutes on a mirrored strand come in matching pairs.** The strand reads the same from both ends,
  apart from a piece's one bead at the knot. A single bead at the knot or in the middle is never a
  substitute (`is_paired`).

**Patterns and drawn strands**

- **The shortest rule that explains your beads is offered first.** Repeating, mirroring and growing are
  each offered once, by their shortest rule, in order of length (`offers`). Placing or taking back a bead
  chooses the first offer (`Design.place`), and a strand's rule always explains its start (`Pattern`).
  The beads that a repeat or a mirror goes on with are proved too. Those of a growing rule, and how a
  rule's length is counted, are only tested.
- **A drawn strand follows its own rule,** apart from substitutes. Its whole repeats, or its mirror's turn,
  are in the middle of its beads (`follows`).
- **A drawn strand only stops where one more bead, or pair, can't be strung,** because the jar has too few
  or they don't fit the curve. If it leaves beads to spare and over 12 mm of bare thread (at each end,
  for a mirror), none of the next 16 lengths can be strung either (`fills`). Measuring what fits and
  what's bare is only tested, so it isn't proved that the thread ends up full.
- **A drawn strand isn't left empty without cause.** A repeating or growing one of 12 mm or more is only
  empty if the jar is (`is_never_left_bare`). A mirror that turns on a bead is only empty if its middle
  alone can't be strung (`keeps_its_middle`).

**Pieces made to size**

- **A piece takes the nearest size that its rule and the jar allow,** up to 58 cm, with ties broken as
  below. It's only empty if there's no such size (`is_nearest`). That's proved among the sizes that the
  page counts. That it leaves no size out is only tested.
- **With no clasp, a repeat or a mirror runs unbroken through the knot,** apart from substitutes. A repeat
  has only whole repeats, and a mirror turns again at the knot. A pair only takes the place of the bead
  there if none is left after the middle. With a clasp, a piece is centered as a drawn strand is
  (`keeps_its_pattern`, `reads_alike_from_a_turn`).
- **A piece's finished length is its clasp plus the beads in its threading order** (`adds_up`).

**The threading order**

- **It gives exactly a strand's beads, in order.** Each line threads just the beads that it's numbered
  for, and no number is skipped (`lines_for`).
- **The text for "Save order" has the beads to set out, and those lines under each strand's number**
  (`as_text`). The strand's marker has the same number (`markers_for`). The notes above the lines are
  only tested: the lengths, the thread to cut, "Make 3 of these.", the list of substitutes, and whether
  the jar ran out.

**Your work**

- **Working on one strand leaves your list, and what you chose for the other strands, as they were.** That
  covers their strokes, sizes, rules and numbers of copies, when you place beads, draw, make or resize a
  piece, select, choose a rule, change "How many" or unstring (`Design`, `Plan.settle`). The beads on
  later strands can still change, since they're strung from what's left. Reordering, undoing and saving
  are only tested.
- **A new strand has one copy,** and a strand keeps its number through a change of rule or size.
- **Clearing the board keeps your list, and changing the jar keeps the strands,** which are strung again.
  Changing an amount or removing a bead leaves the list's other beads alone, and makes the list yours.
  Loose beads aren't kept when you swap the jar or select a strand, though Undo brings them back.
- **Swapping the jar only loses a list that's yours after you say yes** to a question about that very list
  (the claim in app.stet). Undo and Redo never ask. It's only tested that Shake and "Empty the jar" swap
  it this way, that they go by the newest saved list, and that they don't ask needlessly.

**What's only tested**

- That beads lie on the curve, touch, and don't overlap their near neighbors, on generated curves. A
  mirror's beads needn't touch at its turn. On a ready-made shape, no two overlap by half a millimeter.
- That a mirror lies evenly on a symmetrical curve, and that a straight strand says the jar ran out just
  when more beads would make it longer.
- That a strand fills its thread, with scarce jars of mixed sizes, on straight lines, the ready-made
  shapes and scribbles. Where it leaves room, a search of every length finds none longer.
- That a piece's beads touch all the way round, that it stays on the board and moves only to do so, and
  that its marker hides none of its beads, on generated pieces or on examples. What's typed for its
  length and clasp, and the clasp and knot that are painted, are tested on examples.
- That a piece's marker takes the nearest clear place, against a search of every millimeter around its
  first bead, on generated tangles of pieces and drawn strands.
- What's typed for "How many", on examples. Leaving the field for each kind of control is compared with
  pressing Enter first, and has to show the reason for a refusal. Copies are also compared with dealing
  the jar out by hand, on generated designs.
- What's a tap and what's a stroke, by comparing a finger with a mouse, on examples.
- That the board fits and leaves a strip to scroll by, in 99 sizes of window. That two fingers get you
  off a zoomed board was only tried by hand.
- The preview of a stroke that's still being drawn, and what the page draws, says, saves and exports.
  Tests follow the saved order as a beader would, compare the sheet with it, and read the numerals from
  the finished picture's pixels. That "Show numbers" governs the screen and the printout is read from
  their pixels too, while saved pictures are compared with one another.

A saved design is checked when it's read. If a number is out of range, or a rule doesn't explain its
start, the page opens on the sample and says so. A test checks that a printout has the whole picture,
and the rest of its look was only checked by eye.

## Pieces

- **A piece is a strand that's made to size.** You ask for 10 to 55 cm in tenths, and a clasp of 0 to 40
  whole millimeters, where 0 means knotted elastic. Anything else is refused, with the reason. While
  it's selected, "Change size" changes both, as one step to undo.
- **Its finished length** is its clasp plus the widths of the beads that are threaded. Of the sizes that
  its rule and its share of the jar allow, up to 58 cm, it takes the nearest to what you asked for. In
  a tie it takes the longer, and then the one with fewer beads. The thread to cut is that length,
  rounded up to a centimeter, plus 20.
- **With a clasp, a size is any number of beads,** centered and substituted as on a drawn strand.
- **With none, the pattern meets itself.** A repeat takes whole repeats from its first bead, and a mirror
  whole rounds, with its turn at the foot. A mirror of one bead comes around with every bead. A growing
  pattern takes any number of beads, and the page says that it doesn't meet at the knot.
- **A mirror's bead at the knot** is threaded last, and has the next pick of the jar after the middle. If
  it has run out, a pair takes its place, and that's the last pair to be given a substitute.
- **The jar ran out** just when a piece is shorter than you asked, and the jar can't supply the next
  size. Its outline then has the length that you asked for, and its beads gather at the foot, with any
  bead for the knot beside the one before it. Beads take up a little more on a bend, so one that's only
  a millimeter or two short may show no bare thread. If the jar has no size at all, the piece is still
  made, and waits empty for beads or an earlier turn.
- **A piece lies at true scale,** in a place that's chosen as a ready-made shape's is, and is
  threaded clockwise from the top. It's a ring up to about 45.8 cm, and an oval beyond that. When its
  size changes, it moves only to stay on the board, and doesn't move back if it shrinks.
- **A piece's marker is in a clear place, if there's one within 3 cm of its first bead.** There it covers
  no bead and no other marker, and every other strand's thread is at least 3 mm further from its center
  than its own is. It may lie on its own clasp. Another piece's clasp counts as that piece's thread, and
  markers keep 6 mm between their centers. A place with under half a millimeter to spare may not count.
  A later marker's tip can overlap it by under half a millimeter.
- **A piece's marker has a usual place,** beside its first bead, in the nearest free place that's clear of
  its own beads. If there's none within 3 cm, that's on another marker rather than a bead. It stays in its
  usual place if that's clear, and otherwise takes the clear place that's nearest to there.
- **With no clear place within 3 cm,** as when two pieces lie on one another, the marker stays in its usual
  place. It can then cover another strand's beads, or read as that strand's.

## Several of the same

- **"How many"** shows while a drawn strand or a piece is selected, and takes a whole number from 1 to 12.
  Anything else is refused, with the reason. A number counts once you press Enter or leave the field, as
  one step to undo, and Escape drops it. Every new strand begins at 1, and the number stays with its
  strand.
- **A click that leaves the field does what it does at any other time,** just after the number has gone
  to the strand that you typed it for. So Undo takes that number back, unless it was grayed out, and
  there's nothing left to redo.
- **If you leave the field and your number is refused,** a notice names the strand and gives the reason,
  for ten seconds, on whichever screen you come to. The strand keeps its old number, and there's no step
  to undo. You get a notice too if another tab turns out to have unstrung the strand.
- **The copies are alike, bead for bead,** so there's one on the board, with one marker and one threading
  order. Above 1, the strand's button shows "× 3", and its summary and the status line say "Make 3 of
  these." All else that's said of a strand is about one copy, including how many substitutes it has.
- **The beads to set out, and those left in the jar, count every copy.**
- **The copies share the jar equally.** All of them take their turn together, ahead of any later strand.
  Each is strung from its share, which is what the earlier strands left of each bead, divided by the
  number of copies and rounded down. What doesn't divide stays in the jar, for later strands.
- **A number is never refused for want of beads.** If the share is too small, every copy gets the same
  substitutes, or is left equally short, or even empty. So raising the number can change the picture.
- **For several copies, a bead has run out once there isn't one for each,** or on a mirror, a pair for
  each. So the page can plan a substitute, or say that the jar ran out, while it shows a few left.

## Other rules and limits

- **Shake and "Empty the jar" ask before they replace a list that's yours,** and say how many kinds of
  bead you'd lose. A list is yours once you've added a bead, changed an amount or removed a bead. The
  sample's and a freshly shaken one aren't until then, and typing the same amount again isn't a change.
  A jar that lists nothing never asks, but a bead with an amount of 0 is still listed. "Keep my list"
  or Escape changes nothing, and going ahead is one step to undo.
- **Whose list it is** is saved with the design, and Undo and Redo restore it. A saved design that
  doesn't say is taken to be yours. With several tabs open, the newest saved design decides. If another
  tab changes the list while the question is open, going ahead asks again, about the new list.
- **A finger that stays within 12 pixels of where it landed makes a tap there.** One that goes further
  draws from that place, as a mouse would. For any pointer, a press is still a tap within 2.5 mm of board,
  or while it stays at the ring that ends the loose beads.
- **A rule's length** is the number of beads that it names: its motif, and any that it adds in each
  round. In a tie, repeating comes before mirroring, and mirroring before growing.
- **A start** has up to 16 beads. A mirror turns on a bead or between two. In a growing rule, some of
  the motif's first eight beads each gain the same one, two or three copies in every round.
- **"Grows"** is about how many beads there are, and not their size, so 4, 6 and 8 mm in a row don't
  grow. The offer names what grows by its color, in the motif's order. Where the motif has that color
  in more than one size, it gives the size too, and counts each size apart.
- **Centering** happens when you let go, so your first bead may slide along. A mirror turns at the
  middle of the curve. Whole repeats sit in the middle, and the ends share the rest. A growing pattern
  has no middle, so it keeps its first bead first. Both ends share any bare thread, as evenly as the
  bends allow. If one half of a curve bends more, it holds fewer beads. A repeating or growing strand
  then slides along.
- **A mirror doesn't slide.** Its turn stays at the curve's middle, where a necklace's center bead
  hangs. So on a lopsided curve, it leaves the straighter end bare.
- **On a symmetrical curve, a mirror's halves lie alike.** In a sharp tip, that leaves a little thread
  bare beside the turn. If a pair would have to go 3 cm up a hairpin, one side gives way instead.
- **Thread can stay bare** though the jar has beads, where the next bead can't get around a hairpin.
  Rarely, it's because one more bead would change the strand's substitutes to wider ones.
- **A bead keeps clear of the four on either side of it.** Beads five or more apart may overlap where a
  stroke crosses or runs beside itself.
- **A substitute** is the spare bead that's nearest in color and size, favoring one that isn't
  already on the strand. It's chosen by its looks, even if that leaves a strand short. If a mirror's
  middle bead has run out, a pair takes its place.
- **Earlier strands get first pick** of the jar. Changing the jar or their order strings them all
  again, and a strand that the jar can't fill is left short.
- **A drawn strand's summary** gives the length of its curve, and what its beads measure once they're
  strung, which is the sum of their widths. Its thread is cut for the curve.
- **A drawn strand's marker** is just short of its start. If another is there, it moves along its own strand,
  or failing that, up to 3 cm aside. Only if that's all taken too does it cover another.
- **"Show numbers"** puts the markers on the finished picture, its printout and the saved picture, or
  takes them off all three, along with their caption. It's ticked whenever the page loads, and keeps its
  state between the two screens. It's no part of the design, and isn't a step to undo.
- **A ready-made shape** goes in whichever of 25 places has the most room along its outline. The five
  shapes are all that a keyboard can draw, besides pieces, and it can't place or resize them.
- **The whole board fits in the window,** and however far you scroll, there's a strip of at least 44 pixels
  outside it, where a swipe scrolls and draws nothing. On a phone that's on its side, there's one at each
  side of the board. If you zoom in on the page, the strip can be out of sight, so two fingers on the
  board then scroll or zoom out, and drop any stroke.
- **The board** is 24 by 16 cm, and a stroke stops at 5 m. Strands may cross. Beads come in 20 colors,
  from 2 to 12 mm, and the jar holds up to 9,999 of each.
- **Undo keeps 200 steps,** and even selecting a strand in another tab clears it.
- **A knotted piece can be far from its asked length,** since it takes whole repeats or rounds. Its summary
  gives both lengths, but there's no warning.
- **Drawing back over the loose beads makes a hairpin,** which can leave very few beads on the strand.
- **High contrast mode isn't supported.**
- **After the browser resets its graphics, the page needs reloading.** Until then no beads are painted,
  even in a saved picture.
- **On a phone, the jar can shift when the status line changes.**

## The code

It's all in site/src.

| Part | Files |
|-|-|
| Patterns | rule, inference, centering, sizing |
| Beads and the jar | bead, jar, supply |
| Geometry | curve, fitting, ring, board, draft, shapes |
| A whole design | design, stringing, plan, sample |
| Words and the threading order | wording, threading, order, markers |
| State | studio, commands, entry |
| Painting | glass, fastening, picture, guides, jar_picture |
| Views | app, easel, jar_panel, jar_editor, pattern_panel, size_dialog, how_many, strand_list, sheet, swatch |

The page uses Stet's look, icons, dialog, toasts, tabs, menus, tooltips, shortcuts, data_table,
sortable, undo and zoomable. Zoomable frames only the finished picture, since it pans by dragging,
and on the board a drag draws.
