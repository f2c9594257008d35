# From the Bead Jar

A web page on which strokes become strings of glass beads. You place a few beads, draw onward, and
the page continues your pattern along the curve with what's left in your jar.

It's written in Stet, whose pages are experimental, and has only been tried in Chromium.

    stet run --watch    # serves it at http://127.0.0.1:8080, with Node 22.15 or later
    stet test           # runs the tests, some of them in Chromium
    stet prove          # proves the claims
    stet release        # writes the site to site/dist

## Using it

1. **Fill the jar.** List your own beads, or shake out an assortment.
2. **Pick a few beads.** They land on the board in a row, which a tap moves.
3. **Choose a rule.** The page offers the shortest way that your beads could repeat, mirror or grow.
4. **Draw onward,** from the end of the row or from anywhere else. "Draw a shape" needs no pointer.
5. **Open Threading order** for the picture, the beads to set out and each strand's steps, to print
   or save.

Tap a strand to see its substitutes, change its rule, draw more like it or unstring it. Ctrl+Z and
Ctrl+Shift+Z undo and redo, Backspace takes back a bead or unstrings a strand, and Escape drops a
stroke. The design is saved in your browser.

## The rules that it keeps

These are proved for every design.

- **It never uses more of a bead than the jar holds.** The beads on strands, those lying loose and
  those left in the jar add up to just what the jar held (`Plan.new`).
- **The shortest rule that explains your beads is offered first.** Every offer explains them, no
  rule of the three kinds is shorter than the first, and the rest are in order of length (`offers`).
- **Substitutes on a mirrored strand come in matching pairs.** Such a strand reads the same from
  both ends, and never has a lone substitute in the middle (`Plan.new`, `is_paired`).
- **A bead is only replaced once it has run out,** or on a mirrored strand, once there's no pair of
  it (`supply`).
- **A strand's threading steps give exactly its beads, in order** (`steps_for`).

These are only tested.

- What pattern each rule makes, and how its length is counted. The proof takes both as given.
- That a strand follows its rule, is centered, and fills its thread while the jar lasts. The proofs
  alone would allow an empty strand.
- That beads lie on the curve without overlapping their near neighbors, and which substitute is chosen.
- The preview of a stroke that's still being drawn, and what the page draws, says, saves and exports.

The numerals painted on the finished picture, and the look of a printout, were only checked by eye.

## What the brief left open

- **A rule's length** is the number of beads that it names: its motif, and any that it adds in each
  round. In a tie, repeating comes before mirroring, and mirroring before growing.
- **A start** has up to 16 beads. A mirror turns on a bead or between two. In a growing rule, some of
  the motif's first eight beads each gain the same one, two or three copies in every round.
- **Centering** happens when you let go, so your first bead may slide along. A mirror turns at the
  middle of the curve. Whole repeats sit in the middle, and the ends share the rest. A growing pattern
  has no middle, so it keeps its first bead first. Both ends share any bare thread.
- **A substitute** is the spare bead that's nearest in color and size, favoring one that isn't
  already on the strand. If a mirror's middle bead has run out, a pair takes its place.
- **Earlier strands get first pick** of the jar. Changing the jar or their order strings them all
  again, and a strand that the jar can't fill is left short.
- **The board** is 24 by 16 cm, and a stroke stops at 5 m. Strands may cross. Beads come in 20 colors,
  from 2 to 12 mm, and the jar holds up to 9,999 of each.

## The code

It's all in site/src.

| Part | Files |
|-|-|
| Patterns | rule, inference, centering |
| Beads and the jar | bead, jar, supply |
| Geometry | curve, fitting, board, draft, shapes |
| A whole design | design, stringing, plan, sample |
| Words and the threading order | wording, threading, order |
| State | studio, commands |
| Painting | glass, picture, guides, jar_picture |
| Views | app, easel, jar_panel, jar_editor, pattern_panel, strand_list, sheet, swatch |

The page uses Stet's look, icons, dialog, toasts, tabs, menus, tooltips, shortcuts, data_table,
sortable, undo and zoomable. Zoomable frames only the finished picture, since it pans by dragging,
and on the board a drag draws.
