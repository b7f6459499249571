# Mirror Message Maker

A page for puzzle setters. It warps a drawn answer into a sheet of smears that reads properly when a
polished can is stood on it. It runs in the browser, with no server.

It's written in Stet. Stet's pages are experimental, and this one has only been tried in Chromium.

    stet run --watch       # serves it at http://127.0.0.1:8080, and needs Node 22.15 or later
    stet prove             # proves the claims
    stet test --scripts    # runs the tests, some of them in Chromium
    stet release           # writes the site to site/dist

## Using it

1. **Draw the answer.** Type it, or draw it with the pen or freehand, and reshape it by its points
   and curve handles. Wide letters hide best, so the page stacks them or runs them up the can.
2. **Lay out the sheet.** Choose the paper, and drag the can and the eye's direction. Anything that
   won't be seen is marked in color, and "Make it fit" looks for a way to clear the marks.
3. **Look in the can** as the intended viewer, a taller one or a misplaced one, or drag to walk round.
4. **Place the eye and size the can** by dragging, or type what you've measured.

Then print at 100%, or download the sheet as an SVG. A 50 mm bar on it shows whether the printer
kept the scale. The design is kept in the browser, and Save and Open move it to and from a file.
That file has the answer in it. Press ? for the keys.

## The rules that it keeps

A warped stroke is a closed outline and a hairline down its middle. Each is a list of points, about a
hundredth of the can's width apart in the drawing. The proofs are about those points, and assume that
the code returns. No proof covers what a view draws, so page tests read that back.

**Each stroke becomes one warped stroke, with its joins preserved.**
- Proved: there's one warped stroke for each drawn one, in order, and the printout has the same
  points. Strokes that share a point in the drawing share one on the paper. Moving a joined point
  moves every stroke that meets there.
- Only tested: that the outline holds just what a round pen would ink, that a stroke which ends
  partway along another still touches it, and that the other edits keep joins.

**Any part that would be off the paper or hidden by the can is marked before printing.**
- Proved: every point that's less than 8 mm from an edge of the paper, or beyond it, or under the
  can, gets a mark. A point is only called off the paper if it's in that margin, beyond it or in the
  footer, and only called hidden if it's within 1 mm of the can. The sheet is called clean just when
  no point has a fault. The can always stands wholly on the paper.
- Only tested: finding the parts that would be reflected over the can's rim, and showing the marks on
  the drawing, on the sheet and in the print dialog.
- "Make it fit" checks its own answer on every call, and says so if it finds none.

**The printed sheet never includes the unwarped answer.**
- Proved: the strokes of a printout are the warped points and no others, and none of its lines of
  text contains the typed answer, in any mix of capitals.
- Only tested: that the warp puts each point where its sight line lands, that the browser prints
  that sheet and nothing else of the page, even from its own menu, and that spaces or punctuation
  don't get an answer past the check.
- The page can't read a hand-drawn answer, so it can't check a title against one. Nor can it promise
  that nobody will make out the smears. It warns of typed answers whose letters are too narrow.

**The optics and the true size are only tested.** On generated cans and eyes, the reflection is
compared with a slow model that looks for light's shortest path. A script prints from Chromium on all
eight sizes and orientations, and measures the PDF. It hasn't been tried with a real can.

## What was decided

- The can is a perfect upright mirror, 30 to 120 mm wide. A real can's dull or tapered foot isn't
  allowed for, so keep the drawing above it.
- The drawing is as wide as the can looks, so it grows and shrinks with the can.
- "Hidden by the can" means under it. Ink that's reflected toward the eye is never behind it. A part
  that's drawn below the can's foot is tucked under the can, which keeps its stroke in one piece.
- A sheet with marks can still be printed, by "Print anyway". The marks aren't printed, and ink stops
  at the margin.
- "Distorted" is the error that's left after the reflection is moved and scaled to match the drawing
  as well as it can, as a share of the drawing's size.
- A drawing has up to 100 strokes of 60 points, and a typed answer up to 20 characters.

## The code

- site/src/rules/ has no vars or views. Start with warp.stet, mirror.stet and printout.stet.
- site/src/workshop.stet has the design, its history and the drag in progress, and sketching.stet has
  the drawing tools.
- site/src/views/ draws it all, in SVG. site/print.css decides what's printed.

It uses Stet's look, icons, dialog, toasts, tooltips, shortcuts, undo and file button. It leaves out
extra/zoomable and extra/gestures, since a drag in these pictures moves a thing and never the view,
and extra/panes, since each picture has a fixed shape and they all have to be in sight together.
