# Mirror Message Maker

A page for puzzle setters. It warps a drawn answer into a sheet of smears that reads properly when a
polished can is stood on it. It runs in the browser, with no server.

It's written in Stet. Stet's pages are experimental, and this one has only been tried in Chromium.

    stet run --watch       # serves it at http://127.0.0.1:8080, and needs Node 22.15 or later
    stet prove             # proves the claims
    stet test --scripts    # runs the tests, some of them in Chromium
    stet release           # writes the site to site/dist

## Using it

1. **Draw the answer.** Type it, or draw it with the pen or freehand, and reshape it by its points
   and curve handles. Wide letters hide best, so the page stacks them, runs them up the can, or
   spreads a long answer over several sheets.
2. **Lay out the sheet.** Choose the paper, and drag the can and the eye's direction. Anything that
   won't be seen is marked in color, and "Make it fit" looks for a way to clear the marks.
3. **Look in the can** as the intended viewer, a taller one or a misplaced one, or drag to walk round.
4. **Place the eye and size the can** by dragging, or type what you've measured.

Then print at 100%, or download a sheet as an SVG. A 50 mm bar on it shows whether the printer
kept the scale. The design is kept in the browser, and Save and Open move it to and from a file.
That file has the answer in it. The browser keeps one design for all its tabs, and Undo doesn't
outlast a reload, so save one puzzle before you start or open another.

Press ? for the keys. They can select, move and delete points. It takes a pointer to draw, to bend a
curve, to add a point or to pull a join apart.

## Several sheets

A puzzle has from one to ten sheets, on which solvers stand the can in turn. Each has its own strokes,
pen width and clue. They share the paper, the can and its place, the eye, the title and the instructions.

- **Typing.** "Sheet by sheet" cuts the answer at its spaces, and cuts a word of over eight characters
  into the fewest parts of at most eight, as equal as possible, longer ones first. Each part gets a
  sheet, lettered as Stacked would. The other layouts write one sheet. Writing replaces all the sheets.
- **By hand.** "Add sheet" puts a blank one after the current one. "Remove sheet" shows the one before,
  or else the new first. These, and moving a sheet earlier or later, are each one step for Undo.
- **Showing.** The numbered row switches sheets and shows which have marks. Switching isn't a step for
  Undo. It drops the selection and ends any stroke in progress. When Undo or Redo changes just one
  sheet's drawing, or else just one clue, it shows that sheet.
- **Marks.** All is clear only when every sheet is, and otherwise the marked sheets are named. "Make it
  fit" clears them all with the can in one place, or changes nothing. The warning about readable
  letters names the sheets at risk, on the page and in the print dialog.
- **Printing.** Each sheet is one page, and the dialog names any that are blank. The footer says "Sheet
  2 of 3" unless "Number the sheets" is off. Download SVG gives the sheet that the dialog shows. A
  puzzle of one sheet has no number.
- **Giveaways.** A sheet's number is left off if it spells the answer. For an answer written sheet by
  sheet, the title is also left off every sheet if it spells a part with four or more letters or digits.
- **Keeping.** Save, Open and the browser keep all the sheets in order. An older design is one sheet.

## Clues

"Clue", in the print dialog, gives the sheet on show up to 48 characters of its own. A change is one
step for Undo. The clue is printed in the middle of the can's circle, the same way up as the footer.

- **Lines.** Spaces at the ends are dropped, and a run of them counts as one. The lines are centered,
  and each takes as many words as fit in 16 characters. A longer word is first cut after every 16, and
  its pieces count as words. The type shrinks if the circle needs it to.
- **Sheets.** A clue moves with its sheet, and goes when that's removed. An added sheet has none. Clear
  and "Make it fit" keep it. Writing an answer keeps the clues by their places, and drops those past the
  new last sheet. A sheet with only a clue is still blank.
- **Giveaways.** A clue that spells the answer, or a long part of it, is left off as a title would be,
  since no sheet may include the answer. It's kept in the design, and the dialog names its sheet.
- **Keeping.** Save, Open and the browser keep the clues. An older design has none, and a sheet with
  no clue prints and downloads as it always has.

## The rules that it keeps

A warped stroke is a closed outline and a hairline down its middle. Each is a list of points, about a
hundredth of the can's width apart in the drawing, and the printer draws straight lines between them.
The proofs assume that the code returns. No proof covers what a view draws, or which values the page
passes to these rules, so page tests read that back.

**Written sheet by sheet, the sheets in order spell the whole answer.**
- Proved: the parts, in order, are the answer in capitals, with only its spaces lost and nothing
  repeated. Each word is cut into the fewest parts of at most eight, which differ by at most one,
  longer ones first. Each sheet is just what Stacked writes for its part.
- Only tested: that Stacked draws each character of a part, that a part never spans a space, and
  which answers are refused.

**Drawing on one sheet never changes another.**
- Proved: no drag changes another sheet's drawing, and nor does the one function through which the
  other tools change a drawing. Adding, removing or moving a sheet changes no drawing, and keeps the
  rest in order. If Undo or Redo changes just one sheet's drawing, that's the one picked to show.
- Only tested: that the tools are given the sheet on show, and what switching does to the selection.

**A clue never changes a curve, a mark or another sheet's clue.**
- Proved: setting a clue changes nothing else in the design, and the curves and marks come from the
  drawings and the setup alone. No drag changes a clue, and nor does "Make it fit" or the function
  through which the other tools change a drawing. A clue goes with its sheet when one is added, removed
  or moved, and keeps its place when an answer is written.
- Only tested: that the field sets the clue of the sheet on show, and that it's one step for Undo.

The rules below hold for each sheet, whether or not it's on show.

**Each stroke becomes one warped stroke, with its joins preserved.**
- Proved: there's one warped stroke for each drawn one, in order, and the printout has the same
  points. Its hairline goes through the stroke's points in order, with each curve sampled in even
  steps between them, at least one step for each hundredth of the frame that its ends are apart across
  or down. Its outline is closed, and is the pen's outline, warped point for point.
- Proved: strokes that share a point in the drawing share one on the paper. Such a join outlasts
  every drag, except pulling a point away with Alt. It outlasts moving a figure, adding a point or a
  stroke, and "Make it fit". Deleting a point or a stroke moves no other point.
- Only tested: that the pen's outline holds just what a round pen would ink, in the drawing and on
  the paper, and that the lines between the points stay close to the curve. Also that adding a point,
  moving a figure and "Make it fit" keep the drawing's shape.
- A stroke that ends partway along another, with no shared point, is tested to touch it on the paper.
  The edits don't treat that as a join. In a typed letter, strokes that touch are tested to be joined.

**Any part that would be off the paper or hidden by the can is marked before printing.**
- Proved, of every place on every line of a hairline or an outline: if it's under the can or within
  1 mm of it, or in the 8 mm margin, the footer or beyond, a mark runs along that line.
- Proved: each point has the first of these faults that applies to it, and otherwise none: hidden, off
  the paper, and reflected over the can's rim. A point is also called hidden if only the middle of the
  line to it is. The sheet is called clean just when no point has a fault, and the counts of faulty
  strokes are right. The sheets that are listed as marked are just those that aren't clean. The can
  always stands wholly on the paper.
- Only tested: the rim between two points, where it's held to 0.1 mm, and that no outline is filled
  in over the can. Also showing the marks on the drawing, on the sheet and in the print dialog.
- "Make it fit" checks on every call that every sheet of its answer is clean, and says so if it finds
  none. It's proved to leave the paper, the eye and the can's size alone, and any sheet that's clean
  as it was with the can in its new place. That it finds an answer is only tested.

**A printed clue is whole, inside the circle and clear of the dot, for every can and eye.**
- Proved: each printout's clue is its own sheet's, and its lines in order are the whole clue, with only
  its spaces changed. The box that each line is given is at least 5.7 mm inside the circle, which is
  half a millimeter further in than the dot reaches from any side.
- Only tested: where the lines break, which characters count as spaces, that the type is large enough
  to print, and that ink under the can doesn't reach it. Also that the letters stay in their boxes, for
  which a script measures the ink of the widest and oddest clues in Chromium.

**The printed sheet never includes the unwarped answer.**
- Proved: the strokes of a printout are the warped points and no others, and each of those is where
  the mirror sends that point's sight line. The optics below say how far that's proved in turn.
- Proved: the title, the instructions, the ruler's label and the sheet's number are each left off if
  they spell the typed answer, whatever the capitals, accents, spaces or punctuation. So is a title
  that spells a part with four or more letters or digits. No line is left off for another reason. That
  goes by A to Z and the digits, one line at a time. Taking the accents off is only tested, and so is
  that the parts which are checked are those that were written. The instructions give the can's width
  and the eye's distance and height, unless the setter turns them off.
- Proved: a clue is left off just when it spells the answer or such a part, in the same way. It's read
  as it was typed and straight through its lines, but not together with another sheet's or the title.
- Proved: there's one printout for each sheet, in order, with the right number or none.
- Only tested: that the Print button calls the browser's print, and that the browser prints a page for
  each sheet and nothing else, even from its own menu. Also that the number is clear of other words.
- The page can't read a drawing, so it checks the words only against what was last typed. The print
  dialog says so whenever the sheets aren't just as they were typed, which is only tested.
- Nor can it promise that nobody will make out the smears. It warns when a typed sheet's letters are
  mostly under a quarter of the frame wide, even if it was "Make it fit" that shrank them. That's only
  tested, and a hand-drawn sheet gets no such warning.

**The optics are partly proved, and the true size is only tested.**
- Proved, allowing for rounding: a sight line that meets the can does so on its near surface, falls
  steadily, and comes down at the mirror image of where it was going.
- Only tested: the perspective that turns a place in the drawing into a sight line, that those lines
  are within the ranges that the proof covers, and turning the result to the eye's side of the sheet.
  On generated cans and eyes, the whole warp is compared with a slow model that starts from the paper
  and looks for light's shortest path. The previews are only tested too.
- A script prints from Chromium on all eight sizes and orientations, with one sheet and with ten, and
  measures the PDF. It hasn't been tried with a real can.

**Every design that Save writes can be opened again.**
- Proved: the text that Save writes is small enough for Open, and reads back as the same design. Save
  checks the size and the amount of line on every call, and refuses for no other reason.
- Only tested: that the tools stop at that amount of line and at 100 strokes, the browser's download
  and upload, and that an older design opens and downloads as it did.

## What was decided

- The can is a perfect upright mirror, 30 to 120 mm wide. A real can's dull or tapered foot isn't
  allowed for, so keep the drawing above it.
- The drawing is as wide as the can looks, so it grows and shrinks with the can.
- "Hidden by the can" means under it. Ink that's reflected toward the eye is never behind it. A part
  that's drawn below the can's foot is tucked under the can, which keeps its stroke in one piece.
- A sheet with marks can still be printed, by "Print anyway". The marks aren't printed, and ink stops
  at the margin.
- Clear empties only the sheet on show. The typed answer is kept, and the words are still checked
  against it, until Clear leaves every sheet blank. A sheet that's added or cleared counts as
  hand-drawn, and starts with the pen width of the one that was on show.
- "Make it fit" fits each sheet alone, and shrinks them further only if no one place for the can suits
  them all. So their letters may end up different sizes.
- Writing, Open and a reload show the first sheet. The print dialog and the page show the same one.
  Switching in the middle of a drag calls the drag off.
- A blank sheet has no marks, and is printed like any other.
- A sheet's number comes before the title, so that no title can run into it. A download's name has the
  number even when "Number the sheets" is off, so that the files can be told apart.
- A clue is set in a typewriter face of at most 4.4 mm, and each line is drawn at a set width, so that
  it fits whichever font the printer has. On the smallest can, 48 letters are set at about 1.7 mm.
  If ink goes under the can, the clue keeps to the inner half of the circle, which that ink never reaches.
- In a clue's lines, a letter with its accents is one character, and so is an emoji. The field counts
  its 48 as the browser does, so there an emoji takes two or more. Every kind of space is a plain one,
  and so is a control character.
- "Distorted" is the error that's left after the reflection is moved and scaled to match the drawing
  as well as it can, as a share of the drawing's size.
- The sheets have up to 100 strokes between them, of 60 points each, and a typed answer has up to 20
  characters.
- The sheets have up to 400 frame widths of line between them, measured through the handles, since more
  would hang the page. A drag stops where it last had room. If the browser holds a drawing from before
  the tools had that limit, it can be edited down, and can't be saved to a file until then.

## The code

- site/src/rules/ has no vars or views. Start with warp.stet, mirror.stet and printout.stet.
  clue.stet breaks a clue into lines, and caption.stet fits them in the circle.
  mirror_laws.stet is all proof, and onlooker.tests is the slow model.
- site/src/workshop.stet has the design, its history, the sheet on show and the drag in progress, and
  sketching.stet has the drawing tools.
- site/src/views/ draws it all, in SVG. site/print.css decides what's printed.

It uses Stet's look, icons, dialog, tabs, toasts, tooltips, shortcuts, undo and file button. It leaves
out extra/zoomable and extra/gestures, since a drag in these pictures moves a thing and never the view,
and extra/panes, since each picture has a fixed shape and they all have to be in sight together.
It leaves out extra/sortable too, since a press or an arrow key in the row of sheets already switches
them, and a sheet has no name but its place. Two buttons move one instead.
