# Mirror Message Maker

A page for puzzle setters. It warps a drawn answer into a sheet of smears that reads properly when a
polished can is stood on it. It runs in the browser, with no server.

It's written in Stet. Stet's pages are experimental, and this one has only been tried in Chromium.

    stet run --watch       # serves it at http://127.0.0.1:8080, and needs Node 22.15 or later
    stet prove             # proves the claims
    stet test --scripts    # runs the tests, some of them in Chromium
    stet release           # writes the site to site/dist

## Using it

1. **Draw the answer.** Type it, or draw it with the pen or freehand, and reshape it by its points
   and curve handles. Wide letters hide best, so the page stacks them, runs them up the can, or
   spreads a long answer over several sheets.
2. **Lay out the sheet.** Choose the paper, and drag the can and the eye's direction. Anything that
   won't be seen is marked in color, and "Make it fit" looks for a way to clear the marks.
3. **Look in the can** as the intended viewer, a taller one or a misplaced one, or drag to walk round.
4. **Place the eye and size the can** by dragging, or type what you've measured.

Then print at 100%, or download a sheet as an SVG. A 50 mm bar on it shows whether the printer
kept the scale. The design is kept in the browser, and Save and Open move it to and from a file.
That file has the answer in it. The browser keeps one design for all its tabs, and Undo doesn't
outlast a reload, so save one puzzle before you start or open another.

The page fits a screen of 320 pixels or more, with touch or a mouse. Touch has only been tried in
Chromium's emulation.

Press ? for the keys. They can select, move and delete points. It takes a pointer to draw, to bend a
curve, to add a point or to pull a join apart.

The pen's stroke ends when you click its first point, which closes a loop, or its last. A double click
or tap there does the same: a second press in the same place within half a second does nothing, and a
later one begins a new stroke there.

## Measures

- **Typing.** A number is used once you leave its field, press Enter, begin a slide or a drag, or print.
  It's rounded to a whole one. It may have a decimal comma, and be followed by the field's own unit, with
  or without a space. Any other text changes nothing, and the page says so, even over the print dialog.
- **Limits.** An eye direction past 180 either way has whole turns taken off until it's in range. Any
  other number that's out of range becomes the nearest limit, and the page says so. A number that's too
  large to read, such as 1e999 or a direction of 1e99, is refused as other text is.
- **Sliding.** A slide is one step for Undo. If the browser interrupts it, for a call or to scroll the
  page, it's called off at once, as a drag is, and leaves no step.

## Several sheets

A puzzle has from one to ten sheets, on which solvers stand the can in turn. Each has its own strokes,
pen width and clue. They share the paper, the can and its place, the eye, the title and the instructions.

- **Typing.** "Sheet by sheet" cuts the answer at its spaces, and cuts a word of over eight characters
  into the fewest parts of at most eight, as equal as possible, longer ones first. Each part gets a
  sheet, lettered as Stacked would. The other layouts write one sheet. Writing replaces all the sheets.
- **By hand.** "Add sheet" puts a blank one after the current one. "Remove sheet" shows the one before,
  or else the new first. These, and moving a sheet earlier or later, are each one step for Undo.
- **Showing.** The numbered row switches sheets and shows which have marks. Switching isn't a step for
  Undo. It drops the selection and ends any stroke in progress. When Undo or Redo changes just one
  sheet's drawing, or else just one clue, it shows that sheet.
- **Marks.** All is clear only when every sheet is, and otherwise the marked sheets are named. "Make it
  fit" clears them all with the can in one place, or changes nothing. The warning about readable
  letters names the sheets at risk, on the page and in the print dialog.
- **Printing.** Each sheet is one page, and the dialog names any that are blank. The footer says "Sheet
  2 of 3" unless "Number the sheets" is off. Download SVG gives the sheet that the dialog shows. A
  puzzle of one sheet has no number.
- **Giveaways.** A sheet's number is left off if it spells the answer. For an answer written sheet by
  sheet, the title is also left off every sheet if it spells a part with four or more letters or digits.
- **Keeping.** Save, Open and the browser keep all the sheets in order. An older design is one sheet.

## Clues

"Clue", in the print dialog, gives the sheet on show up to 48 characters of its own. A change is one
step for Undo. The clue is printed in the middle of the can's circle, the same way up as the footer.

- **Lines.** Spaces at the ends are dropped, and a run of them counts as one. The lines are centered,
  and each takes as many words as fit in 16 characters. A longer word is first cut after every 16, and
  its pieces count as words. The type shrinks if the circle needs it to.
- **Sheets.** A clue moves with its sheet, and goes when that's removed. An added sheet has none. Clear
  and "Make it fit" keep it. Writing an answer keeps the clues by their places, and drops those past the
  new last sheet. A sheet with only a clue is still blank.
- **Giveaways.** A clue that spells the answer is left off, since no sheet may include the answer. For
  an answer written sheet by sheet, so is one that spells a part with four or more letters or digits.
  It's kept in the design, and the dialog names its sheet. That holds even if it spells the answer by
  chance, and there's no way to overrule it.
- **All the words.** For an answer of several words, in any layout, a title that has them all is left
  off. So is a clue that has them all, alone or together with the title that's printed. The dialog says
  why. A word is a whole run of letters and digits, whatever its capitals and accents, and order doesn't
  matter. So X-RAY has two words, and "Bora" has all those of BORA BORA. A piece of a long word in a
  clue counts too, since it's printed apart.
- **Keeping.** Save, Open and the browser keep a clue once you leave its field. An older design has
  none, and a sheet with no clue prints and downloads as it always has.

## The rules that it keeps

Each proof is about one step, such as cutting a word or warping a stroke, and assumes that the step
finishes. That the page gives each step the right sheet and settings, and then keeps, shows and prints
its result, is only tested.

The answer is drawn in a square, the frame. On the paper, a warped stroke is a filled outline with a
hairline down its middle. Both are printed as straight lines between points, which in the drawing are
about a hundredth of the frame apart.

**Written sheet by sheet, the sheets in order spell the whole answer.**
- Proved: the parts, in order, are the answer in capitals, with only its spaces lost and nothing
  repeated. Each word is cut into the fewest parts of at most eight, which differ by at most one,
  longer ones first. Each part is lettered just as Stacked would letter it alone.
- Only tested: that Stacked draws each character of a part, that a part never spans a space, and
  which answers are refused.

**Drawing on one sheet never changes another.**
- Proved: a drag, or any other edit of one sheet's drawing, leaves the other drawings alone. Adding,
  removing or moving a sheet changes no drawing, and keeps the rest in order. If Undo or Redo changes
  just one sheet's drawing, that's the sheet to be shown.
- Only tested: what switching sheets does to the selection.

**A clue never changes a curve, a mark or another sheet's clue.**
- Proved: setting a clue changes nothing else in the design, and the curves and marks come from the
  drawings, the paper, the can and the eye alone. No drag, edit of a drawing or "Make it fit" changes a
  clue. A clue stays with its sheet when sheets are added, removed or moved. Writing an answer keeps the
  clues by their places, and drops those past the new last sheet.
- Only tested: that changing a clue is one step for Undo.

The rules below hold for each sheet, whether or not it's on show.

**Each stroke becomes one warped stroke, with its joins preserved.**
- Proved: there's one warped stroke for each drawn one, in order. Its hairline goes through the
  stroke's points in order, and through points along each curve between them. Its outline is closed,
  and is the pen's outline, warped point for point.
- Proved: strokes that share a point in the drawing share one on the paper. Such a join outlasts
  every drag, except pulling a point away with Alt. It outlasts moving a figure, which is a group of
  joined strokes, adding a point or a stroke, and "Make it fit". Deleting a point or a stroke moves no
  other point.
- Only tested: that the pen's outline holds just what a round pen would ink, in the drawing and on
  the paper, and that the lines between the points stay close to the curve. Also that adding a point,
  moving a figure and "Make it fit" keep the drawing's shape.
- A stroke that ends partway along another, with no shared point, is tested to touch it on the paper.
  The edits don't treat that as a join. In a typed letter, strokes that touch are tested to be joined.

**Any part that would be off the paper or hidden by the can is marked before printing.**
- Proved: a hairline or an outline is marked wherever it's under the can or within 1 mm of it, and
  wherever it's in the 8 mm margin, in the footer or off the paper. That holds between its points too.
  A point is also marked if its reflection would be over the can's rim.
- Proved: a sheet is called clear just when it has no marks, the right sheets are named as marked, and
  the counts of marked strokes are right. A point with several faults counts under the first of hidden,
  off the paper and over the rim. The can always stands wholly on the paper.
- Only tested: that a line between two unmarked points goes at most 0.1 mm over the rim, and that no
  outline is filled in over the can.
- "Make it fit" checks on every call that its result has no marks. It's proved to leave the paper, the
  eye and the can's size alone, and to change no drawing that moving the can has cleared. That it finds
  a fit is only tested, and it says so when it doesn't.

**A printed clue is whole, inside the circle and clear of the dot, for every can and eye.**
- Proved: each page's clue is its own sheet's, and breaking it into lines loses, repeats and reorders
  nothing but spaces. Each line is given a box that's at least 5.7 mm inside the circle.
- Only tested: the step before that, which makes odd spaces plain and has to keep every other
  character. Also where the spaces and line breaks fall, that the type is large enough to print, and
  that neither the dot, which reaches 5.2 mm in, nor ink under the can touches the clue.
- That the letters stay in their boxes is only tested, by a script that measures the ink of the widest
  and oddest clues in Chromium.

**The printed sheet never includes the unwarped answer.**
- Proved: there's one page for each sheet, in order, with the right number or none. Its strokes are the
  warped ones and no others. The optics below say how far the warp itself is proved.
- Proved: the title, a clue, the instructions, the ruler's label and the sheet's number are each left
  off if they spell the answer. For an answer written sheet by sheet, so is a title or a clue that
  spells a part with four or more letters or digits.
- Proved: for an answer of several words, no page has them all in its title and its clue's lines. The
  title goes if it has them all by itself, and otherwise the clue does. Finding a text's words is only
  tested, and so are the reasons that the dialog gives.
- Proved: nothing is left off for a reason other than those two rules.
- Proved: the instructions give the can's width and the eye's distance and height, unless the setter
  turns them off.
- "Spells" goes by A to Z and the digits, and ignores capitals, accents, spaces and punctuation. So
  "Start here" spells ART.
- The page can't catch every hint. For RED FOX, these can still get through: just some of the words,
  "Red" in one sheet's clue and "Fox" in another's, a word inside a longer one or broken up ("Foxes",
  "F-o-x"), a synonym, and lookalike letters from another alphabet. So can one word that's split
  between the title and the clue ("Sec" and "Ret"), and an answer whose other words are in the
  instructions or the sheet's number (the title "Red", for RED CAN).
- Only tested: taking the accents off, that the parts which are checked are those that were written,
  and that the number is clear of other words. Also that the Print button calls the browser's print,
  and that the browser prints a page for each sheet and nothing else, even from its own menu.
- The page can't read a drawing, so it checks the words only against the last answer that it wrote out
  as strokes. One that's just typed in the field doesn't count. Whenever the sheets aren't just as they
  were written, the print dialog asks you to check the words yourself, which is only tested.
- Nor can it promise that nobody will make out the smears. It warns when a typed sheet's letters are
  mostly under a quarter of the frame wide, even if it was "Make it fit" that shrank them. That's only
  tested, and a hand-drawn sheet gets no such warning.

**The optics are partly proved, and the true size is only tested.**
- Proved, allowing for rounding: a sight line that meets the can above its foot bounces off the near
  side as it would off a mirror, and falls steadily to the paper.
- Only tested: the perspective that turns a place in the drawing into a sight line, that those lines
  are within the ranges that the proof covers, turning the result to the eye's side of the sheet, and
  tucking under the can what's drawn below its foot.
- On generated cans and eyes, the whole warp is compared with a slow model that starts from the paper
  and looks for light's shortest path. The previews are only tested too.
- A script prints from Chromium on all eight sizes and orientations, with one sheet and with ten, and
  measures the PDF. It hasn't been tried with a real can.

**What's printed, downloaded and saved is for the measures that the page shows.**
- Only tested, on every slider. The printer's pages catch up with a slide or a drag as it ends.

**A typed measure is used, or the page says that it wasn't.**
- Proved: a length or a pen width is taken as it is just when it's in range, and otherwise is noted as
  changed to the nearest limit. Taking the turns off a direction leaves it in range, pointing the same way.
- Only tested: reading the number and its unit from the text, and that the message is in sight.

**Every design that Save writes can be opened again.**
- Proved: the text that Save writes is small enough for Open, and reads back as the same design. Save
  checks the file's size and the limit on line, given below, on every call, and refuses for no other
  reason.
- Only tested: that the tools stop at that limit and at 100 strokes, the browser's download and upload,
  and that an older design opens and downloads as it did.

## What was decided

- The can is a perfect upright mirror, 30 to 120 mm wide. A real can's dull or tapered foot isn't
  allowed for, so keep the drawing above it.
- The drawing is as wide as the can looks, so it grows and shrinks with the can.
- "Hidden by the can" means under it. Ink that's reflected toward the eye is never behind it. A part
  that's drawn below the can's foot is tucked under the can, which keeps its stroke in one piece.
- A sheet with marks can still be printed, by "Print anyway". The marks aren't printed, and ink stops
  at the margin.
- Clear empties only the sheet on show. The typed answer is kept, and the words are still checked
  against it, until Clear leaves every sheet blank. A sheet that's added or cleared counts as
  hand-drawn, and starts with the pen width of the one that was on show.
- "Make it fit" fits each sheet alone, and shrinks them further only if no one place for the can suits
  them all. So their letters may end up different sizes.
- Writing, Open and a reload show the first sheet. The print dialog and the page show the same one.
  Switching in the middle of a drag calls the drag off.
- A blank sheet has no marks, and is printed like any other.
- A sheet's number comes before the title, so that no title can run into it. A download's name has the
  number even when "Number the sheets" is off, so that the files can be told apart.
- A clue is set in a typewriter face of at most 4.4 mm, and each line is drawn at a set width, so that
  it fits whichever font the printer has. On the smallest can, 48 letters are set at about 1.7 mm.
  If ink goes under the can, the clue keeps to the inner half of the circle, which that ink never reaches.
- In a clue's lines, a letter with its accents is one character, and so is an emoji. The field counts
  its 48 as the browser does, so there an emoji takes two or more. Every kind of space is a plain one,
  and so is a control character.
- "Distorted" is the error that's left after the reflection is moved and scaled to match the drawing
  as well as it can, as a share of the drawing's size.
- The sheets have up to 100 strokes between them, of 60 points each, and a typed answer has up to 20
  characters.
- The sheets have up to 400 frame widths of line between them, measured through the handles, since more
  would hang the page. A drag stops where it last had room. If the browser holds a drawing from before
  the tools had that limit, it can be edited down, and can't be saved to a file until then.

## Known limits

- Undo keeps 200 steps, and each press of an arrow key is one.
- "Make it fit" can shrink letters until they merge, so look at the preview afterward.
- Choosing a layout writes the answer at once, so it needs an answer first, and can drop the later
  sheets' clues.
- An arrow key that lands one point on another joins them. A freehand loop isn't joined to its own
  start, and deleting the point that closes a loop opens it.
- On a screen 320 pixels wide, the small previews' captions can overlap.

## The code

- site/src/rules/ has no vars or views. Start with warp.stet, mirror.stet and printout.stet.
  clue.stet breaks a clue into lines, and caption.stet fits them in the circle. words.stet finds the
  words that are compared with the answer's. typing.stet reads a typed measure.
  mirror_laws.stet is all proof, and onlooker.tests is the slow model.
- site/src/workshop.stet has the design, its history, the sheet on show and the drag in progress, and
  sketching.stet has the drawing tools.
- site/src/views/ draws it all, in SVG. site/print.css decides what's printed.

It uses Stet's look, icons, dialog, tabs, toasts, tooltips, shortcuts, undo and file button. It leaves
out extra/zoomable and extra/gestures, since a drag in these pictures moves a thing and never the view,
and extra/panes, since each picture has a fixed shape and they all have to be in sight together.
It leaves out extra/sortable too, since a press or an arrow key in the row of sheets already switches
them, and a sheet has no name but its place. Two buttons move one instead.
