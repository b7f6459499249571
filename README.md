# Mirror Message Maker

This is a page for puzzle setters. It warps an answer into a sheet of meaningless smears, which reads
properly when a polished can is stood on it. It runs in the browser, with no server.

It's written in Stet, whose pages are experimental. It has only been tried in Chromium, with touch
emulated, and no sheet has been tried with a real can.

## Make your first puzzle

You need Stet and Node 22.15 or later. Run this in the project's folder, and open http://127.0.0.1:8080.

    stet run --watch

This example starts from a fresh page, and is for a can that's 75 mm wide and 120 mm tall.

1. Type RED HERRING in place of SECRET, and choose "Sheet by sheet" in the list below it. You now have
   two sheets, one for each word.
2. Type 75 for "Can width" and 120 for "Can height", and press Enter. The page says "Sheets 1 and 2
   have marks", and colors the ink that has run off the paper.
3. Press "Make it fit". The page says "All of it is on the paper and clear of the can".
4. Under "Look in the can", press "Taller". A taller solver can still read RED.
5. Press "Print…". Type "Gone fishing" as the title, and "Start here" as the first sheet's clue.
6. Press "Print", and print on A4, landscape, at 100%. If the printer kept the scale, the bar in the
   corner of each sheet measures 50 mm.
7. Stand the can on the first sheet's circle. Look from the dot's side, 45 cm away and 35 cm up, and
   read RED down the can. The second sheet shows HERRING.

## The rules

### Writing an answer

A typed answer has up to 20 characters. Writing it replaces all the sheets. Wide letters hide best, so
Stacked puts them in rows, and Sideways runs them up the can. Those layouts and Across write one sheet.

"Sheet by sheet" cuts the answer at its spaces. It cuts a word of over eight characters into the fewest
parts of at most eight, as equal as possible, with the longer ones first. Each part gets a sheet, and is
lettered as Stacked would letter it alone.

The page can't promise that nobody will make out the smears. It warns when a typed sheet's letters are
mostly under a quarter of the frame wide, even if it was "Make it fit" that shrank them. The warning
names those sheets, on the page and in the print dialog. A hand-drawn sheet gets no such warning.

### Drawing

The answer is drawn in a square, called the frame. It's as wide as the can looks, so the drawing grows
and shrinks with the can. You can draw with the pen or freehand, and reshape any stroke by its points and
curve handles.

- The pen's stroke ends when you click its last point, or its first, which closes a loop. A double click
  or tap there does the same, since a second press in the same place within half a second does nothing.
  A later press begins a new stroke there.
- Strokes that share a point are joined, and a group of them is a figure. Dragging a point with Alt
  pulls it out of its join. A stroke that only ends partway along another isn't joined to it.
- Press ? to see the keys, which can select, move and delete points. It takes a pointer to draw, to bend
  a curve, to add a point or to pull a join apart. That can be a mouse or a finger, on a screen of 320
  pixels or more.
- Clear empties only the sheet on show.
- The sheets can have 100 strokes between them, of 60 points each.
- They can have 400 frame widths of line between them, measured through the handles, since more would
  hang the page. A drag stops where it last had room. If the browser holds a drawing from before that
  limit, it can be edited down, and can't be saved to a file until then.

### Sheets

A puzzle has from one to ten sheets, on which solvers stand the can in turn. Each has its own strokes,
pen width and clue. They share the paper, the can and its place, the eye, the title and the instructions.

- "Add sheet" puts a blank one after the sheet on show. "Remove sheet" shows the one before, or else the
  new first. Adding, removing and moving a sheet are each one step for Undo.
- A sheet that's added or cleared counts as hand-drawn, and starts with the pen width of the one that
  was on show.
- The numbered row switches sheets, and the page and the print dialog show the same one. Switching isn't
  a step for Undo. It drops the selection, ends the pen's stroke and calls off a drag.
- Writing, Open and a reload show the first sheet. When Undo or Redo changes just one sheet's drawing,
  or else just one clue, it shows that sheet.

### The can, the eye and the measures

The can is taken to be a perfect upright mirror, from 30 to 120 mm wide. A real can's dull or tapered
foot isn't allowed for, so keep the drawing above it.

You can choose the paper, and drag the can, its size and the eye. The previews show what the intended
viewer, a taller one or a misplaced one would see, and you can drag the large one to walk round. There,
"distorted" is the error that's left once the reflection has been moved and scaled to match the drawing
as well as it can, as a share of the drawing's size.

Each measure also has a field and a slider.

- A typed number is used once you leave its field, press Enter, begin a slide or a drag, or print. It
  may have a decimal comma, and be followed by the field's own unit, with or without a space. It's
  rounded to a whole number.
- An eye direction past 180 either way has whole turns taken off until it's in range. Any other number
  that's out of range becomes the nearest limit, and the page says so.
- Any other text changes nothing, and the page says so, even over the print dialog. That includes a
  number that's too large to read, such as 1e999 or a direction of 1e99.
- A slide is one step for Undo. If the browser interrupts a slide or a drag, for a call or to scroll the
  page, it's called off at once and leaves no step.
- What's printed, downloaded and saved is for the measures that the page shows. The printer's pages
  catch up with a slide or a drag as it ends.

### Marks

Ink that won't be seen is marked in color, for one of three faults. A point that has several counts
under the first.

1. It's hidden, which means under the can or within 1 mm of it. Ink that's reflected toward the eye is
   never behind the can. What's drawn below the can's foot is tucked under it, which keeps the stroke in
   one piece.
2. It's off the paper, or in the 8 mm margin or the footer.
3. Its reflection would be over the can's rim.

All is clear only when no sheet has marks, and a blank sheet has none. Otherwise the page names the
marked sheets, and the numbered row shows them.

"Make it fit" clears every sheet with the can in one place, or else changes nothing and says so. It fits
each sheet alone, and shrinks them further only if no one place for the can suits them all. So their
letters may end up different sizes.

### Printing

Each sheet is one page, even a blank one. If there are several, the dialog names any that are blank. A
sheet with marks can still be printed, by "Print anyway". The marks aren't printed, and the ink stops at
the margin.

The footer has the title, the 50 mm bar and the instructions. Those give the can's width and the eye's
distance and height, unless you turn them off. If there are several sheets, it also has a number such as
"Sheet 2 of 3", unless "Number the sheets" is off. That comes before the title, so that no title can run
into it.

"Download SVG" gives the sheet on show. If there are several, the file's name has its number even when
"Number the sheets" is off, so that the files can be told apart.

### Clues

"Clue", in the print dialog, gives the sheet on show up to 48 characters of its own. The field counts
them as the browser does, so an emoji takes two or more. A clue is kept once you leave its field, and the
change is one step for Undo.

- It's printed in the middle of the can's circle, the same way up as the footer. A sheet with no clue
  prints and downloads just as it did before there were clues. A sheet with only a clue is still blank.
- Every kind of space, and every control character, is a plain space. Spaces at the ends are dropped,
  and a run of them counts as one.
- The lines are centered, and each takes as many words as fit in 16 characters. A longer word is first
  cut after every 16, and its pieces count as words. Here a letter with its accents is one character,
  and so is an emoji.
- The type is a typewriter face of at most 4.4 mm, which shrinks if the circle needs it to. On the
  smallest can, 48 letters are set at about 1.7 mm. Each line is drawn at a set width, so that it fits
  whichever font the printer has.
- If ink goes under the can, the clue keeps to the inner half of the circle, which that ink never reaches.
- A clue moves with its sheet, and goes when that's removed. An added sheet has none. Clear and "Make it
  fit" keep it. Writing an answer keeps the clues by their places, and drops those past the new last sheet.

### Giveaways

No printed sheet may include the unwarped answer, so words are left off by these three rules.

1. The title, a clue, the instructions, the bar's label and a sheet's number are each left off if they
   spell the answer. Spelling goes by A to Z and the digits, and ignores capitals, accents, spaces and
   punctuation. So "Start here" spells ART.
2. If the answer was written sheet by sheet, the title or a clue is also left off if it spells a part
   that has four or more letters or digits.
3. If the answer has several words, in any layout, the title is left off if it has them all. So is a
   clue that has them all, alone or together with the title that's printed. A word is a whole run of
   letters and digits, whatever its capitals and accents, and their order doesn't matter. So X-RAY has
   two words, and "Bora" has all those of BORA BORA. A piece of a long word in a clue counts too, since
   it's printed apart.

A title that's left off is left off every sheet. The dialog says why anything but the bar's label was
left off, and names the sheet of a clue or a number. The words stay in the design, but there's no way to
overrule the page, even if they spell the answer by chance.

The page can't read a drawing, so it checks the words only against the last answer that it wrote out as
strokes. It keeps that answer until Clear leaves every sheet blank, and one that's just typed in the
field doesn't count. Whenever the sheets aren't just as they were written, the dialog asks you to check
the words yourself.

Nor can it catch every hint. For RED FOX, all of these can get through: just some of the words, "Red" in
one sheet's clue and "Fox" in another's, a word that's inside a longer one or broken up ("Foxes",
"F-o-x"), a synonym, and lookalike letters from another alphabet. So can one word that's split between
the title and the clue ("Sec" and "Ret"), and an answer whose other words are in the instructions or the
sheet's number (the title "Red", for RED CAN).

### Keeping a design

The browser keeps the design, and Save and Open move it to and from a file, which has the answer in it.
They all keep the sheets in order, with their clues. The browser keeps one design for all its tabs, and
Undo doesn't outlast a reload, so save one puzzle before you start or open another.

A design from before there were several sheets opens as one sheet, and one from before there were clues
opens with none.

## Known limits

- Undo keeps 200 steps, and each press of an arrow key is one.
- "Make it fit" can shrink letters until they merge, so look at the preview afterward.
- Choosing a layout writes the answer at once, so it needs an answer first, and can drop the later
  sheets' clues.
- An arrow key that lands one point on another joins them. A freehand loop isn't joined to its own
  start, and deleting the point that closes a loop opens it.
- On a screen 320 pixels wide, the small previews' captions can overlap.

## What's proved and what's only tested

Each proof is about one step, such as cutting a word or warping a stroke, and assumes that the step
finishes. It holds for each sheet, whether or not that's on show. That the page gives each step the right
sheet and settings, and then keeps, shows and prints its result, is only tested. Take no rule as proved
unless this section says so.

**Writing.** It's proved that the parts, in order, are the answer in capitals, with only its spaces lost
and nothing repeated, and that each word is cut and each part lettered as described above. It's only
tested that Stacked draws each character, that a part never spans a space, which answers are refused,
and when the page warns of readable letters.

**Sheets.** It's proved that a drag, or any other edit of one sheet's drawing, leaves the other drawings
alone. Adding, removing or moving a sheet is proved to change no drawing and keep the rest in order.
Which sheet is to be shown is proved for an Undo or a Redo that changes just one drawing. What switching
does to the selection is only tested.

**Strokes.** On the paper, a warped stroke is a filled outline with a hairline down its middle. Both are
straight lines between points, which in the drawing are about a hundredth of the frame apart.
- It's proved that there's one warped stroke for each drawn one, in order. Its hairline goes through the
  stroke's points in order, and through points along each curve between them. Its outline is closed, and
  is the pen's outline, warped point for point.
- It's proved that joined strokes share a point on the paper too. A join outlasts every drag except the
  one with Alt, and outlasts moving a figure, adding a point or a stroke, and "Make it fit". Deleting a
  point or a stroke moves no other point.
- It's only tested that the pen's outline holds just what a round pen would ink, in the drawing and on
  the paper, and that the lines stay close to the curve. It's only tested that adding a point, moving a
  figure and "Make it fit" keep the drawing's shape, that a stroke which ends partway along another
  touches it on the paper, and that a typed letter's strokes are joined where they touch.

**The optics.**
- It's proved, allowing for rounding, that a sight line which meets the can above its foot bounces off
  the near side as it would off a mirror, and falls steadily to the paper.
- The rest is only tested: the perspective that turns a place in the drawing into a sight line, that
  those lines are within the ranges that the proof covers, turning the result to the eye's side of the
  sheet, tucking ink under the can, and the previews. On generated cans and eyes, the whole warp is
  compared with a slow model that starts from the paper and looks for light's shortest path.

**Measures.** It's proved that a length or a pen width is taken as it is just when it's in range, and is
otherwise noted as changed to the nearest limit. Taking the turns off a direction is proved to leave it
in range, pointing the same way. It's only tested that the number and its unit are read from the text,
that the message is in sight, and that the printer's pages keep up with every slider.

**Marks.**
- It's proved that a hairline or an outline is marked wherever it has either of the first two faults,
  even between its points, and that a point is marked if it has the third.
- It's proved that a sheet is called clear just when it has no marks, that the right sheets are named,
  and that the counts of marked strokes are right. The can is proved to stand wholly on the paper.
- It's only tested that a line between two unmarked points goes at most 0.1 mm over the rim, and that no
  outline is filled in over the can.
- "Make it fit" checks on every call that its result has no marks. It's proved to leave the paper, the
  eye and the can's size alone, and to change no drawing that moving the can has cleared. That it finds
  a fit is only tested.

**Printing.**
- It's proved that there's one page for each sheet, in order, with the right number or none and the
  right figures in its instructions. Its strokes are the warped ones and no others.
- It's only tested that the number is clear of other words, that the Print button calls the browser's
  print, and that the browser prints those pages and nothing else, even from its own menu.
- The true size is only tested. A script prints from Chromium on all eight sizes and orientations, with
  one sheet and with ten, and measures the PDF.

**Clues.**
- It's proved that setting a clue changes nothing else in the design, and that the curves and marks come
  from the drawings, the paper, the can and the eye alone. No drag, edit of a drawing or "Make it fit"
  changes a clue. It's also proved that a clue stays with its sheet when sheets are added, removed or
  moved, and which clues are kept when an answer is written.
- It's proved that each page's clue is its own sheet's, and that breaking it into lines loses, repeats and
  reorders nothing but spaces. For every can and eye, each line is given a box that's at least 5.7 mm
  inside the circle.
- It's only tested that making odd spaces plain keeps every other character, where the spaces and line
  breaks fall, that the type is large enough to print, and that a change is one step for Undo. It's only
  tested that neither the dot, which reaches 5.2 mm in, nor ink under the can touches the clue.
- That the letters stay in their boxes is only tested, by a script that measures the ink of the widest
  and oddest clues in Chromium.

**Giveaways.** The three rules are proved, and so is that nothing is left off for any other reason. For
an answer of several words, it's proved that no page has them all in its title and its clue's lines.
These are only tested: taking the accents off, finding a text's words, that the parts which are checked
are those that were written, and all that the dialog says.

**Saving.** It's proved that the text which Save writes is small enough for Open, and reads back as the
same design. Save checks the file's size and the limit on line on every call, and refuses for no other
reason. It's only tested that the tools stop at that limit and at 100 strokes, that the browser's
download and upload work, and that an older design opens and downloads as it did.

## Working on the code

    stet prove             # proves the claims
    stet test --scripts    # runs the tests, some of them in Chromium
    stet release           # writes the site to site/dist

- site/src/rules/ has the rules and their claims, with no vars or views. Start with warp.stet,
  mirror.stet, printout.stet and giveaways.stet. mirror_laws.stet is all proof, and onlooker.tests is
  the slow model.
- site/src/workshop.stet has the design, its history, the sheet on show and the change in progress.
  Beside it, sketching.stet has the drawing tools, and printouts.stet has the pages to be printed.
- site/src/views/ draws it all, in SVG, and site/print.css decides what's printed.
- The page's tests are in site/src/, with a file for each subject, and share page_helpers.tests. The
  scripts in test/ check what only the built page shows, and share built_page.py.

The page uses Stet's look, icons, dialog, tabs, toasts, tooltips, shortcuts, undo and file button. It
leaves out extra/zoomable and extra/gestures, since a drag in these pictures moves a thing and never the
view. It leaves out extra/panes, since each picture has a fixed shape and they all have to be in sight
together. It leaves out extra/sortable, since a press or an arrow key in the row of sheets already
switches them, and a sheet has no name but its place. Two buttons move one instead.
