# Reviews

## 2027-01-09, of 9d39016: no bug found

I drove the built page in Chromium with a mouse, keys and touch, and tried:

- Clues with markup, accents, emoji, invisible characters, Hebrew and Arabic, in the dialog and as
  downloads. Leaving a half-typed clue by Escape, the backdrop, a tap on another sheet and Ctrl+P.
- Printing three sheets to PDF with the dialog open and closed, in portrait and from a phone's width,
  and one sheet in dark mode with backgrounds on. Each sheet was one page, and the scale held.
- Opening a file twice, opening one that's cut short, Undo after Open, a second tab and full storage.
- Typing a measure and then at once dragging, switching sheets or printing. Measures out of range.
- 420 random steps on two to ten sheets, some with a key pressed in the middle of a drag. No drag or
  clue changed another sheet, the printer's pages kept up, and Undo led back to the start each time.
- 100 strokes of 60 points, on one sheet and on ten. Open took under 2 s, and "Make it fit" under 6 s.

Outside the page, I ran "Make it fit" for two answers with 120 cans and eyes each, and every sheet that
it fitted previews with nothing lost or distorted. In a separate calculation over the range of cans and
eyes, ink under the can stayed out of the inner half of the circle, where the clue is then set.

### For the owner to decide

Each of these looks deliberate or is a gap that README.md names, but could hurt a setter.

1. **Some giveaways print with no warning.** Write RED HERRING as Stacked, and the clue "Herring"
   prints, though "Sheet by sheet" would leave it off. Write RED FOX sheet by sheet, with the title
   "Red" and the clue "Fox", and one page has the whole answer. For SECRET, a clue of 𝐒𝐄𝐂𝐑𝐄𝐓 in pasted
   bold letters prints, and so does one with a Cyrillic Е.
2. **Some innocent clues can't be printed.** For the answer ART, "Start here" is left off, and so is
   "In the attic" for HEAT. The dialog says so, but there's no way to overrule it, and the ticket asks
   for a clue "as I typed it". Should it warn and print?
3. **Looking through the layouts drops clues.** Write LIGHTHOUSE KEEPER sheet by sheet, give sheet 3 a
   clue, and press Up and then Down in the Layout list. The three sheets are back, but the clue has gone
   without a word. Undo brings it back, until a reload.
4. **A clue isn't kept until its field is left.** Type one, see it in the picture, and reload with the
   cursor still in the field. It's gone.
5. **A second tab replaces the first tab's puzzle.** Write FOX in a new tab, and the first tab shows FOX
   too, with its Undo switched off. Only the second tab's Undo can bring the puzzle back.
6. **Typing a hand-drawn answer doesn't guard it.** Clear, type OWL in the Answer field without "Write
   it", and draw by hand. The clue "owl" prints, with only the usual caution that the page can't read
   the drawing.
7. **The arrow keys can make a join in passing.** Write H, select its top left point, and move it down
   past the crossbar. If a step lands on the crossbar's end, it drags that along from then on.
8. **A layout can't be chosen before the answer.** After Clear, choose "Sheet by sheet". The page says
   "Type an answer first" and goes back to Stacked, so the answer that's typed next is written on one sheet.

## 2027-01-09, of 64d9e0b: three small bugs

I looked where the review above didn't, in the built page in Chromium. Touch was emulated. I tried:

- The optics, with a ray tracer of my own that looks at the downloaded SVG. I gave it 70 random
  drawings, cans, eyes and papers, before and after "Make it fit". Each of the 69 clear sheets showed
  its whole drawing the right way round, to a hundredth of the frame. The previews for 60 misplaced
  viewers, all round the can, agreed with it but for a few pixels in one.
- The pen, freehand, Delete and double clicks, sliders that are interrupted, and shortcuts while a
  dialog is open. The browser's own Ctrl+Z in the fields, and a clue typed through an input method.
- Screens from 320 to 2560 pixels wide, long answers in each layout, and the extreme cans and eyes.
- Designs from two older builds, by file and from storage, which download byte for byte as they did.
  A newer build's design in storage, and coming back by Back after another tab has changed the puzzle.

### Bugs

1. **After an interrupted touch on a slider, the page shows one can and prints for another.** On a
   fresh page, slide "Can width" from 66 to 48 with a finger, and have the browser cancel the touch, as
   it does for an incoming call. I sent `touchCancel` by DevTools' `Input.dispatchTouchEvent`.
   - Right: the width either stays at 48 or goes back to 66, everywhere. What's printed has to be the
     sheet that the setter laid out, and README.md says that the design is kept in the browser.
   - Seen: the field and the plan stay at 48 mm, and Save writes 48. But the pages for the printer are
     still for a 66 mm can, and Undo is off. "Print…" puts the width back to 66 without a word, and the
     download is for 66. A reload loses the 48 too.
2. **A double click that closes a loop begins another stroke.** Press Clear and Pen, click three
   corners of a triangle, and double-click the first. Then click elsewhere, to begin the next letter.
   - Right: the triangle, and a new stroke that begins at the last click. A double click ends a stroke
     on any other point, and a single click on the first point ends it too.
   - Seen: a line runs from the triangle's corner to the last click, as part of the drawing. Before
     that click, there's already a second stroke of one point, hidden in that corner.
     A double tap does the same.
3. **On a phone, "Print…" runs off the screen.** Open the page on a touch screen 360 pixels wide.
   - Right: the top bar fits, as the test "the page and its dialogs fit a phone and a tablet" intends.
   - Seen: the page is 419 pixels wide and scrolls sideways, and only the button's icon is in sight.
     It overflows at 375, 390 and 412 too, and at 320 the button is out of sight altogether.

### For the owner to decide

1. **A hand-drawn answer can be read on the bare sheet, with no warning.** Draw HALT in one row with
   the pen. The sheet shows the four letters plainly, flipped and fanned out, and the dialog only asks
   you to check the words. README.md names this gap, but drawing by hand is the spec's main use.
2. **"Make it fit" can run the letters together.** Write LIGHTHOUSE KEEPER as Stacked, with the can
   110 mm wide and the eye 70 cm away and 25 cm up, and press it. The letters shrink but the pen can't,
   so they merge. The page says all is clear and "0% distorted", and warns only that they may be
   readable without the can.
3. **Scrolling a phone can resize the can.** Begin a swipe on the track of the "Can width" slider. The
   page scrolls, and the width jumps to where the finger landed, 105 mm in my try, and is saved.
4. **Some typed measures are changed without a word.** "53 mm" for the can's width goes back to 66.
   An eye direction of 270 becomes 180, and not -90, which is the same direction.
5. **Undo keeps 200 steps, and each press of an arrow key is one.** Write OWL, write H, and nudge a
   point 205 times, as holding the key down would. Undo can't get back to OWL. README.md gives no limit.
6. **A loop's ends aren't always kept together.** A freehand O that ends on its own start isn't joined
   there, though it would be on another stroke's point. Deleting the top point of a typed O opens the
   ring, while deleting the bottom one leaves it closed.
