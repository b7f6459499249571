# Reviews

## 2027-01-09, of 9d39016: no bug found

I drove the built page in Chromium with a mouse, keys and touch, and tried:

- Clues with markup, accents, emoji, invisible characters, Hebrew and Arabic, in the dialog and as
  downloads. Leaving a half-typed clue by Escape, the backdrop, a tap on another sheet and Ctrl+P.
- Printing three sheets to PDF with the dialog open and closed, in portrait and from a phone's width,
  and one sheet in dark mode with backgrounds on. Each sheet was one page, and the scale held.
- Opening a file twice, opening one that's cut short, Undo after Open, a second tab and full storage.
- Typing a measure and then at once dragging, switching sheets or printing. Measures out of range.
- 420 random steps on two to ten sheets, some with a key pressed in the middle of a drag. No drag or
  clue changed another sheet, the printer's pages kept up, and Undo led back to the start each time.
- 100 strokes of 60 points, on one sheet and on ten. Open took under 2 s, and "Make it fit" under 6 s.

Outside the page, I ran "Make it fit" for two answers with 120 cans and eyes each, and every sheet that
it fitted previews with nothing lost or distorted. In a separate calculation over the range of cans and
eyes, ink under the can stayed out of the inner half of the circle, where the clue is then set.

### For the owner to decide

Each of these looks deliberate or is a gap that README.md names, but could hurt a setter.

1. **Some giveaways print with no warning.** Write RED HERRING as Stacked, and the clue "Herring"
   prints, though "Sheet by sheet" would leave it off. Write RED FOX sheet by sheet, with the title
   "Red" and the clue "Fox", and one page has the whole answer. For SECRET, a clue of 𝐒𝐄𝐂𝐑𝐄𝐓 in pasted
   bold letters prints, and so does one with a Cyrillic Е.
2. **Some innocent clues can't be printed.** For the answer ART, "Start here" is left off, and so is
   "In the attic" for HEAT. The dialog says so, but there's no way to overrule it, and the ticket asks
   for a clue "as I typed it". Should it warn and print?
3. **Looking through the layouts drops clues.** Write LIGHTHOUSE KEEPER sheet by sheet, give sheet 3 a
   clue, and press Up and then Down in the Layout list. The three sheets are back, but the clue has gone
   without a word. Undo brings it back, until a reload.
4. **A clue isn't kept until its field is left.** Type one, see it in the picture, and reload with the
   cursor still in the field. It's gone.
5. **A second tab replaces the first tab's puzzle.** Write FOX in a new tab, and the first tab shows FOX
   too, with its Undo switched off. Only the second tab's Undo can bring the puzzle back.
6. **Typing a hand-drawn answer doesn't guard it.** Clear, type OWL in the Answer field without "Write
   it", and draw by hand. The clue "owl" prints, with only the usual caution that the page can't read
   the drawing.
7. **The arrow keys can make a join in passing.** Write H, select its top left point, and move it down
   past the crossbar. If a step lands on the crossbar's end, it drags that along from then on.
8. **A layout can't be chosen before the answer.** After Clear, choose "Sheet by sheet". The page says
   "Type an answer first" and goes back to Stacked, so the answer that's typed next is written on one sheet.
