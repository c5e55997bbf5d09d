# Reviews

## 2027-01-08, at 32b4225

One bug, in the *Start from* question. None was found in the weaving, the directions or the print.

### Bug: a double click on *Keep mine* paints on the painting, and loses what Redo held

**Input.** In a window of 1280 × 800, start from plain cloth. With *Box*, paint warps 11 to 15 in rows
21 to 30, and then warps 41 to 45 in rows 51 to 60. Press Undo, and pick *Brush*. Choose *Start from*,
Kilim, and double-click the middle of *Keep mine*.

**Right answer.** The first box is there alone, and Redo brings back the second. README.md says that
*Keep mine* "changes nothing", and the ticket that added it says "not the painting, what's saved, Undo
or Redo". The page already takes a double click as one press on *Cut it down*, *Weave along* and *Back
to the loom*.

**What it did.** It painted warps 52 to 54 in rows 29 to 33 red, and saved that. Redo was disabled.
Undo takes the dab away, but the second box is gone for good. With *Fill* picked, it turned all 4,558
undyed crossings red.

A double click on *Replace it* paints too: Plain cloth came with a red dab of 15 crossings. The
replacement then takes two Undos, where README.md says one. Both buttons do this at 1920 × 1000 as
well. At 390 × 800, neither did.

### For the owner to decide

These follow README.md or a ticket, so they aren't counted as bugs. Each was seen, and could hurt.

1. **A hem can have a hook, with no warning.** This is README.md's open question. With warps 11 to 15
   painted in all 72 rows, a limit of 3 puts hooks in rows 2 and 70, which is both hems, and 5 puts
   them in row 3. With rows 1 to 5 painted, 2 puts them in row 3. Should the page and the print say so?
2. **Looking back at a row forgets the rows above it.** At row 40, enter 10. Go back to the loom, paint
   warps 41 to 45 in rows 21 to 25, and then enter 40 again. There's no notice, though those rows are
   on the real loom. A mistyped row number does the same. Should it remember the highest row reached?
3. **The row at your place can change with no notice, so row 72 always can.** At row 40, paint four
   crossings of that row. Or with row 72 all red and your place there, paint it indigo. Neither gets a
   notice, though you may have woven that row already.
4. **A saved painting that can't be read seems to vanish.** With one unknown letter in it, the page
   shows the lighthouse and says nothing. The painting is set aside, but the page can't bring it back.

### What was tried

All of it was on the built page, in Chromium.

- **The proved rules,** against a separate model of README.md's rules, on 55 paintings. They covered
  every limit, seams in and near both hems, all 12 colors, and 4,608 bobbins. Every printed step, the
  chart's hooks, the longest slit, the list by color and the total agreed. The slowest took 3 seconds
  to load and open in Weave along. The hooks of the ticket's cases 1 to 4 were right too.
- **The place:** odd text in *Row*, half-typed numbers, the arrows at rows 1 and 72 and in the help,
  and the notice after *Mirror*.
- **Saving:** a second tab, a frozen tab, leaving and coming back, a killed browser and full storage.
  Two tabs that press *Next row* at the same instant can move one row between them, and still agree.
- **Painting:** Undo and Redo from each kind of control and in both dialogs, letting go off the loom,
  Escape in mid-stroke, cutting down in mid-stroke, two fingers, and an interrupted touch.
- **Looks:** small and sideways phones, sorting and tracing the yarn lists, the end of a list of 4,608
  bobbins, and the chart in a PDF. Other browsers and a real printer weren't tried.
